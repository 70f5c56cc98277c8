// Lets staff correct a meter's records, and lists what they've corrected.
import error
import json { Json }
import server/http { Request, Response }
import server/verbs { Verbs }
import ./access { Corrector, Reader }
import ./admission
import ./calendar { Period }
import ./correction { Author, Correction, Reason }
import ./correction_ledger { Occasion, Rejection, SentCorrection }
import ./names { MeterId, RecordId }
import ./paging { Paging }
import ./record { Reading }
import ./state { database }

pub fn add_routes(edit router: http.Router<Text>) {
  router.with(http.Options { max_body: 512 << 10 }, group => {
    group.write("POST /meters/:meter/corrections", submit)
  })

  router.read("GET /meters/:meter/records/:id/corrections", list_of_record)
  router.read("GET /corrections", list_all)
}

data CorrectionView is Json {
  meter: Text,
  record: Text,
  number: Int,
  quantity: Int,
  difference: Int,
  billed_in: Period,
  reason: Text,
  by: Text,
  made_at: Moment,
  settles: Reading?,
}

fn CorrectionView.of(record: Str, number: Int, correction: Correction) -> CorrectionView {
  CorrectionView {
    meter: correction.meter,
    record,
    number,
    quantity: correction.quantity,
    difference: correction.difference,
    billed_in: correction.billed_in,
    reason: correction.reason,
    by: correction.by.name,
    made_at: correction.made_at,
    settles: correction.settles,
  }
}

type Batch = List<SentCorrection> where 1 <= it.size <= 1_000, "must have 1 to 1,000 corrections"
data Submission is Json { reason: Reason, corrections: Batch }
data Made is Json { corrections: List<CorrectionView> }

// A request is one change, so it's saved whole or not at all. The numbers make a retry safe, so it
// needs no idempotency key.
fn submit(staff: Corrector, meter: Str, body: http.Later<Submission>) -> Response {
  Submission { reason, corrections: batch } = admission.read_body(body)
  made = database.change(staff, (state, tx) => {
    id = admission.find_meter(state, meter, tx.now)
    member = tx.members.get(tx.user_id) else panic("the store has checked the caller")
    by = Author { id: member.id, name: member.name }
    correction_ledger.correct(edit state, Occasion { meter: id, by, reason, now: tx.now }, batch)
  }) catch Rejection(rejection) {
    return reject(rejection)
  }

  corrections =
    List.filled_by(made.size, i => CorrectionView.of(batch[i].record, batch[i].number, made[i]))
  http.json_of(200, Made { corrections })
}

// This is the shape of the server's other errors, which can't hold a text from the request.
data Rejected is Json { error: Text, message: Text, record: Text }

fn reject(rejection: Rejection) -> Response {
  record = rejection.record
  (status, code, message) = match rejection.obstacle {
    :no_such_record => (404, "not_found", "the meter has no record {record}")
    :wrong_number => (409, "wrong_number", "that isn't the number of {record}'s next correction")
    :no_such_conflict => (409, "no_such_conflict", "that isn't a listed conflict of {record}")
  }

  http.json(u16(status), json.encode(Rejected { error: code, message, record }))
}

data CorrectionPage { corrections: List<CorrectionView>, next: Text? }
CorrectionPage is Json { writes_null = true }

fn list_of_record(
  _: Reader,
  request: Request,
  meter: MeterId,
  id: RecordId,
  paging: Paging,
) -> CorrectionPage {
  database.read(request, state => {
    _ = error.found(state.records.get((meter, id)))
    rows = state.corrections.all().under((meter, id))
    page = rows.page(paging.from, paging.limit, (key, it) => CorrectionView.of(key.1, key.2, it))
    CorrectionPage { corrections: page.items, next: page.next }
  })
}

fn list_all(_: Reader, request: Request, paging: Paging) -> CorrectionPage {
  database.read(request, state => {
    rows = state.corrections.all_by(it => it.as_saved).reversed()
    page = rows.page(paging.from, paging.limit, (key, it) => CorrectionView.of(key.1, key.2, it))
    CorrectionPage { corrections: page.items, next: page.next }
  })
}
