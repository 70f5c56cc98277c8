// The one route that a meter's key can use.
import error
import json { Json }
import server/http { Request, Response, SignedIn }
import server/rules
import server/verbs { Verbs }
import ./access
import ./allowance
import ./calendar { Period }
import ./ledger { Outcome, Sender, SentRecord }
import ./periods { refuse_in_doubt }
import ./state { State, database }

const max_upload_bytes = 512 << 10

// The route reads more than it takes, because staff never hear of what the library refuses for it.
const max_counted_bytes = 4 << 20

pub fn add_routes(edit router: http.Router<Text>) {
  options = http.Options { caller_kinds: access.meter_keys, max_body: max_counted_bytes }
  router.with(options, group => group.write("POST /usage", upload))
}

type Batch = List<SentRecord> where it.size <= 1_000, "may have at most 1,000 records"
data Upload is Json { records: Batch }

data Receipt is Json { id: Text, outcome: Text, billed_in: Period? = none }
data Receipts is Json { results: List<Receipt> }

// A batch is one change, so it's saved whole or not at all.
fn upload(
  caller: SignedIn<Text>,
  request: Request,
  raw: http.Body,
  body: http.Later<Upload>,
) -> Response {
  sender = access.sender(database.members(), caller)
  if raw.bytes.size > max_upload_bytes {
    save_too_large(caller, sender, raw.bytes.size)
    fail error.new(413, "the request is too large", code: "too_large")
  }

  refuse_in_doubt(database.state().calendar, Clock.now())
  sent = body.read() catch e {
    if e.status == 400 { save_malformed(caller, sender, e.public_message()) }
    fail e
  }

  // The records' own ids make a retry safe, and unlike an idempotency key they never expire.
  author = rules.caller(caller).ignore_idempotency_key()
  allowance.spend(sender.meter, sent.records.size, () => {
    database.write(request, author, (state, tx) => save(edit state, sender, sent.records, tx.now))
  })
}

// While the clock is in doubt this saves nothing, and the meter still gets its 413.
fn save_too_large(caller: SignedIn<Text>, sender: Sender, bytes: Int) {
  if database.state().calendar.is_in_doubt(Clock.now()) { return }
  reason = "the upload was too large: {bytes} bytes, and the limit is {max_upload_bytes}"
  save_malformed(caller, sender, reason) catch e {
    if e.code != "clock_in_doubt" { fail e }
  }
}

// If this can't be saved, the meter gets that failure and not the 400 or 413, which staff wouldn't
// know of.
fn save_malformed(caller: SignedIn<Text>, sender: Sender, reason: Str) {
  database.change(caller, (state, tx) => {
    refuse_in_doubt(state.calendar, tx.now)
    ledger.count_malformed(edit state, sender.meter, reason, tx.now)
  })
}

// privacy.stet proves that this reply doesn't depend on other meters, so keep all that an upload
// reads from the state in here.
pub fn save(edit state: State, sender: Sender, batch: [SentRecord], now: Moment) -> Response {
  claim fails == (old state).calendar.is_in_doubt(now)
  claim if fails { identical(state, old state) }

  refuse_in_doubt(state.calendar, now)
  outcomes = ledger.receive(edit state, sender, batch, now)
  reply(batch, outcomes)
}

fn reply(batch: [SentRecord], outcomes: [Outcome]) -> Response {
  results = List.filled_by(outcomes.size, i => receipt(batch[i].id, outcomes[i]))
  http.json_of(200, Receipts { results })
}

fn receipt(id: Str, outcome: Outcome) -> Receipt {
  match outcome {
    :counted(period) => Receipt { id, outcome: "counted", billed_in: period }
    :deferred(period) => Receipt { id, outcome: "deferred", billed_in: period }
    :merged => Receipt { id, outcome: "merged" }
    :conflict => Receipt { id, outcome: "conflict" }
    :too_early => Receipt { id, outcome: "too_early" }
  }
}
