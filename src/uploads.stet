// The one route that a meter's key can use.
import error
import json { Json }
import server/http { Request, Response, SignedIn }
import server/rules
import server/verbs { Verbs }
import ./access
import ./admission
import ./allowance
import ./calendar { Period }
import ./ledger { Sender, SentRecord }
import ./outcome { Outcome }
import ./state { State, database }

const max_upload_bytes = 512 << 10

// The route reads more than it takes, because staff never hear of what the library refuses for it.
const max_counted_bytes = 4 << 20

pub fn add_routes(edit router: http.Router<Text>) {
  options = http.Options { caller_kinds: access.meter_keys, max_body: max_counted_bytes }
  router.with(options, group => group.write("POST /usage", upload))
}

type Batch = List<SentRecord> where it.size <= 1_000, "may have at most 1,000 records"
data Upload is Json { records: Batch }

data Receipt is Json { id: Text, outcome: Literal, billed_in: Period? = none }
data Receipts is Json { results: List<Receipt> }

// A batch is one change, so it's saved whole or not at all. admission.stet has the order of
// refusals.
fn upload(
  caller: SignedIn<Text>,
  request: Request,
  raw: http.Body,
  body: http.Later<Upload>,
) -> Response {
  sender = access.sender(database.members(), caller)
  if raw.bytes.size > max_upload_bytes {
    // A clock in doubt doesn't change this reply, even if the store is refusing changes.
    if not admission.is_in_doubt_on_arrival() {
      _ = save_refusal(caller, sender, why_too_large(raw.bytes.size))
    }

    fail error.new(413, "the request is too large", code: "too_large")
  }

  sent = admission.read_body(body) catch e {
    if e.status != 400 { fail e }
    is_saved = save_refusal(caller, sender, e.public_message())
    fail if is_saved { e } else { admission.clock_in_doubt() }
  }

  // The records' own ids make a retry safe, and unlike an idempotency key they never expire.
  author = rules.caller(caller).ignore_idempotency_key()
  allowance.spend(sender.meter, sent.records.size, () => {
    database.write(request, author, (state, tx) => save(edit state, sender, sent.records, tx.now))
  })
}

fn why_too_large(bytes: Int) -> Text {
  "the upload was too large: {bytes} bytes, and the limit is {max_upload_bytes}"
}

// Returns false, and saves nothing, if the clock is in doubt at the time of the change. If the
// store fails, the meter gets that failure and not the 400 or 413, which staff wouldn't know of.
fn save_refusal(caller: SignedIn<Text>, sender: Sender, reason: Str) -> Bool {
  database.change(caller, (state, tx) => {
    if state.calendar.is_in_doubt(tx.now) { return false }
    ledger.count_malformed(edit state, sender.meter, reason, tx.now)
    true
  })
}

// privacy.stet proves that this reply doesn't depend on other meters, so keep all that an upload
// reads from the state in here.
pub fn save(edit state: State, sender: Sender, batch: [SentRecord], now: Moment) -> Response {
  claim fails == (old state).calendar.is_in_doubt(now)
  claim if fails { identical(state, old state) }

  admission.refuse_in_doubt(state.calendar, now)
  outcomes = ledger.receive(edit state, sender, batch, now)
  reply(batch, outcomes)
}

fn reply(batch: [SentRecord], outcomes: [Outcome]) -> Response {
  results = List.filled_by(outcomes.size, i => receipt(batch[i].id, outcomes[i]))
  http.json_of(200, Receipts { results })
}

fn receipt(id: Str, outcome: Outcome) -> Receipt {
  Receipt { id, outcome: outcome.word(), billed_in: outcome.billed_in() }
}
