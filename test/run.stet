// Takes the built server through a billing period at the largest sizes that it allows: full batches
// of the longest records, until the meter's allowance runs out. It begins with a year of
// periods in doubt, and has full requests of corrections and changes of customer on both sides of a
// cutoff.
import exec
import json { Json }
import settings
import time
import web

data SentRecord is Json { id: Text, at: Moment, quantity: Int }
data Upload is Json { records: List<SentRecord> }
data Receipt is Json { outcome: Text }
data Receipts is Json { results: List<Receipt> }
data LoggedIn is Json { token: Text }
data Issued is Json { key: Text }
data Balance is Json { lifetime_billed: Int, closed_total: Int, pending_adjustments: Int }
data Statement is Json { balance: Balance }
data Periods is Json { clock_in_doubt: Bool }
data Refusal is Json { too_early_records: Int, malformed_batches: Int }
data Refusals is Json { refusals: List<Refusal> }
data Reading is Json { at: Moment, quantity: Int }
data Correction is Json { record: Text, number: Int, quantity: Int, settles: Reading? = none }
data Submission is Json { reason: Text, corrections: List<Correction> }
data Made is Json { difference: Int }
data Corrections is Json { corrections: List<Made> }
data Conflict is Json { id: Text }
data Conflicts is Json { conflicts: List<Conflict> }

const batches = 100
const voided_batches = 20
const batch_size = 1_000
const quantity = 1_000_000_000

fn check(holds: Bool, what: Literal) {
  if not holds { panic("this isn't so: {what}") }
}

// Starts the server, and waits until it says that it's ready.
fn start(cutoff_hours: Int) -> exec.Child {
  program = settings.program("PROGRAM") else panic("PROGRAM isn't set")
  options = exec.Start {
    output: :pipe,
    error: :inherit,
    overrides: exec.any_environment(),
    env: [
      exec.Variable { name: "OPERATOR_NAME", value: "olga" },
      exec.Variable { name: "OPERATOR_PASSWORD", value: "olga password" },
      exec.Variable { name: "CUTOFF_HOURS", value: "{cutoff_hours}" },
    ],
  }

  :started(server) = exec.start(program, options) else panic("the server didn't start")
  if Exec.stream(server, :output)?.next() is none { panic("the server didn't start") }
  server
}

fn client(url: Url, token: Text) -> web.Client {
  web.Client { site: web.site(url), auth: web.bearer_from_secret(copy token, url) }
}

fn batch(number: Int, at: Moment) -> Upload {
  records = List.filled_by(batch_size, i => SentRecord {
    id: (number * batch_size + i).zero_pad(64),
    at,
    quantity,
  })

  Upload { records }
}

fn send(meter: web.Client, upload: Upload, outcome: Str) {
  results = meter.post_json<Receipts>("/usage", json.encode(upload)).results
  check(
    results.count(it => it.outcome == outcome) == batch_size,
    "each record has the right outcome",
  )
}

fn status_of(meter: web.Client, upload: Upload) -> Int? {
  Int(
    try meter.send("/usage", web.Request { method: "POST", body: :json(json.encode(upload)) })
      .status()
  )
}

// Voids each record, with the longest reason. If they're `conflicts`, it settles them too.
fn void(staff: web.Client, meter: Str, upload: Upload, are_conflicts: Bool) {
  corrections = upload.records.map(it => Correction {
    record: it.id,
    number: 1,
    quantity: 0,
    settles: if are_conflicts { Reading { at: it.at, quantity: it.quantity } } else { none },
  })

  body = json.encode(Submission { reason: "😀".repeat(200), corrections })
  made = staff.post_json<Corrections>("/meters/{meter}/corrections", body).corrections
  check(made.count(it => it.difference == -quantity) == batch_size, "each record is voided")
}

fn change_customer(operator: web.Client, meter: Str, customer: Str) {
  body = json.object().put("customer", customer).finish()
  _ = operator.post("/meters/{meter}/customer", :json(body))
}

fn main() {
  url = settings.url("URL") else panic("URL isn't set")
  month_start = time.date(Clock.now()).year_month().first_day().start_of_day()
  (last_month, long_ago) = (month_start - 1h, month_start - 24h * 100)

  // The first start leaves a year open. By the second, last month stays open for ten more days.
  var server = start(24 * 366)
  _ = exec.stop(server, :kill, 0s)
  server = start((Clock.now() - month_start).seconds() / 3_600 + 240)
  login = `{"name":"olga","password":"olga password"}`
  olga = client(url, web.Client { site: web.site(url) }.post_json<LoggedIn>("/login", login).token)
  _ = olga.post("/meters", :json(`{"id":"m1","customer":"ann"}`))
  meter = client(url, olga.post_json<Issued>("/meters/m1/key", `{}`).key)
  check(status_of(meter, batch(0, last_month)) == 503, "an upload waits for the doubt to end")
  through =
    time.date(last_month).year_month().plus_months(-1) else panic("there's an earlier month")
  confirmed =
    olga.post_json<Periods>("/periods/close", json.object().put("through", "{through}").finish())
  check(not confirmed.clock_in_doubt, "an operator ends the doubt")

  for number in 0..batches by 2 {
    send(meter, batch(number, last_month), "counted")
    send(meter, batch(number + 1, long_ago), "deferred")
  }

  rotated = client(url, olga.post_json<Issued>("/meters/m1/key/rotate", `{}`).key)
  check(status_of(rotated, batch(0, last_month)) == 429, "a new key brings no new allowance")

  too_many = Upload { records: batch(0, last_month).records + batch(1, last_month).records }
  check(status_of(rotated, too_many) == 400, "a batch that's too long is malformed")

  largest_counted = web.Request { method: "POST", body: :json(" ".repeat(4 << 20)) }
  check(rotated.send("/usage", largest_counted).status() == 413, "a body can be too large")

  // Another meter's late records are all voided, so they add lines and nothing to the sum.
  _ = olga.post("/meters", :json(`{"id":"m2","customer":"bo"}`))
  faulty = client(url, olga.post_json<Issued>("/meters/m2/key", `{}`).key)
  for number in 0..voided_batches {
    send(faulty, batch(number, long_ago), "deferred")
    send(faulty, batch(number, last_month), "conflict")
    void(olga, "m2", batch(number, last_month), are_conflicts: true)
  }

  heir = "h".repeat(64)
  change_customer(olga, "m1", heir)

  // The records are really on the disk, and last month closes as the server starts.
  _ = exec.stop(server, :kill, 0s)
  server = start(0)
  for id in ["m1", "m2"] { change_customer(olga, id, "cy") }
  send(rotated, batch(0, last_month), "merged")
  send(rotated, batch(batches, last_month), "deferred")
  send(rotated, batch(batches + 1, Clock.now() + 72h), "too_early")
  refusals = olga.get_json<Refusals>("/refusals").refusals
  check(
    refusals == [Refusal { too_early_records: batch_size, malformed_batches: 2 }],
    "staff see what was refused",
  )

  lines = olga.get("/periods/{time.date(last_month).year_month()}/invoice.csv")
    .text()
    .lines()
    .map(it => copy it)
  total = batches * batch_size * quantity
  check(
    lines.size == 3 + (batches / 2 + 2 * voided_batches) * batch_size,
    "the invoice has a line for each adjustment and correction",
  )
  check(
    lines[1..].sum(it => it.split(',').get(4)?.to_int() else panic("a line has no quantity"))
      == total,
    "the invoice adds up",
  )
  check(
    lines[1..].all(it => it.contains(",{heir},m1,") or it.contains(",bo,m2,")),
    "each line names the customer at the cutoff",
  )

  pending = batch_size * quantity
  expected = Balance {
    lifetime_billed: total + pending,
    closed_total: total,
    pending_adjustments: pending,
  }

  check(olga.get_json<Statement>("/meters/m1").balance == expected, "the statement adds up")
  check(olga.get_json<Conflicts>("/conflicts").conflicts.is_empty(), "the conflicts stay settled")

  void(olga, "m1", batch(0, last_month), are_conflicts: false)
  check(
    olga.get_json<Statement>("/meters/m1").balance
      == Balance { lifetime_billed: total, closed_total: total, pending_adjustments: 0 },
    "late corrections leave the closed total alone",
  )
  check(exec.stop(server, :term, 10s) is :exited(0), "the server stops cleanly")
}
