// Runs generated steps on the whole server and on a plain model, and compares them after each one.
// The model is written from SPEC.md and README.md, and calls none of the server's code.
import maps
import server/scenarios { Reply, TestClient, kill, move_clock, power_loss, start, wait }
import ./scenes { Usage, install, invoice, operator, outcomes, rotate, upload, with_server }

type Meter = m1 | m2
type Customer = ann | bob | cy
type Id = a | b | c
type Amount = Int where 0 <= it <= 2
type Month = Int where 1 <= it <= 4  // of 2027

data Sent { meter: Meter, id: Id, month: Month, quantity: Amount }

// `record` and `conflict` count around those that have come, so that most corrections can be made.
data Fixed { record: u8, quantity: Amount, conflict: u8?, is_misnumbered: Bool }

type Step =
  | send(Sent)
  | send_malformed(Sent)
  | resend_all
  | resend_changed
  | correct(Fixed)
  | rotate_key(Meter)
  | change_customer(Meter, Customer)
  | end_month
  | pass_cutoff
  | lose_power
  | jump_and_back(Sent)
  | long_outage

type Steps = List<Step> where it.size <= 12

data Billed { sent: Sent, billed_in: Int }

data Corrected { of: Sent, number: Int, quantity: Int, difference: Int, billed_in: Int }

// It's the first of the month after `first_open` if `has_ended`, and otherwise the third of
// `first_open` itself.
type Model {
  first_open: Int = 2,
  has_ended: Bool = true,
  records: Map<(Meter, Id), Billed> = Map(),
  resends: List<Sent> = [],
  corrections: List<Corrected> = [],
  settled: List<Sent> = [],
  too_early: List<Meter> = [],
  malformed: List<Meter> = [],
  customers: List<Customer> = [:ann, :ann],  // of each meter
  customers_at_close: Map<Int, List<Customer>> = Map(),
}

fn Model.close_month(edit self) {
  @customers_at_close[@first_open] = @customers
  @first_open += 1
  @has_ended = false
}

fn Model.customer(self, meter: Meter) -> Str { @customers[Int(meter)].name }

// The cells of an invoice line that say whose it is.
fn Model.payer(self, month: Int, meter: Meter) -> Text {
  "{@customers_at_close[month][Int(meter)].name},{meter.name}"
}

fn Model.send(edit self, sent: Sent) -> Text {
  if @records.get((sent.meter, sent.id)) is some(first) {
    @resends.push(sent)
    return if first.sent == sent { "merged" } else { "conflict" }
  }

  if sent.month > @first_open + (if @has_ended { 1 } else { 0 }) {
    @too_early.push(sent.meter)
    return "too_early"
  }

  @records[(sent.meter, sent.id)] = Billed { sent, billed_in: max(sent.month, @first_open) }
  if sent.month < @first_open { "deferred" } else { "counted" }
}

fn Model.trail(self, record: Sent) -> List<Corrected> { @corrections.filter(it => it.of == record) }

fn Model.standing(self, record: Sent) -> Int {
  @trail(record).last()?.quantity else record.quantity
}

// Returns the error's code, or none if the correction is made.
fn Model.correct(edit self, record: Sent, number: Int, quantity: Int, settles: Sent?) -> Text? {
  if number != @trail(record).size + 1 { return "wrong_number" }
  if settles is some(reading) {
    if not @is_listed(reading) { return "no_such_conflict" }
    @settled.push(reading)
  }

  difference = quantity - @standing(record)
  billed_in = max(record.month, @first_open)
  @corrections.push(Corrected { of: record, number, quantity, difference, billed_in })
  none
}

fn Model.standing_sum(self, meter: Meter, counts: fn(Sent) -> Bool) -> Int {
  own = @records.values().filter(it => it.sent.meter == meter and counts(it.sent))
  own.sum(it => @standing(it.sent))
}

// Adds up the records and the differences that `counts` picks.
fn Model.sum(self, meter: Meter, counts: fn(Billed) -> Bool) -> Int {
  Int(maps.sum(@records, it => if it.sent.meter == meter and counts(it) {
    it.sent.quantity
  } else {
    0
  }))
    + @corrections.sum(it => {
      billed = Billed { sent: it.of, billed_in: it.billed_in }
      if it.of.meter == meter and counts(billed) { it.difference } else { 0 }
    })
}

fn period(month: Int) -> Text {
  "{2027 + (month - 1) / 12}-{((month - 1) % 12 + 1).zero_pad(2)}"
}

fn Model.invoice_lines(self, month: Int) -> List<Text> {
  var lines = List<Text>()
  late = @corrections.filter(it => {
    it.billed_in == month and it.of.month < month and it.difference != 0
  })

  for meter in Meter.all {
    has_records = @records.any((_, it) => it.sent.meter == meter and it.billed_in == month)
    if not has_records and not late.any(it => it.of.meter == meter) { continue }
    usage = @sum(meter, it => it.billed_in == month and it.sent.month == month)
    lines.push("{period(month)},usage,{@payer(month, meter)},{usage},{period(month)},,")
  }

  for _, record in @records {
    Sent { meter, id, month: used_in, quantity } = record.sent
    if record.billed_in != month or used_in == month { continue }
    used = "{period(used_in)},{id.name},{period(used_in)}-01T00:00:00.000Z"
    lines.push("{period(month)},adjustment,{@payer(month, meter)},{quantity},{used}")
  }

  for it in late {
    used = "{period(it.of.month)},{it.of.id.name},{period(it.of.month)}-01T00:00:00.000Z"
    lines.push("{period(month)},correction,{@payer(month, it.of.meter)},{it.difference},{used}")
  }

  lines
}

fn Model.record_of(self, resend: Sent) -> Sent { @records[(resend.meter, resend.id)].sent }

fn Model.is_conflict(self, resend: Sent) -> Bool { @record_of(resend) != resend }

fn Model.is_listed(self, resend: Sent) -> Bool { @is_conflict(resend) and not @settled.has(resend) }

// What a resend's explanation says about billing.
data Remarks {
  is_not_billed: Bool = false,
  is_corrected: Bool = false,
  billed_now: Int? = none,
  is_still_unsettled: Bool = false,
  may_be_separate: Bool = false,
}

fn Model.remarks(self, resend: Sent) -> Remarks {
  if not @is_listed(resend) { return Remarks {} }
  record = @record_of(resend)
  is_corrected = not @trail(record).is_empty()
  Remarks {
    is_not_billed: not is_corrected,
    is_corrected,
    billed_now: if is_corrected { @standing(record) } else { none },
    is_still_unsettled: is_corrected,
    may_be_separate: resend.month != record.month,
  }
}

fn remarks_in(why: Str) -> Remarks {
  Remarks {
    is_not_billed: why.contains("record stands") or why.contains("not billed"),
    is_corrected: why.contains("Staff have corrected the record"),
    billed_now: why.cut_text(" is billed for it now").0.cut_last(' ').1?.to_int(),
    is_still_unsettled: why.contains("isn't settled"),
    may_be_separate: why.contains("The times differ, so it may be separate usage"),
  }
}

fn Model.resend_lines(self, counts: fn(Sent) -> Bool) -> List<Text> {
  lines = @resends.filter(counts).map(it => {
    outcome = if @is_conflict(it) { "conflict" } else { "merged" }
    at = "{period(it.month)}-01T00:00:00.000Z"
    record = @record_of(it)
    "{it.meter.name} {it.id.name} {at} {it.quantity} {outcome} {@settled.has(it)} "
      + "{period(record.month)}-01T00:00:00.000Z {@standing(record)} {@remarks(it)}"
  })

  lines.sorted()
}

// The resends in one of a reply's lists, with a line for each time that one came.
fn resend_lines(reply: Reply, list: Str) -> List<Text> {
  var lines = List<Text>()
  fields: [Str] = [
    "meter", "id", "at", "quantity", "outcome", "settled", "record_at", "standing_quantity",
  ]
  for i, line in scenes.field_lines(reply, list, fields) {
    remarks = remarks_in(reply.text_at("{list}.{i}.why"))
    lines.grow_by(reply.int_at("{list}.{i}.times"), "{line} {remarks}")
  }

  lines.sorted()
}

fn compare_resends(model: Model, staff: TestClient) {
  expect resend_lines(staff.get("/conflicts"), "conflicts")
    == model.resend_lines(it => model.is_listed(it))
  for (meter, id), _ in model.records {
    expect resend_lines(staff.get("/meters/{meter.name}/records/{id.name}"), "resends")
      == model.resend_lines(it => it.meter == meter and it.id == id)
  }
}

fn Corrected.line(self) -> Text {
  "{@of.meter.name} {@of.id.name} {@number} {@quantity} {@difference} {period(@billed_in)}"
}

fn correction_lines(reply: Reply) -> List<Text> {
  fields: [Str] = ["meter", "record", "number", "quantity", "difference", "billed_in"]
  scenes.field_lines(reply, "corrections", fields)
}

fn compare_corrections(model: Model, staff: TestClient) {
  expect correction_lines(staff.get("/corrections"))
    == model.corrections.reversed().map(it => it.line())
  for (meter, id), record in model.records {
    (path, trail) = ("/meters/{meter.name}/records/{id.name}", model.trail(record.sent))
    expect correction_lines(staff.get("{path}/corrections")) == trail.map(it => it.line())

    told = staff.get(path)
    expect told.int_at("record.quantity") == record.sent.quantity
    expect told.int_at("record.standing_quantity") == model.standing(record.sent)
    expect told.int_at("record.corrections") == trail.size
  }
}

fn Model.refusal_lines(self) -> List<Text> {
  refused = Meter.all.filter(meter => @too_early.has(meter) or @malformed.has(meter))
  refused.map(meter => {
    counts = "{@too_early.count(it => it == meter)} {@malformed.count(it => it == meter)}"
    "{meter.name} {@customer(meter)} {counts}"
  })
}

fn compare(model: Model, staff: TestClient) {
  open = model.first_open
  for meter in Meter.all {
    statement = staff.get("/meters/{meter.name}")
    expect statement.text_at("customer") == model.customer(meter)
    expect statement.int_at("balance.lifetime_billed")
      == model.standing_sum(meter, it => it.month < open)
    expect statement.int_at("balance.closed_total") == model.sum(meter, it => it.billed_in < open)
    expect statement.int_at("balance.pending_adjustments")
      == model.sum(meter, it => it.billed_in == open and it.sent.month < open)
    expect statement.int_at("balance.unbilled") == model.standing_sum(meter, it => it.month >= open)
  }

  expect scenes.refusal_lines(staff.get("/refusals")) == model.refusal_lines()
  for month in 2..open {
    expect invoice(staff, period(month))[1..].sorted() == model.invoice_lines(month).sorted()
  }
}

fn Sent.usage(self) -> Usage {
  Usage { id: @id.name, at: "{period(@month)}-01T00:00:00Z", quantity: @quantity }
}

fn send(edit model: Model, meters: [TestClient], sent: Sent) {
  expect outcomes(upload(meters[Int(sent.meter)], [sent.usage()])) == [model.send(sent)]
}

fn correct(edit model: Model, staff: TestClient, fixed: Fixed) {
  if model.records.is_empty() { return }
  record = model.records.values()[fixed.record % model.records.size].sent
  resends = model.resends.filter(it => it.meter == record.meter and it.id == record.id)
  settles = if resends.is_empty() {
    none
  } else {
    fixed.conflict.map(n => resends[n % resends.size])
  }

  number = model.trail(record).size + if fixed.is_misnumbered { 0 } else { 1 }
  fix = match settles {
    some(reading) => scenes.settling(reading.usage(), number, fixed.quantity)
    none => scenes.fix(record.id.name, number, fixed.quantity)
  }

  reply = scenes.correct(staff, record.meter.name, [fix])
  match model.correct(record, number, fixed.quantity, settles) {
    some(code) => expect reply.status() == 409 and reply.text_at("error") == code
    none => expect correction_lines(reply) == model.corrections.last_items(1).map(it => it.line())
  }
}

test "the server agrees with a plain model" (steps: Steps) with scenarios {
  set_time_limit(5m)
  run(steps)
}

// A short run seldom gets as far as a settled conflict by chance.
test "the server agrees with the model once a conflict has been settled" (
  first: Sent,
  quantity: Amount,
  steps: Steps,
) with scenarios {
  set_time_limit(5m)
  settling = Fixed { record: 0, quantity, conflict: 0, is_misnumbered: false }
  start: List<Step> = [:send(first), :resend_changed, :correct(settling), :rotate_key(first.meter)]
  run(start + steps + [Step.resend_changed])
}

// Nor does it often move a meter that has lines on a closed invoice.
test "the server agrees with the model once an invoiced meter has moved" (
  first: Sent,
  quantity: Amount,
  steps: Steps,
) with scenarios {
  set_time_limit(5m)
  correcting = Fixed { record: 0, quantity, conflict: none, is_misnumbered: false }
  start: List<Step> = [:send(first), :correct(correcting), :pass_cutoff]
  run(start + [Step.change_customer(first.meter, :bob)] + steps + [Step.resend_all])
}

data Reused { month: Month, quantity: Amount }
type FewReused = List<Reused> where it.size <= 4
type FewFixed = List<Fixed> where it.size <= 3

// Nor does it often have one id with several readings, and corrections of that record.
test "the server agrees with the model about an id that's used again" (
  quantity: Amount,
  reused: FewReused,
  fixes: FewFixed,
) with scenarios {
  set_time_limit(5m)
  first = Sent { meter: :m1, id: :a, month: 2, quantity }
  resends = reused.map(it => Step.send(Sent { ..first, month: it.month, quantity: it.quantity }))
  run([Step.send(first)] + resends + fixes.map(it => Step.correct(it)))
}

fn run(steps: List<Step>) {
  with_server(() => {
    var olga = operator(), model = Model {}
    var meters: List<TestClient> = [install(olga, "m1"), install(olga, "m2")]

    // The last cutoff puts what's pending on an invoice.
    for step in steps + [Step.pass_cutoff] {
      match step {
        :send(sent) => send(edit model, meters, sent)
        :send_malformed(sent) => {
          model.malformed.push(sent.meter)
          batch = [sent.usage(), scenes.february("d", -1)]
          expect upload(meters[Int(sent.meter)], batch).status() == 400
        }
        :resend_all => for record in model.records.values() {
          send(edit model, meters, record.sent)
        }
        :resend_changed => for record in model.records.values() {
          send(edit model, meters, Sent { ..record.sent, quantity: (record.sent.quantity + 1) % 3 })
        }
        :correct(fixed) => correct(edit model, olga, fixed)
        :rotate_key(meter) => meters[Int(meter)] = rotate(olga, meter.name)
        :change_customer(meter, customer) => {
          model.customers[Int(meter)] = customer
          expect scenes.change_customer(olga, meter.name, customer.name).status() == 200
        }
        :end_month => if not model.has_ended {
          model.has_ended = true
          scenes.move_clock_to("{period(model.first_open + 1)}-01T00:00:00Z")
          olga = operator()
        }
        :pass_cutoff => {
          model.close_month()
          scenes.pass_cutoff("{period(model.first_open)}-03T00:00:00Z")
          olga = operator()
        }
        :lose_power => {
          power_loss()
          start([])
        }
        :jump_and_back(sent) => {
          move_clock(24h * 3_650)
          wait(3s)
          expect upload(meters[Int(sent.meter)], [sent.usage()]).status() == 503
          move_clock(-24h * 3_650)
          olga = operator()
        }
        :long_outage => {
          kill()
          for _ in 0..2 { model.close_month() }
          scenes.move_clock_to("{period(model.first_open)}-03T00:00:00Z")
          start([])
          olga = operator()
          expect scenes.close_through(olga, period(model.first_open - 1)).status() == 200
        }
      }

      compare(model, olga)
    }

    compare_resends(model, olga)
    compare_corrections(model, olga)
  })
}
