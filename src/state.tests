// These tests break each rule in `State.rules` on purpose. The routes never do, so nothing else
// would notice if a rule were weakened or removed.
import ./correction { Author }
import ./meter { FormerCustomer }
import ./record { Reading, Standing }
import ./samples { at, march_cutoff, month }

fn now() -> Moment { at("2027-03-10T00:00:00Z") }

fn new_record(period: Str, billed_in: Str) -> Record {
  Record {
    meter: "m1",
    reading: Reading { at: at("{period}-05T00:00:00Z"), quantity: 5 },
    period: month(period),
    billed_in: month(billed_in),
    received_at: now(),
    key_id: "k1",
  }
}

fn conflict_key() -> (MeterId, RecordId, ResendKey) {
  ("m1", "r0", ResendKey { key_id: "k1", at: now(), quantity: 6 })
}

fn settled_key() -> (MeterId, RecordId, ResendKey) {
  ("m1", "r0", ResendKey { key_id: "k1", at: now(), quantity: 7 })
}

fn conflict() -> Resends {
  Resends { times: 2, first_at: now(), last_at: now(), is_conflict: true }
}

fn refusals() -> Refusals {
  Refusals { too_early_records: 2, malformed_batches: 2, last_at: now(), last_reason: "why" }
}

fn add(edit state: State, id: RecordId, record: Record) {
  state.records.put(("m1", id), record)
  expect state.meters.update("m1", meter => meter.add(record))
}

// Takes r0 from 5 to 3 if `number` is 1, and on to 1 if it's 2.
fn new_correction(number: Int) -> Correction {
  Correction {
    meter: "m1",
    used_at: at("2027-02-05T00:00:00Z"),
    period: month("2027-02"),
    quantity: 5 - 2 * number,
    difference: -2,
    billed_in: month("2027-03"),
    settles: none,
    reason: "why",
    by: Author { id: "bea", name: "Bea" },
    made_at: now(),
    serial: number - 1,
  }
}

// Moves r0 and the totals, and stores no correction.
fn restate(edit state: State, number: Int, correction: Correction) {
  standing = Standing { quantity: correction.quantity, corrections: number }
  expect state.records.update(("m1", "r0"), record => record.standing = standing)
  expect state.meters.update("m1", meter => meter.correct(correction))
}

fn correct(edit state: State, number: Int, correction: Correction) {
  restate(edit state, number, correction)
  state.corrections.put(("m1", "r0", number), correction)
}

// Returns the name of the rule that the edit breaks. March is the first open period before it.
fn broken_rule(
  make_edit: fn(edit State),
  when: Moment = now(),
  caller: Str = "",
  role: Int = 0,
) -> Text? {
  var before = State {}
  before.calendar.set_grace(48h, now())
  before.meters.insert("m1", Meter { customer: "ann" })
  add(edit before, "r0", new_record("2027-02", "2027-02"))
  correct(edit before, 1, new_correction(1))
  before.resends.put(conflict_key(), conflict())
  before.resends.put(settled_key(), Resends { ..conflict(), settled_by: 1 })
  before.refusals.put("m1", refusals())
  var after = copy before, tx = saved_state.fake_tx(caller, when, role)
  make_edit(edit after)
  saved_state.run_rules(before, after, edit tx)
  "{try tx.broken_rule}"
}

test "periods close in order, at their cutoffs" {
  expect broken_rule(state => state.calendar = Calendar.new())
    == "a closed period never opens again"
  expect broken_rule(state => state.calendar.close_due(at(march_cutoff)))
    == "no period closes before its cutoff"
}

test "with two periods due, only an operator closes either" {
  (april, may) = (at(march_cutoff), at("2027-05-03T00:00:00Z"))
  rule = "only an operator closes two periods at once"
  role = each(0, access.billing_role)
  expect broken_rule(state => state.calendar.close_due(april), may, role: role) == rule
  expect broken_rule(state => _ = state.calendar.confirm(month("2027-04"), may), may, role: role)
    == rule
  expect broken_rule(
    state => _ = state.calendar.confirm(month("2027-04"), may),
    may,
    role: access.operator_role,
  ) is none
}

test "a change can't close a period by shortening the grace time" {
  ended = at("2027-04-01T00:00:00Z")
  expect broken_rule(state => state.calendar.set_grace(0s, ended), ended) is none
  broken = broken_rule(state => {
    state.calendar.set_grace(0s, ended)
    state.calendar.close_due(ended)
  }, ended)

  expect broken == "no period closes before its cutoff"
}

test "only the server's settings change the grace time" {
  expect broken_rule(state => state.calendar.set_grace(each(0s, 72h), now()), caller: "olga")
    == "no caller changes the grace time"
}

test "a period's row says when it really closed" {
  cutoff = at(march_cutoff)
  expect broken_rule(state => state.calendar.close_due(cutoff), cutoff) is none
  expect broken_rule(state => state.calendar.close_due(cutoff), cutoff + 1h)
    == "each period keeps a true row in the list"
}

test "a meter can be added, and can't be removed" {
  expect broken_rule(state => state.meters.insert("m2", Meter { customer: "bo" })) is none
  expect broken_rule(state => state.meters.remove("m1"), role: each(0, access.operator_role))
    == "a meter is never removed"
}

fn broken_by_editing_m1(
  make_edit: fn(edit Meter),
  when: Moment = now(),
  role: Int = access.operator_role,
) -> Text? {
  broken_rule(state => _ = state.meters.update("m1", make_edit), when, role: role)
}

test "no meter, job or billing staff can change a meter's customer" {
  rule = "only an operator changes a meter's customer"
  (march, role) = (month("2027-03"), each(0, access.billing_role))
  expect broken_by_editing_m1(it => it.move_to("bo", march)) is none
  expect broken_by_editing_m1(it => it.move_to("bo", march), role: role) == rule

  former = FormerCustomer { customer: "bo", until: march }
  expect broken_by_editing_m1(it => it.former_customers.push(former), role: role) == rule
}

test "not even an operator can move a closed period, or hold back an open one" {
  rule = "a new customer gets the open periods, and no closed one"
  expect broken_by_editing_m1(it => it.customer = "bo") == rule
  expect broken_by_editing_m1(it => it.move_to("bo", month(each("2027-02", "2027-04")))) == rule

  former = FormerCustomer { customer: "bo", until: month("2027-03") }
  expect broken_by_editing_m1(it => it.former_customers.push(former)) == rule

  cutoff = at(march_cutoff)
  expect broken_by_editing_m1(it => it.move_to("bo", month("2027-03")), cutoff) == rule
}

test "a record stays as it came" {
  rule = "a record stays as its meter sent it"
  expect broken_rule(state => state.records.remove(("m1", "r0"))) == rule
  expect broken_rule(state => add(edit state, "r0", new_record("2027-02", "2027-03"))) == rule
  expect broken_rule(state => _ = state.records.update(("m1", "r0"), it => it.reading.quantity = 3))
    == rule
}

test "a conflict can't be removed, unmarked, moved or counted down" {
  rule = "a resend is never forgotten"
  again = Resends { ..conflict(), times: 3, last_at: now() + 1h }
  expect broken_rule(state => state.resends.put(conflict_key(), again)) is none
  expect broken_rule(state => state.resends.remove(conflict_key())) == rule

  edited = each(
    Resends { ..again, is_conflict: false },
    Resends { ..again, first_at: now() + 1h },
    Resends { ..again, times: 1 },
  )
  expect broken_rule(state => state.resends.put(conflict_key(), edited)) == rule
}

test "refusals can't be removed or counted down" {
  rule = "a refusal is never forgotten"
  again = Refusals { ..refusals(), too_early_records: 3, last_reason: "another" }
  expect broken_rule(state => state.refusals.put("m1", again)) is none
  expect broken_rule(state => state.refusals.remove("m1")) == rule

  edited =
    each(Refusals { ..again, too_early_records: 1 }, Refusals { ..again, malformed_batches: 1 })
  expect broken_rule(state => state.refusals.put("m1", edited)) == rule
}

test "a record has only one place" {
  rule = "a record is billed in its own period, or else the earliest open one"
  for period in ["2027-01", "2027-03"] {
    placed = new_record(period, "2027-03")
    expect broken_rule(state => add(edit state, "r1", placed), caller: "key:k1") is none
    expect broken_rule(state => add(edit state, "r1", new_record(period, "2027-04"))) == rule
  }

  expect broken_rule(state => add(edit state, "r1", new_record("2027-01", "2027-02"))) == rule
  misdated = Record { ..new_record("2027-03", "2027-03"), period: month("2027-02") }
  expect broken_rule(state => add(edit state, "r1", misdated)) == rule

  too_old = Reading { at: at("0000-01-01T00:00:00Z") - 1us, quantity: 5 }
  in_no_month = Record { ..new_record("0000-01", "2027-03"), reading: too_old }
  expect broken_rule(state => add(edit state, "r1", in_no_month)) == rule
}

test "a closed total can't be edited, added or removed" {
  (period, total) =
    each(("2027-02", some(Total { usage: 6 })), ("2027-01", some(Total {})), ("2027-02", none))
  broken = broken_rule(state => {
    _ = state.meters.update("m1", meter => match total {
      some(new) => meter.totals[month(period)] = new
      none => _ = meter.totals.swap_remove(month(period))
    })
  })

  expect broken == "a closed period's total never changes"
}

test "a record can't be left out of the totals, or counted twice" {
  rule = "a meter's totals count each of its records once"
  record = new_record("2027-03", "2027-03")
  expect broken_rule(state => state.records.insert(("m1", "r1"), record), caller: "key:k1") == rule
  expect broken_rule(state => for _ in 0..2 { add(edit state, "r1", record) }, caller: "key:k1")
    == rule
}

test "no member of staff, job or other key can add a record" {
  record = new_record("2027-03", "2027-03")
  expect broken_rule(
    state => add(edit state, "r1", record),
    caller: each("olga", "", "k1", "key:k2"),
  ) == "a record is added only under the key that it names"
}

fn broken_by_bea(make_edit: fn(edit State), when: Moment = now()) -> Text? {
  broken_rule(make_edit, when, "bea", access.billing_role)
}

test "a correction stays as it was made" {
  rule = "a correction is never changed or removed"
  reworded = Correction { ..new_correction(1), reason: "another" }
  expect broken_by_bea(state => state.corrections.remove(("m1", "r0", 1))) == rule
  expect broken_by_bea(state => state.corrections.put(("m1", "r0", 1), reworded)) == rule
}

test "a correction has only one place" {
  rule = "a correction is billed in its record's period, or else the earliest open one"
  expect broken_by_bea(state => correct(edit state, 2, new_correction(2))) is none

  misplaced = Correction { ..new_correction(2), billed_in: month(each("2027-02", "2027-04")) }
  expect broken_by_bea(state => correct(edit state, 2, misplaced)) == rule

  cutoff = at(march_cutoff)
  expect broken_by_bea(state => correct(edit state, 2, new_correction(2)), cutoff) == rule
}

test "a standing quantity and its corrections move together" {
  rule = "a record stands as its corrections leave it"
  second = new_correction(2)
  expect broken_by_bea(state => restate(edit state, each(1, 2), second)) == rule
  expect broken_by_bea(state => state.corrections.put(("m1", "r0", 2), second)) == rule
  expect broken_by_bea(state => correct(edit state, 3, second)) == rule
  expect broken_by_bea(state => correct(edit state, 2, Correction { ..second, used_at: now() }))
    == rule

  overstated = broken_by_bea(state => {
    restate(edit state, 2, second)
    state.corrections.put(("m1", "r0", 2), Correction { ..second, difference: -4 })
  })

  expect overstated == rule
}

test "a resend can't undo a correction" {
  broken = broken_rule(state => {
    state.records.put(("m1", "r0"), new_record("2027-02", "2027-02"))
    _ = state.meters.update("m1", it => it.totals[month("2027-03")] = Total {})
  }, caller: "key:k1")

  expect broken == "a record stands as its corrections leave it"
}

test "no meter, job or other member of staff can make bea's correction" {
  (caller, role) = each(("key:k1", 0), ("", 0), ("bea", 0), ("olga", access.operator_role))
  expect broken_rule(state => correct(edit state, 2, new_correction(2)), caller: caller, role: role)
    == "a correction is made only by the member of staff that it names"
}

test "a settled conflict stays settled" {
  edited = Resends { ..conflict(), settled_by: each(none, some(2)) }
  expect broken_by_bea(state => state.resends.put(settled_key(), edited))
    == "a resend is never forgotten"
}

fn broken_by_settling(named: Reading?) -> Text? {
  broken_by_bea(state => {
    correct(edit state, 2, Correction { ..new_correction(2), settles: named })
    state.resends.put(conflict_key(), Resends { ..conflict(), settled_by: 2 })
  })
}

test "a conflict can't leave the list unless a correction names it" {
  rule = "a conflict is settled only by a correction that names it"
  expect broken_by_settling(Reading { at: now(), quantity: 6 }) is none
  expect broken_by_settling(none) == rule
  expect broken_by_settling(Reading { at: now(), quantity: 7 }) == rule
  expect broken_by_settling(Reading { at: now() + 1us, quantity: 6 }) == rule
}
