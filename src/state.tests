// These tests break each rule in `State.rules` on purpose. The routes never do, so nothing else
// would notice if a rule were weakened or removed.
import ./samples { at }

fn now() -> Moment { at("2027-03-10T00:00:00Z") }

// Returns the name of the rule that the edit breaks. March is the first open period before it.
fn broken_rule(make_edit: fn(edit State)) -> Text? {
  var before = State {}
  before.calendar.set_grace(48h, now())
  before.meters.insert("m1", Meter { customer: "ann" })
  var after = copy before, tx = saved_state.fake_tx("", now())
  make_edit(edit after)
  saved_state.run_rules(before, after, edit tx)
  "{try tx.broken_rule}"
}

test "periods close in order, at their cutoffs" {
  expect broken_rule(state => state.calendar = Calendar.new())
    == "a closed period never opens again"
  expect broken_rule(state => state.calendar.close_due(at("2027-04-03T00:00:00Z")))
    == "no period closes before its cutoff"
}

test "a meter stays with its customer" {
  rule = "a meter is never removed, or moved to another customer"
  expect broken_rule(state => state.meters.insert("m2", Meter { customer: "bo" })) is none
  expect broken_rule(state => state.meters.put("m1", Meter { customer: "bo" })) == rule
  expect broken_rule(state => state.meters.remove("m1")) == rule
}
