// These tests break each rule in `State.rules` on purpose. The routes never do, so nothing else
// would notice if a rule were weakened or removed.

// Returns the name of the rule that the edit breaks.
fn broken_rule(make_edit: fn(edit State)) -> Text? {
  var before = State {}
  before.meters.insert("m1", Meter { customer: "ann" })
  var after = copy before, tx = saved_state.fake_tx("", Moment.epoch())
  make_edit(edit after)
  saved_state.run_rules(before, after, edit tx)
  "{try tx.broken_rule}"
}

test "a meter stays with its customer" {
  rule = "a meter is never removed, or moved to another customer"
  expect broken_rule(state => state.meters.insert("m2", Meter { customer: "bo" })) is none
  expect broken_rule(state => state.meters.put("m1", Meter { customer: "bo" })) == rule
  expect broken_rule(state => state.meters.remove("m1")) == rule
}
