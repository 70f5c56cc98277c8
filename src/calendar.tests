import ./samples { at, month }

fn started(when: Str) -> Calendar {
  var calendar = Calendar {}
  calendar.set_grace(48h, at(when))
  calendar
}

expect period_of(at("2027-02-28T23:59:59.999Z")) == month("2027-02")
expect period_of(at("2027-03-01T00:00:00Z")) == month("2027-03")
expect period_of(at("2027-03-01T00:30:00+01:00")) == month("2027-02")

expect cutoff_of(month("2028-02"), 0s) == at("2028-03-01T00:00:00Z")
expect cutoff_of(month("2027-12"), 48h) == at("2028-01-03T00:00:00Z")

test "a period closes at its cutoff, and not a moment sooner" {
  var calendar = started("2027-01-15T00:00:00Z")
  grace = each(0s, 1h, 48h, 1000h)
  calendar.set_grace(grace, at("2027-01-15T00:00:00Z"))
  for _ in 0..30 {
    period = calendar.first_open
    some(:open_until(cutoff)) = calendar.periods.get(period) else panic("it has no cutoff")
    calendar.close_due(cutoff - 1ms)
    expect not calendar.is_closed(period)

    calendar.close_due(cutoff)
    expect calendar.first_open == period.plus_months(1)
    expect calendar.periods.get(period) == :closed_at(cutoff)
  }
}

test "from the second cutoff on, the clock is in doubt and nothing closes" {
  var calendar = started("2027-01-15T00:00:00Z")
  second_cutoff = at("2027-03-03T00:00:00Z")
  expect not calendar.is_in_doubt(second_cutoff - 1us)

  now = each(second_cutoff, at("2037-03-10T00:00:00Z"), at("9999-12-31T00:00:00Z") + 24h * 400)
  calendar.close_due(now)
  expect calendar.is_in_doubt(now) and calendar.first_open == month("2027-01")
}

test "closing after months of downtime gives each period that was due a row" {
  var calendar = started("2027-01-15T00:00:00Z")
  now = at("2027-04-02T00:00:00Z")
  calendar.close_all_due(now)
  expect calendar.periods.all().to_list() == [
    (month("2027-01"), :closed_at(now)),
    (month("2027-02"), :closed_at(now)),
    (month("2027-03"), :open_until(at("2027-04-03T00:00:00Z"))),
  ]
}

test "neither an earlier clock nor a longer grace time opens a closed period" {
  var calendar = started("2027-03-03T00:00:00Z")
  calendar.close_due(at("2027-01-01T00:00:00Z"))
  calendar.set_grace(240h, at("2027-03-03T00:00:00Z"))
  expect calendar.is_closed(month("2027-02"))
  expect calendar.periods.get(month("2027-03")) == :open_until(at("2027-04-11T00:00:00Z"))
}

// Whether the rule allows this edit, in a change that closes February and March. January had
// closed.
fn allows(make_edit: fn(edit Calendar)) -> Bool {
  var before = started("2027-01-15T00:00:00Z")
  before.close_due(at("2027-02-03T00:00:00Z"))
  var after = copy before
  now = at("2027-04-03T00:00:00Z")
  after.close_all_due(now)
  make_edit(edit after)
  after.keeps_rows_of(before, now)
}

test "no period's row can be removed, left out or falsified" {
  expect allows(_ => {})
  period = month(each("2027-01", "2027-02", "2027-03", "2027-04"))
  expect not allows(calendar => calendar.periods.remove(period))

  wrong = at("2027-04-02T00:00:00Z")
  status = each(Status.closed_at(wrong), Status.open_until(wrong))
  expect not allows(calendar => calendar.periods.put(period, status))
}

test "a period can't close with its row left open" {
  cutoff = at("2027-03-03T00:00:00Z")
  expect not allows(calendar => calendar.periods.put(month("2027-02"), :open_until(cutoff)))
}

test "a period from before the first start can't be given a row" {
  now = at("2027-04-03T00:00:00Z")
  expect not allows(calendar => calendar.periods.put(month("2026-12"), :closed_at(now)))
}
