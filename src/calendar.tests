import ./samples { at, month }

fn started(when: Str) -> Calendar {
  var calendar = Calendar {}
  calendar.set_grace(48h, at(when))
  calendar
}

expect period_of(at("2027-02-28T23:59:59.999Z")) == month("2027-02")
expect period_of(at("2027-03-01T00:00:00Z")) == month("2027-03")
expect period_of(at("2027-03-01T00:30:00+01:00")) == month("2027-02")

expect cutoff_of(month("2028-02"), 0s) == at("2028-03-01T00:00:00Z")
expect cutoff_of(month("2027-12"), 48h) == at("2028-01-03T00:00:00Z")

test "a period closes at its cutoff, and not a moment sooner" {
  var calendar = started("2027-01-15T00:00:00Z")
  grace = each(0s, 1h, 48h, 1000h)
  calendar.set_grace(grace, at("2027-01-15T00:00:00Z"))
  for _ in 0..30 {
    period = calendar.first_open
    some(:open_until(cutoff)) = calendar.periods.get(period) else panic("it has no cutoff")
    calendar.close_due(cutoff - 1ms)
    expect not calendar.is_closed(period)

    calendar.close_due(cutoff)
    expect calendar.first_open == period.plus_months(1)
    expect calendar.periods.get(period) == :closed_at(cutoff)
  }
}

test "after months of downtime, every period that was due closes" {
  var calendar = started("2027-01-15T00:00:00Z")
  now = at("2027-04-02T00:00:00Z")
  calendar.close_due(now)
  expect calendar.periods.all().to_list() == [
    (month("2027-01"), :closed_at(now)),
    (month("2027-02"), :closed_at(now)),
    (month("2027-03"), :open_until(at("2027-04-03T00:00:00Z"))),
  ]
}

test "neither an earlier clock nor a longer grace time opens a closed period" {
  var calendar = started("2027-03-03T00:00:00Z")
  calendar.close_due(at("2027-01-01T00:00:00Z"))
  calendar.set_grace(240h, at("2027-03-03T00:00:00Z"))
  expect calendar.is_closed(month("2027-02"))
  expect calendar.periods.get(month("2027-03")) == :open_until(at("2027-04-11T00:00:00Z"))
}
