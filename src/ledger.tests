import ./meter { Total }
import ./samples { at, february_cutoff, month, new_state, total }

fn send(
  edit state: State,
  id: RecordId,
  used_at: Str,
  now: Str,
  quantity: Int = 5,
  meter: MeterId = "m1",
  key_id: Str = "k1",
) -> Outcome {
  batch = [SentRecord { id, at: at(used_at), quantity }]
  receive(edit state, Sender { meter, key_id }, batch, at(now))[0]
}

const february = "2027-02-20T00:00:00Z"

test "a resend counts once, under any key and after the cutoff" {
  var state = new_state()
  expect send(edit state, "r1", february, february) == :counted(month("2027-02"))
  expect send(edit state, "r1", february, february, key_id: "k2") == :merged
  expect send(edit state, "r1", "2027-02-20T01:00:00+01:00", february_cutoff) == :merged
  expect total(state, "2027-02") == Total { usage: 5 } and total(state, "2027-03") is none
}

test "an id that comes again with another reading changes nothing" {
  var state = new_state()
  _ = send(edit state, "r1", february, february)
  expect send(edit state, "r1", february, february, quantity: 6) == :conflict
  expect send(edit state, "r1", february_cutoff, february_cutoff) == :conflict
  expect total(state, "2027-02") == Total { usage: 5 } and total(state, "2027-03") is none
}

test "two meters may use the same id" {
  var state = new_state()
  expect send(edit state, "r1", february, february) is :counted(_)
  expect send(edit state, "r1", february, february, meter: "m2") is :counted(_)
}

test "a record is late from the instant of the cutoff" {
  var state = new_state()
  expect send(edit state, "r1", february, "2027-03-02T23:59:59.999Z") == :counted(month("2027-02"))
  expect send(edit state, "r2", february, february_cutoff, quantity: 7)
    == :deferred(month("2027-03"))
  expect total(state, "2027-02") == Total { usage: 5 }
  expect total(state, "2027-03") == Total { adjustments: 7 }
}

test "while two periods are open, an adjustment lands in the earlier" {
  var state = new_state()
  state.calendar.close_due(at(february_cutoff))
  now = "2027-05-02T00:00:00Z"
  expect send(edit state, "r1", february, now) == :deferred(month("2027-04"))
  expect send(edit state, "r2", "0000-01-01T00:00:00Z", now) == :deferred(month("2027-04"))
  expect send(edit state, "r3", now, now) == :counted(month("2027-05"))
}

test "a record from the future is refused until its time is near" {
  var state = new_state()
  expect send(edit state, "r1", "9999-12-31T00:00:00Z", february) == :too_early
  expect send(edit state, "r1", "2027-02-21T00:00:00.001Z", february) == :too_early
  expect state.records.size() == 0
  expect send(edit state, "r1", "2027-02-21T00:00:00Z", february) is :counted(_)

  // A record that was taken is still known if the server's clock goes back.
  expect send(edit state, "r1", "2027-02-21T00:00:00Z", "2027-02-11T00:00:00Z") == :merged
}
