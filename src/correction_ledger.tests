import ./ledger { Sender, SentRecord }
import ./meter { Total }
import ./samples { at, february_cutoff, month, new_state, total }

const in_time = "2027-03-02T23:59:59.999Z"

// February is open, and m1 has sent r1 of 100.
fn state_with_record(used_at: Str = "2027-02-20T00:00:00Z") -> State {
  var state = new_state()
  record = SentRecord { id: "r1", at: at(used_at), quantity: 100 }
  _ = ledger.receive(edit state, Sender { meter: "m1", key_id: "k1" }, [record], at(in_time))
  state
}

fn correct_r1(
  edit state: State,
  number: Int,
  quantity: Int,
  now: Str,
  meter: MeterId = "m1",
) -> Correction {
  occasion = Occasion { meter, by: Author { id: "1", name: "bea" }, reason: "spike", now: at(now) }
  correct(edit state, occasion, [SentCorrection { record: "r1", number, quantity }])[0]
}

test "a correction is late from the instant of the cutoff" {
  var state = state_with_record()
  expect correct_r1(edit state, 1, 40, in_time).billed_in == month("2027-02")
  expect correct_r1(edit state, 2, 15, february_cutoff).billed_in == month("2027-03")
  expect total(state, "2027-02") == Total { usage: 40 }
  expect total(state, "2027-03") == Total { adjustments: -25, correction_lines: 1 }
}

test "a pending adjustment is corrected by a line of its own" {
  var state = state_with_record("0000-01-01T00:00:00Z")
  expect correct_r1(edit state, 1, 0, in_time).difference == -100
  expect total(state, "2027-02") == Total { adjustments: 0, correction_lines: 1 }
  expect state.records.get(("m1", "r1"))?.reading.quantity == 100
}

test "a difference of 0 takes a number, and adds no total" {
  var state = state_with_record()
  expect correct_r1(edit state, 1, 100, february_cutoff).difference == 0
  expect total(state, "2027-03") is none
  expect correct_r1(edit state, 1, 100, february_cutoff) fails Rejection {
    obstacle: :wrong_number,
    ..,
  }
}

test "only the next number is taken, and only for the meter's own record" {
  var state = state_with_record()
  number = each(Int.min_value(), -1, 0, 2, Int.max_value())
  expect correct_r1(edit state, number, 5, in_time) fails Rejection { obstacle: :wrong_number, .. }
  expect correct_r1(edit state, 1, 5, in_time, meter: "m2") fails Rejection {
    obstacle: :no_such_record,
    ..,
  }
}
