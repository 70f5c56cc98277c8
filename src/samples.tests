// Values that several files of tests use, and short ways to write others.
import time
import ./meter { Meter, Total }
import ./state { State }

pub fn at(text: Str) -> Moment { time.parse(text) else panic("that isn't a time") }

pub fn month(text: Str) -> time.YearMonth {
  time.YearMonth.parse(text) else panic("that isn't a month")
}

// These are the cutoffs while CUTOFF_HOURS is 48.
pub const february_cutoff = "2027-03-03T00:00:00Z"
pub const march_cutoff = "2027-04-03T00:00:00Z"

// A state that has ann's meters m1 and m2, and whose earliest open period is February.
pub fn new_state() -> State {
  var state = State {}
  state.calendar.set_grace(48h, at("2027-03-01T00:00:00Z"))
  for id in ["m1", "m2"] { state.meters.insert(id, Meter { customer: "ann" }) }
  state
}

// m1's total in a period.
pub fn total(state: State, period: Str) -> Total? {
  (try state.meters.get("m1")).totals.get(month(period))
}
