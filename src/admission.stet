// The checks that come before an upload, a correction or a change of customer. Nobody can say which
// period one of those belongs in while the clock is in doubt. A request is refused for the first of
// these that applies:
//
// 1. 413, if its body is too large. The route sees to that.
// 2. 503, if the clock is in doubt when it arrives. This check only puts the 503 ahead of the rest.
// 3. 400, if its body is malformed.
// 4. 429, if it's an upload that's over its meter's allowance.
// 5. 503, if the clock is in doubt at the time of its change, since the clock may have jumped while
//    that waited for its turn. This check is the one that protects the data.
// 6. 404, if its meter is unknown.
import error
import server/http
import ./calendar { Calendar }
import ./names { MeterId }
import ./state { State, database }

pub fn clock_in_doubt() -> error.Error {
  error.unavailable("the clock is in doubt", code: "clock_in_doubt")
}

pub fn is_in_doubt_on_arrival() -> Bool { database.state().calendar.is_in_doubt(Clock.now()) }

// Checks 2 and 3.
pub fn read_body<T: http.Input>(body: http.Later<T>) -> T {
  if is_in_doubt_on_arrival() { fail clock_in_doubt() }
  body.read()
}

// Check 5. `now` is the time of the change.
pub fn refuse_in_doubt(calendar: Calendar, now: Moment) {
  if calendar.is_in_doubt(now) { fail clock_in_doubt() }
}

// Checks 5 and 6. A handler takes the path's meter as a Str and passes it here, since the router
// would give an impossible MeterId its 404 ahead of every other check.
pub fn find_meter(state: State, meter: Str, now: Moment) -> MeterId {
  claim succeeds == (not state.calendar.is_in_doubt(now) and is_known(state, meter))
  claim if succeeds { result == meter }

  refuse_in_doubt(state.calendar, now)
  id = error.found(MeterId.of(meter))
  _ = error.found(state.meters.get(id))
  id
}

pub spec fn is_known(state: State, meter: Str) -> Bool {
  MeterId.of(meter) is some(id) and state.meters.row(id) is not none
}
