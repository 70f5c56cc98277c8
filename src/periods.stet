// Closes each period at its cutoff, or on an operator's word if the clock is in doubt, and lists
// the periods for staff.
import error
import json { Json }
import logging
import tasks
import server/http { Request, Response }
import server/rules
import server/verbs { Verbs }
import ./access { Operator, Reader }
import ./calendar { Calendar, Period }
import ./state { database }

pub fn add_routes(edit router: http.Router<Text>) {
  router.read("GET /periods", list)
  router.write("POST /periods/close", confirm)
  router.background(() => watch_clock())
}

// `jobs.when_due` won't do here. It backs off while the clock is in doubt, so a period would close
// late once the clock came back.
fn watch_clock() {
  var warned_of: Period? = none
  loop {
    now = Clock.now()
    if database.state().calendar.count_due(now) == 1 { close_due() }

    doubted = database.state().calendar.doubted_through(now)
    if doubted != warned_of and doubted is some(through) { warn_of_doubt(now, through) }
    warned_of = doubted

    // A cutoff is on a whole second.
    if tasks.sleep(1s - 1ms * now.ms().floor_mod(1_000)) is not :woke { return }
  }
}

fn warn_of_doubt(now: Moment, through: Period) {
  logging.error("clock_in_doubt: the clock says {now}, so all periods through {through} are due")
  logging.error("clock_in_doubt: none will close by itself, and uploads get 503")
  logging.error("clock_in_doubt: if the clock or CUTOFF_HOURS is wrong, correct it")
  logging.error("clock_in_doubt: if not, have an operator POST /periods/close through {through}")
}

fn close_due() {
  database.change(rules.no_caller(), (state, tx) => {
    tx.allow_when_full()
    state.calendar.close_due(tx.now)
  })
}

// Call this before serving. An ordinary restart saves nothing, so it works on a full disk.
pub fn set_grace(given: Duration?) {
  if database.state().calendar.is_set_to(given) { return }
  database.change(rules.no_caller(), (state, tx) => state.calendar.set_grace(given, tx.now))

  // A change that shortens the grace time can't also close a period by it.
  close_due()
}

data PeriodView is Json {
  period: Period,
  is_closed: Bool,
  cutoff: Moment? = none,
  closed_at: Moment? = none,
}

data PeriodList is Json { periods: List<PeriodView>, clock_in_doubt: Bool }

fn PeriodList.of(calendar: Calendar, now: Moment) -> PeriodList {
  periods = calendar.periods.all().map(row => match row.value() {
    :open_until(cutoff) => PeriodView { period: row.key(), is_closed: false, cutoff }
    :closed_at(closed_at) => PeriodView { period: row.key(), is_closed: true, closed_at }
  })

  PeriodList { periods, clock_in_doubt: calendar.is_in_doubt(now) }
}

fn list(_: Reader, request: Request) -> PeriodList {
  now = Clock.now()
  database.read(request, state => PeriodList.of(state.calendar, now))
}

data Confirmation is Json { through: Period }

pub fn confirm(operator: Operator, request: Request, confirmation: Confirmation) -> Response {
  database.write(request, operator.caller, (state, tx) => {
    // `State.rules` goes by this role, and its proof can't see the handler's caller.
    if tx.role < access.operator_role { panic("the caller is an operator") }
    tx.allow_when_full()
    if not state.calendar.is_in_doubt(tx.now) {
      fail error.conflict("the clock isn't in doubt", code: "not_in_doubt")
    }

    if not state.calendar.confirm(confirmation.through, tx.now) {
      fail error.conflict(
        "that isn't the latest period whose cutoff has passed",
        code: "wrong_period",
      )
    }

    http.json_of(200, PeriodList.of(state.calendar, tx.now))
  })
}
