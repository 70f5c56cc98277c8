// Closes each period at its cutoff, and lists the periods for staff.
import json { Json }
import server/http { Request }
import server/jobs
import server/rules
import server/verbs { Verbs }
import ./access { Reader }
import ./calendar { Period }
import ./state { database }

pub fn add_routes(edit router: http.Router<Text>) {
  router.read("GET /periods", list)
  router.background(
    () => jobs.when_due(
      database,
      state => state.calendar.periods.times(it => it.cutoff),
      (state, tx, _) => {
        tx.allow_when_full()
        state.calendar.close_due(tx.now)
      },
    )
  )
}

// Call this before serving. An ordinary restart saves nothing, so it works on a full disk.
pub fn set_grace(given: Duration?) {
  if database.state().calendar.is_set_to(given) { return }
  database.change(rules.no_caller(), (state, tx) => state.calendar.set_grace(given, tx.now))

  // A change that shortens the grace time can't also close a period by it.
  database.change(rules.no_caller(), (state, tx) => state.calendar.close_due(tx.now))
}

data PeriodView is Json {
  period: Period,
  is_closed: Bool,
  cutoff: Moment? = none,
  closed_at: Moment? = none,
}

data PeriodList is Json { periods: List<PeriodView> }

fn list(_: Reader, request: Request) -> PeriodList {
  database.read(request, state => {
    periods = state.calendar.periods.all().map(row => match row.value() {
      :open_until(cutoff) => PeriodView { period: row.key(), is_closed: false, cutoff }
      :closed_at(closed_at) => PeriodView { period: row.key(), is_closed: true, closed_at }
    })

    PeriodList { periods }
  })
}
