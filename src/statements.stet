// A meter's statement: its total in each period, and its lifetime billed usage.
import error
import json { Json }
import server/http { Request }
import server/verbs { Verbs }
import ./access { Reader }
import ./calendar { Period }
import ./meter { Balance }
import ./names { MeterId }
import ./state { State, database }

pub fn add_routes(edit router: http.Router<Text>) { router.read("GET /meters/:meter", statement) }

data PeriodTotal is Json { period: Period, is_closed: Bool, usage: Int, adjustments: Int }
data Statement is Json { id: Text, customer: Text, balance: Balance, periods: List<PeriodTotal> }

fn statement(_: Reader, request: Request, meter: MeterId) -> Statement {
  database.read(request, state => {
    found = error.found(state.meters.get(meter))
    periods = found.totals.map((period, total) => PeriodTotal {
      period,
      is_closed: state.calendar.is_closed(period),
      usage: total.usage,
      adjustments: total.adjustments,
    })

    Statement {
      id: meter,
      customer: found.customer,
      balance: error.found(balance_of(state, meter)),
      periods: periods.sorted_by(total => total.period),
    }
  })
}

fn balance_of(state: State, id: MeterId) -> Balance? {
  // A meter is billed for all that it used in closed periods, once, however late it said so and
  // however often that was corrected.
  claim if state.adds_up() and result is some(balance) {
    balance.lifetime_billed == state.used_before(id, state.calendar.first_open)
  }

  claim (result is none) == (state.meters.row(id) is none)

  (try state.meters.get(id)).balance(state.calendar.first_open)
}
