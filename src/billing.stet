// A meter's statement: its total in each period, and its lifetime billed usage.
import error
import json { Json }
import server/http { Request }
import server/verbs { Verbs }
import ./access { Reader }
import ./calendar { Period }
import ./meter { Balance }
import ./names { MeterId }
import ./state { database }

pub fn add_routes(edit router: http.Router<Text>) { router.read("GET /meters/:meter", statement) }

data PeriodTotal is Json { period: Period, is_closed: Bool, usage: Int, adjustments: Int }
data Statement is Json { id: Text, customer: Text, balance: Balance, periods: List<PeriodTotal> }

fn statement(_: Reader, request: Request, meter: MeterId) -> Statement {
  database.read(request, state => {
    found = error.found(state.meters.get(meter))
    periods = found.totals.map((period, total) => PeriodTotal {
      period,
      is_closed: state.calendar.is_closed(period),
      usage: total.usage,
      adjustments: total.adjustments,
    })

    Statement {
      id: meter,
      customer: found.customer,
      balance: error.found(state.balance(meter)),
      periods: periods.sorted_by(total => total.period),
    }
  })
}
