// Lets an operator move a meter to another customer, who gets all that's still to be billed.
import json { Json }
import server/http { Request, Response }
import server/verbs { Verbs }
import ./access { Operator }
import ./admission
import ./calendar { Period }
import ./names { CustomerId, MeterId }
import ./state { State, database }

pub fn add_routes(edit router: http.Router<Text>) {
  router.write("POST /meters/:meter/customer", change)
}

data Change is Json { customer: CustomerId }
data Changed is Json { id: MeterId, customer: CustomerId }

fn change(operator: Operator, request: Request, meter: Str, body: http.Later<Change>) -> Response {
  Change { customer } = admission.read_body(body)
  database.write(request, operator.caller, (state, tx) => {
    // `State.rules` goes by this role, and its proof can't see the handler's caller.
    if tx.role < access.operator_role { panic("the caller is an operator") }

    id = move_meter(edit state, meter, customer, tx.now)
    http.json_of(200, Changed { id, customer })
  })
}

// Returns the meter's id.
fn move_meter(edit state: State, meter: Str, customer: CustomerId, now: Moment) -> MeterId {
  claim succeeds
    == (not (old state).calendar.is_in_doubt(now) and admission.is_known(old state, meter))
  claim if fails { identical(state, old state) }
  claim if succeeds {
    result == meter and state.meters.row(result)?.customer == customer
  }

  // No quantity changes, nor any record by which a resend is known, nor any other meter.
  claim identical(state, State { ..old state, calendar: state.calendar, meters: state.meters })
  claim if succeeds { state.meters.differs_only_at((old state).meters, result) }
  claim if succeeds {
    identical(state.meters.row(result)?.totals, (old state).meters.row(result)?.totals)
  }

  // A period whose cutoff has passed keeps its customer, whether or not it had been closed.
  spec first_open = max((old state).calendar.first_open, (old state).calendar.open_by_clock(now))
  claim if succeeds {
    every period: Period {
      if period < first_open {
        state.customer_in(result, period) == (old state).customer_in(result, period)
      }
    }
  }

  claim if succeeds and (old state).bills_current_customers() {
    every period: Period {
      if period >= first_open { state.customer_in(result, period) == customer }
    }
  }

  // A retry changes nothing.
  claim if succeeds and (old state).meters.row(result)?.customer == customer {
    identical(state.meters.row(result), (old state).meters.row(result))
  }

  id = admission.find_meter(state, meter, now)
  var moved = state.meters.get(id) else panic("the meter has just been found")

  // The job that closes periods can run late, and a change mustn't slip in ahead of it.
  state.calendar.close_due(now)
  moved.move_to(customer, state.calendar.first_open)
  state.meters.put(id, moved)
  id
}
