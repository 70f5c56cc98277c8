// Lets an operator move a meter to another customer, who gets all that's still to be billed.
import error
import json { Json }
import server/http { Request, Response }
import server/verbs { Verbs }
import ./access { Operator }
import ./calendar { Period }
import ./names { CustomerId, MeterId }
import ./periods { refuse_in_doubt }
import ./state { State, database }

pub fn add_routes(edit router: http.Router<Text>) {
  router.write("POST /meters/:meter/customer", change)
}

data Change is Json { customer: CustomerId }
data Changed is Json { id: MeterId, customer: CustomerId }

// `meter` isn't a MeterId, since an impossible one would then get its 404 ahead of a 503 or a 400.
fn change(operator: Operator, request: Request, meter: Str, body: http.Later<Change>) -> Response {
  refuse_in_doubt(database.state().calendar, Clock.now())
  Change { customer } = body.read()
  database.write(request, operator.caller, (state, tx) => {
    // `State.rules` goes by this role, and its proof can't see the handler's caller.
    if tx.role < access.operator_role { panic("the caller is an operator") }

    // Doubt about the change's own time also comes ahead of an impossible meter.
    refuse_in_doubt(state.calendar, tx.now)
    id = error.found(MeterId.of(meter))
    move_meter(edit state, id, customer, tx.now)
    http.json_of(200, Changed { id, customer })
  })
}

fn move_meter(edit state: State, id: MeterId, customer: CustomerId, now: Moment) {
  claim succeeds
    == (not (old state).calendar.is_in_doubt(now) and (old state).meters.row(id) is not none)
  claim if fails { identical(state, old state) }
  claim if succeeds { state.meters.row(id)?.customer == customer }

  // No quantity changes, nor any record by which a resend is known, nor any other meter.
  claim identical(state, State { ..old state, calendar: state.calendar, meters: state.meters })
  claim state.meters.differs_only_at((old state).meters, id)
  claim identical(state.meters.row(id)?.totals, (old state).meters.row(id)?.totals)

  // A period whose cutoff has passed keeps its customer, whether or not it had been closed.
  claim every period: Period {
    if period < max((old state).calendar.first_open, (old state).calendar.open_by_clock(now)) {
      state.customer_in(id, period) == (old state).customer_in(id, period)
    }
  }

  claim if succeeds and (old state).has_no_former_in_open() {
    every period: Period {
      if period >= max((old state).calendar.first_open, (old state).calendar.open_by_clock(now)) {
        state.customer_in(id, period) == customer
      }
    }
  }

  // A retry changes nothing.
  claim if (old state).meters.row(id)?.customer == customer {
    identical(state.meters.row(id), (old state).meters.row(id))
  }

  // The clock may have jumped while the change waited for its turn.
  refuse_in_doubt(state.calendar, now)
  var meter = error.found(state.meters.get(id))

  // The job that closes periods can run late, and a change mustn't slip in ahead of it.
  state.calendar.close_due(now)
  meter.move_to(customer, state.calendar.first_open)
  state.meters.put(id, meter)
}
