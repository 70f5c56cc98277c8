// The operator's routes for meters.
import error
import json { Json }
import server/http { Created, Reply, Request, Response }
import server/verbs { Verbs }
import ./access { Operator }
import ./meter { CustomerId, Meter, MeterId }
import ./state { database }

pub fn add_routes(edit router: http.Router<Text>) { router.write("POST /meters", register) }

data Registration is Json { id: MeterId, customer: CustomerId }

fn register(operator: Operator, request: Request, new: Registration) -> Response {
  database.write(request, operator.caller, (state, _) => {
    if state.meters.has(new.id) {
      fail error.conflict("that id is in use", code: "meter_exists")
    }

    state.meters.insert(new.id, Meter { customer: new.customer })
    Created(new).respond()
  })
}
