// The operator's routes for meters and their keys. A key belongs to the meter's id, as a "team" of
// server/api_keys, so a meter is the same meter whichever key it uses.
import error
import json { Json }
import server/account
import server/api_keys
import server/http { Created, Reply, Request, Response }
import server/members
import server/verbs { Verbs }
import ./access { Operator, Reader }
import ./meter { Meter }
import ./names { CustomerId, MeterId }
import ./paging { Paging }
import ./state { database }

pub fn add_routes(edit router: http.Router<Text>) {
  router.write("POST /meters", register)
  router.read("GET /meters", list)
  router.write("DELETE /meters/:meter/key", withdraw_key)

  // These may hash a password, so they get a longer time limit.
  router.with(members.slow, group => {
    group.write("POST /meters/:meter/key", issue_key)
    group.write("POST /meters/:meter/key/rotate", rotate_key)
  })
}

data Registration is Json { id: MeterId, customer: CustomerId }

fn register(operator: Operator, request: Request, new: Registration) -> Response {
  database.write(request, operator.caller, (state, _) => {
    if state.meters.has(new.id) {
      fail error.conflict("that id is in use", code: "meter_exists")
    }

    state.meters.insert(new.id, Meter { customer: new.customer })
    Created(new).respond()
  })
}

data KeyView { id: Text, issued_at: Moment, last_used_at: Moment? }
KeyView is Json { writes_null = true }

data MeterView { id: Text, customer: Text, key: KeyView? }
MeterView is Json { writes_null = true }

data MeterPage { meters: List<MeterView>, next: Text? }
MeterPage is Json { writes_null = true }

fn list(_: Reader, request: Request, paging: Paging) -> MeterPage {
  all_members = database.members()
  database.read(request, state => {
    page = state.meters.all().page(paging.from, paging.limit, (id, meter) => {
      keys = api_keys.list(all_members, :team(id))
      key = keys.last().map(last => KeyView {
        id: last.id,
        issued_at: last.created_at,
        last_used_at: last.last_used_at,
      })

      MeterView { id, customer: meter.customer, key }
    })

    MeterPage { meters: page.items, next: page.next }
  })
}

// Issuing and rotating are kept apart so that a slip in issuing can't cut off a working meter.
type KeyChange = issue | rotate

fn issue_key(operator: Operator, request: Request, meter: MeterId) -> Response {
  create_key(operator, request, meter, :issue)
}

fn rotate_key(operator: Operator, request: Request, meter: MeterId) -> Response {
  create_key(operator, request, meter, :rotate)
}

// A key outlasts a session, so an operator who logged in longer ago than this sends their password.
const password_grace = 10m

fn no_key() -> error.Error { error.conflict("the meter has no key", code: "no_key") }

data NewKey is Json { id: Text, issued_at: Moment }

// Makes the meter's only key. server/api_keys adds its text to the response, and stores only a
// hash.
fn create_key(operator: Operator, request: Request, meter: MeterId, change: KeyChange) -> Response {
  api_keys.create(
    request,
    operator.caller,
    account.password_if_sent(request),
    meter,
    database,
    password_grace,
    rights: :team(meter),
    prefix: "meter_",
    (state, tx, key) => {
      _ = error.found(state.meters.get(meter))
      older = api_keys.list(tx.members, :team(meter)).filter(other => other.id != key.id)
      match change {
        :issue => if not older.is_empty() {
          fail error.conflict("the meter already has a key", code: "has_key")
        }
        :rotate => if older.is_empty() { fail no_key() }
      }

      for other in older { api_keys.revoke(edit tx, :team(meter), other.id) }
      Created(NewKey { id: key.id, issued_at: key.created_at }).respond()
    },
  )
}

fn withdraw_key(operator: Operator, request: Request, meter: MeterId) -> Response {
  database.write(request, operator.caller, (state, tx) => {
    tx.allow_when_full()
    _ = error.found(state.meters.get(meter))
    api_keys.revoke_team_keys(edit tx, meter)
    http.empty(204)
  })
}
