// Staff accounts. Nobody can sign up: operators come from the server's settings, and they add the
// billing staff.
import error
import json { Json }
import server/account
import server/http { Anyone, Created, NoLimit, Reply, Request, Response, SignedIn }
import server/members
import server/verbs { Verbs }
import ./access { Operator }
import ./state { database }

pub fn add_routes(edit router: http.Router<Text>) {
  router.write("POST /logout", log_out)
  router.read("GET /staff", list)
  router.write("DELETE /staff/:id", remove)

  // These hash a password, so they get a longer time limit.
  router.with(members.slow, group => {
    group.write("POST /login", log_in)
    group.write("POST /password", change_password)
    group.write("POST /staff", add_billing_staff)
  })
}

// server/members limits guesses itself.
fn log_in(_: Anyone<NoLimit>, request: Request) -> Response {
  members.log_in_by_name(request, database)
}

fn log_out(caller: SignedIn<Text>, request: Request) -> Response {
  members.log_out(request, caller, database)
}

data PasswordChange is Json { password: account.Password, new_password: account.Password }

fn change_password(caller: SignedIn<Text>, request: Request, change: PasswordChange) -> Response {
  members.new_password(
    request,
    caller,
    change.password,
    change.new_password,
    database,
    (_, member) => { member.to_response() },
  )
}

data Person is Json { id: Text, name: Text, is_operator: Bool }
data People is Json { staff: List<Person> }

fn Person.of(member: members.Member) -> Person {
  Person { id: member.id, name: member.name, is_operator: member.role >= access.operator_role }
}

fn list(_: Operator) -> People {
  People { staff: database.members().list().items.map(member => Person.of(member)) }
}

data NewPerson is Json { name: Text, password: Text }

fn add_billing_staff(operator: Operator, request: Request, new: NewPerson) -> Response {
  hash = members.hash_password(new.password, database)
  database.write(request, operator.caller, (_, tx) => {
    member = members.add_account(edit tx, new.name, hash, database).to_member()
    members.set_role(edit tx, member.id, access.billing_role, members.allowed_by_app(), database)
    Created(Person.of(member)).respond()
  })
}

fn remove(operator: Operator, request: Request, id: Str) -> Response {
  database.write(request, operator.caller, (_, tx) => {
    // This way there's always an operator left.
    if id == tx.user_id {
      fail error.conflict("you can't remove yourself", code: "is_self")
    }

    members.remove_account(edit tx, id, members.allowed_by_app(), database)
    http.empty(204)
  })
}
