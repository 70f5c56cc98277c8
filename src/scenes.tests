// Helpers for tests that run the real server on a simulated network, disk and clock. Each scene
// begins with new data, at midnight UTC on 2027-03-01.
import json { Json }
import server/scenarios {
  Reply, TestClient, anonymous, as_user, checkpoint, kill, move_clock, start, wait,
}
import ./main
import ./samples

const settings: [Str] = ["OPERATOR_NAME=olga", "OPERATOR_PASSWORD=olga password", "PORT=8090"]

pub fn with_server(scene: fn()) {
  before_first_start(() => {
    start([])
    scene()
  })
}

// `start` can return while the server is still checking a large store.
pub fn start_again() {
  start([])
  expect scenarios.becomes_true(10s, () => anonymous().get("/healthz").end is :status(200))
}

// This is for a scene that chooses each start's setting, and makes every start by `start_with`.
pub fn before_first_start(scene: fn()) {
  scenarios.run(main.main, autostart: false, settings: settings, () => {
    move_clock_to("2027-03-01T00:00:00Z")
    scene()
  })
}

// Starts the server with a setting such as "CUTOFF_HOURS=12", or with "" for none. Unlike one
// that's given to `start`, it's forgotten at the next start.
pub fn start_with(setting: Str) {
  server = scenarios.start_command(setting)
  expect scenarios.becomes_true(10s, () => server.stdout().contains("ready"))
}

pub fn try_login(name: Str, password: Str) -> Reply {
  anonymous().post("/login", json.object().put("name", name).put("password", password).finish())
}

pub fn log_in(name: Str) -> TestClient {
  as_user(name).with_login(try_login(name, "{name} password"))
}

pub fn operator() -> TestClient { log_in("olga") }

pub fn register(by: TestClient, meter: Str, customer: Str) -> Reply {
  by.post("/meters", json.object().put("id", meter).put("customer", customer).finish())
}

// Adds a member of the billing staff, and returns their id.
pub fn hire(by: TestClient, name: Str) -> Text {
  person = json.object().put("name", name).put("password", "{name} password").finish()
  by.post("/staff", person).text_at("id")
}

pub fn move_clock_to(when: Str) {
  move_clock(samples.at(when) - Moment.from_ms(checkpoint().at))
}

// A meter that uses the key in this reply.
pub fn with_key(name: Str, issued: Reply) -> TestClient {
  as_user(name).with_header("authorization", "Bearer {issued.text_at("key")}")
}

// Registers a meter, and issues its key.
pub fn install(by: TestClient, meter: Str, customer: Str = "ann") -> TestClient {
  expect register(by, meter, customer).status() == 201
  with_key(meter, by.post("/meters/{meter}/key", ""))
}

// Gives the scene ann's meter m1, and bea of the billing staff.
pub fn with_m1_and_bea(scene: fn(TestClient, TestClient)) {
  with_server(() => {
    olga = operator()
    _ = hire(olga, "bea")
    scene(install(olga, "m1"), log_in("bea"))
  })
}

pub fn change_customer(by: TestClient, meter: Str, customer: Str) -> Reply {
  by.post("/meters/{meter}/customer", json.object().put("customer", customer).finish())
}

pub fn rotate(by: TestClient, meter: Str) -> TestClient {
  with_key(meter, by.post("/meters/{meter}/key/rotate", `{"password":"olga password"}`))
}

pub data Usage is Json { id: Text, at: Text, quantity: Int }

// February is open until 2027-03-03, and January has closed.
pub fn february(id: Str, quantity: Int = 5) -> Usage {
  Usage { id, at: "2027-02-20T00:00:00Z", quantity }
}

pub fn january(id: Str, quantity: Int = 5) -> Usage {
  Usage { id, at: "2027-01-20T00:00:00Z", quantity }
}

pub fn march(id: Str, quantity: Int = 5) -> Usage {
  Usage { id, at: "2027-03-01T00:00:00Z", quantity }
}

// This is too early in any scene whose clock is right.
pub fn future(id: Str) -> Usage { Usage { id, at: "2031-01-01T00:00:00Z", quantity: 1 } }

pub fn r1(quantity: Int) -> Usage { Usage { id: "r1", at: "2027-02-27T08:00:00Z", quantity } }

pub fn batch(records: [Usage]) -> Text { "\{\"records\":{json.encode(records)}}" }

pub fn upload(meter: TestClient, records: [Usage]) -> Reply { meter.post("/usage", batch(records)) }

pub fn outcomes(reply: Reply) -> List<Text> {
  List.filled_by(reply.int_at("results.size"), i => reply.text_at("results.{i}.outcome"))
}

pub data Settled is Json { at: Text, quantity: Int }
pub data Fix is Json { record: Text, number: Int, quantity: Int, settles: Settled? = none }

pub fn fix(record: Str, number: Int, quantity: Int) -> Fix { Fix { record, number, quantity } }

pub fn settling(conflict: Usage, number: Int, quantity: Int) -> Fix {
  settles = Settled { at: conflict.at, quantity: conflict.quantity }
  Fix { record: conflict.id, number, quantity, settles }
}

pub fn correct(by: TestClient, meter: Str, fixes: [Fix], reason: Str = "spike") -> Reply {
  body = json.object().put("reason", reason).put("corrections", fixes).finish()
  by.post("/meters/{meter}/corrections", body)
}

// The job that closes periods notices a moved clock within 2 s.
pub fn pass_cutoff(cutoff: Str) {
  move_clock_to(cutoff)
  wait(3s)
}

// The server comes back with February, March and April all due, so the clock is in doubt.
pub fn go_down_until_may_10() {
  kill()
  move_clock_to("2027-05-10T00:00:00Z")
  start_again()
}

// With `just_jumped`, a route's first look at the clock finds no doubt, and its change then does.
pub type ClockState = right | in_doubt | just_jumped

// Returns the operator, who has logged in since.
pub fn set_clock(state: ClockState) -> TestClient {
  if state is not :right { move_clock_to("2027-04-03T00:00:10Z") }
  olga = operator()

  // A change's time stands still through a short step back from the login's.
  if state is :just_jumped { move_clock(-30s) }
  olga
}

pub fn close_through(by: TestClient, period: Str) -> Reply {
  by.post("/periods/close", json.object().put("through", period).finish())
}

// Returns an invoice's lines.
pub fn invoice(by: TestClient, period: Str) -> List<Text> {
  reply = by.get("/periods/{period}/invoice.csv")
  expect reply.status() == 200
  reply.body.lines().map(line => copy line)
}

// A line for each entry in a page of refusals, with its meter, its customer and its two counts.
pub fn refusal_lines(page: Reply) -> List<Text> {
  field_lines(page, "refusals", ["meter", "customer", "too_early_records", "malformed_batches"])
}

// A line for each item in one of a reply's lists, with these fields.
pub fn field_lines(reply: Reply, list: Str, fields: [Str]) -> List<Text> {
  List.filled_by(reply.int_at("{list}.size"), i => {
    fields.map(name => reply.json_at("{list}.{i}.{name}").replace(`"`, ""))[..].join(" ")
  })
}

// Reads one field of every item in a list, by pages of two.
pub fn each_in_pages(by: TestClient, path: Str, list: Str, field: Str) -> List<Text> {
  var found = List<Text>(), from = ""
  loop {
    page = by.get("{path}?limit=2&from={from}")
    for i in 0..page.int_at("{list}.size") { found.push(page.text_at("{list}.{i}.{field}")) }
    if page.json_at("next") == "null" { return found }
    from = page.text_at("next")
  }
}
