// Helpers for tests that run the real server on a simulated network, disk and clock. Each scene
// starts just after 09:00 UTC on 2027-03-01.
import json
import server/scenarios { Reply, TestClient, anonymous, as_user, checkpoint, move_clock }
import ./main
import ./samples

pub fn with_server(scene: fn()) {
  scenarios.run(
    main.main,
    settings: ["OPERATOR_NAME=olga", "OPERATOR_PASSWORD=olga password"],
    scene,
  )
}

pub fn try_login(name: Str, password: Str) -> Reply {
  anonymous().post("/login", json.object().put("name", name).put("password", password).finish())
}

pub fn log_in(name: Str) -> TestClient {
  as_user(name).with_login(try_login(name, "{name} password"))
}

pub fn operator() -> TestClient { log_in("olga") }

pub fn register(by: TestClient, meter: Str, customer: Str) -> Reply {
  by.post("/meters", json.object().put("id", meter).put("customer", customer).finish())
}

// Adds a member of the billing staff, and returns their id.
pub fn hire(by: TestClient, name: Str) -> Text {
  person = json.object().put("name", name).put("password", "{name} password").finish()
  by.post("/staff", person).text_at("id")
}

pub fn move_clock_to(when: Str) {
  move_clock(samples.at(when) - Moment.from_ms(checkpoint().at))
}
