import server/access_test { Customer }
import server/request_search
import server/scenarios { anonymous }
import ./scenes { february, install, january, operator, upload, with_server }

with scenarios

// A customer is a meter, which has sent a record of each kind. It has no leavers, because they're
// tried on reads and a meter can read nothing. uploads.tests has the keys that have ended.
fn set_up_customer(name: Str) -> Customer {
  olga = operator()
  _ = scenes.hire(olga, "{name}-clerk")
  clerk = scenes.log_in("{name}-clerk")
  meter = install(olga, "{name}-meter", name)
  future = scenes.future("{name}-c")
  _ = upload(meter, [february("{name}-a"), february("{name}-a", 6), january("{name}-b"), future])
  _ = upload(meter, [february("{name}-a", 7)])
  fixes = [scenes.fix("{name}-b", 1, 2), scenes.settling(february("{name}-a", 7), 1, 7)]
  expect scenes.correct(clerk, "{name}-meter", fixes).status() == 200
  Customer {
    people: [meter],
    staff: [olga, clerk],
    staff_only: [
      "/meters/*", "/periods/*", "/conflicts", "/corrections", "/refusals", "/staff/*", "/logout",
      "/password",
    ],
    refused: [
      (clerk, "POST DELETE /meters/* except /meters/:meter/corrections"),
      (clerk, "/staff/*"),
      (clerk, "POST /periods/close"),
    ],
  }
}

test "each route keeps meters apart, and away from what's for staff" {
  set_time_limit(5m)
  access_test.run(with_server, set_up_customer)
}

test "no sequence of requests breaks a rule" (seed: request_search.Seed) {
  set_time_limit(5m)
  request_search.run(with_server, seed, name => {
    customer = set_up_customer(name)
    Customer { people: customer.staff + customer.people }
  })
}

test "a stranger is refused by every route but login and health" {
  with_server(() => {
    for (method, pattern) in scenarios.served_routes() {
      if pattern == "/login" or pattern == "/healthz" { continue }
      path = pattern.replace(":meter", "m1").replace(":id", "a").replace(":period", "2027-02")
      expect anonymous().call(method, path, "").status() == 401
    }
  })
}
