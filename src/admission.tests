import server/scenarios
import ./scenes { ClockState, with_server }

// The routes that take a meter's id, and refuse with 503, then 400, and then 404.
table Route   | good_body: Str {
  corrections | `{"reason":"spike","corrections":[{"record":"r1","number":1,"quantity":5}]}`
  customer    | `{"customer":"bob"}`
}

table Letter | in_path: Str {
  letter     | "m"
  digit      | "9"
  dash       | "-"
  dot        | "."
  equals     | "%3D"
  space      | "%20"
  accent     | "%C3%A9"
}

type Padding = Int where 1 <= it <= 70

test "an unknown meter is refused in the same order, whatever its id" (
  start: List<Letter>,
  padding: Padding,
) with scenarios {
  set_time_limit(5m)
  meter = start.map(it => it.in_path)[..].join("") + "x".repeat(padding)
  clock = each(ClockState.all)
  with_server(() => {
    olga = scenes.set_clock(clock)
    for route in Route.all {
      path = "/meters/{meter}/{route.name}"
      expect olga.post(path, `{}`).status() == if clock is :in_doubt { 503 } else { 400 }
      expect olga.post(path, route.good_body).status() == if clock is :right { 404 } else { 503 }
    }
  })
}

test "a clock in doubt and a failed disk don't change the 413 of an upload" with scenarios {
  with_server(() => {
    meter = scenes.install(scenes.operator(), "m1")
    olga = scenes.set_clock(:in_doubt)

    // Once a sync has failed, the store refuses changes without trying them.
    scenarios.set_disk_fault(:error)
    expect scenes.register(olga, "m2", "ann").status() == 503
    expect meter.post("/usage", "x".repeat(600_000)).status() == 413
  })
}
