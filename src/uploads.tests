import tasks
import server/scenarios { anonymous, move_clock, wait }
import ./scenes {
  Usage, february, future, install, january, operator, outcomes, rotate, with_server,
}

with scenarios

test "each record in a batch gets its own outcome" {
  with_server(() => {
    records = [february("a"), january("b"), february("a"), february("a", 6), future("c")]
    expect scenes.upload(install(operator(), "m1"), records).json_at("results")
      == "["
        + [
          `{"id":"a","outcome":"counted","billed_in":"2027-02"}`,
          `{"id":"b","outcome":"deferred","billed_in":"2027-02"}`,
          `{"id":"a","outcome":"merged"}`,
          `{"id":"a","outcome":"conflict"}`,
          `{"id":"c","outcome":"too_early"}`,
        ].join(",")
        + "]"
  })
}

test "a resend under a new key is merged, and the old key is refused" {
  with_server(() => {
    olga = operator()
    first = install(olga, "m1")
    expect outcomes(scenes.upload(first, [february("a")])) == ["counted"]

    second = rotate(olga, "m1")
    expect scenes.upload(first, [february("b")]).status() == 401
    expect outcomes(scenes.upload(second, [february("a"), february("b")])) == ["merged", "counted"]

    _ = olga.delete("/meters/m1/key")
    expect scenes.upload(second, [february("c")]).status() == 401
    third = scenes.with_key("m1", olga.post("/meters/m1/key", ""))
    for _ in 0..20 {
      move_clock(24h * 20)
      wait(3s)
    }

    expect outcomes(scenes.upload(third, [february("a"), february("c")])) == ["merged", "deferred"]
  })
}

test "a key stands for its own meter, and not one whose id is like it" {
  with_server(() => {
    olga = operator()
    ids = ["m1", "M1", "m10", "m1.", "m1:0", "key:m1"]
    meters = ids.map(id => install(olga, id))
    for i, meter in meters {
      expect outcomes(scenes.upload(meter, [february("a", i + 1)])) == ["counted"]
    }

    for i, id in ids {
      expect olga.get("/meters/{id}").int_at("balance.unbilled") == i + 1
    }

    _ = olga.delete("/meters/m1/key")
    for i, meter in meters {
      expect scenes.upload(meter, [february("b")]).status() == if i == 0 { 401 } else { 200 }
    }
  })
}

test "a time with microseconds is the same time when it's resent after a restart" {
  with_server(() => {
    meter = install(operator(), "m1")
    record = Usage { id: "a", at: "2027-02-20T00:00:00.123456Z", quantity: 1 }
    expect outcomes(scenes.upload(meter, [record])) == ["counted"]
    scenarios.kill()
    scenarios.start([])
    expect outcomes(scenes.upload(meter, [record])) == ["merged"]
  })
}

test "only a meter can upload, and that's all that it can do" {
  with_server(() => {
    olga = operator()
    meter = install(olga, "m1")
    expect scenes.upload(anonymous(), [february("a")]).status() == 401
    expect scenes.upload(olga, [february("a")]).status() == 401
    expect meter.post("/meters/m1/key/rotate", "").status() == 401
    expect meter.get("/meters").status() == 401
  })
}

test "an upload that's still arriving when its key is withdrawn saves nothing" {
  with_server(() => {
    olga = operator()
    meter = install(olga, "m1")
    tasks.all(
      () => {
        expect scenes.upload(meter.with_slow_body(10s), [february("a")]).status() == 401
      },
      () => {
        wait(5s)
        expect olga.delete("/meters/m1/key").status() == 204
      },
    )
    renewed = scenes.with_key("m1", olga.post("/meters/m1/key", ""))
    expect outcomes(scenes.upload(renewed, [february("a")])) == ["counted"]
  })
}

test "a batch with a malformed record is refused whole" {
  with_server(() => {
    meter = install(operator(), "m1")
    undated = Usage { id: "b", at: "2027-02-30T00:00:00Z", quantity: 1 }
    for bad in [february("b", -1), february("b", 1_000_000_001), february("=b"), undated] {
      expect scenes.upload(meter, [february("a"), bad]).status() == 400
    }

    expect scenes.upload(meter, List.filled(1_001, february("a"))).status() == 400
    expect outcomes(scenes.upload(meter, [february("a")])) == ["counted"]
  })
}

test "a time outside the years 0 to 9999 in UTC is malformed, however it's written" {
  with_server(() => {
    meter = install(operator(), "m1")
    expect outcomes(scenes.upload(meter, [february("a")])) == ["counted"]
    outside = [
      "0000-01-01T00:00:00+01:00",
      "-000001-12-31T23:59:59.999999Z",
      "-002027-02-20T00:00:00Z",
      "9999-12-31T23:59:59-05:00",
      "+010000-01-01T00:00:00Z",
    ]

    // A new id would go on an invoice, and a used one among the conflicts.
    for at in outside {
      for id in ["new", "a"] {
        expect scenes.upload(meter, [Usage { id, at, quantity: 1 }]).status() == 400
      }
    }

    first = Usage { id: "b", at: "0000-01-01T00:00:00Z", quantity: 1 }
    last = Usage { id: "c", at: "9999-12-31T23:59:59.999999Z", quantity: 1 }
    expect outcomes(scenes.upload(meter, [first, last])) == ["deferred", "too_early"]
  })
}

test "when copies of a record arrive together, one is counted" {
  with_server(() => {
    meter = install(operator(), "m1")
    seen = simulate(
      only: [],
      () => tasks.map_index(3, _ => outcomes(scenes.upload(meter, [february("a")]))[0]),
    )
    expect seen.sorted() == ["counted", "merged", "merged"]
  })
}
