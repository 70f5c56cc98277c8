import tasks
import server/scenarios {
  TestClient, anonymous, checkpoint, count_writes_containing, kill, move_clock, start, wait,
}
import ./scenes { move_clock_to, operator, r1, upload, with_m1_and_bea, with_server }

with scenarios

test "a meter is registered once, and outlasts a crash" {
  with_server(() => {
    olga = operator()
    expect scenes.register(olga, "m1", "ann").status() == 201

    kill()
    start([])
    expect scenes.register(olga, "m1", "bo").status() == 409
  })
}

test "registering takes an operator and good names" {
  with_server(() => {
    expect scenes.register(anonymous(), "m1", "ann").status() == 401
    expect scenes.register(operator(), "m/1", "ann").status() == 400
    expect scenes.register(operator(), "m1", "").status() == 400
  })
}

fn key_in_list(by: TestClient) -> Text { by.get("/meters").json_at("meters.0.key") }

test "a key is issued, rotated, withdrawn and issued again" {
  with_server(() => {
    olga = operator()
    expect olga.post("/meters/m1/key", "").status() == 404
    _ = scenes.register(olga, "m1", "ann")
    expect olga.post("/meters/m1/key/rotate", "").status() == 409
    expect key_in_list(olga) == "null"

    first = olga.post("/meters/m1/key", "")
    expect first.status() == 201 and first.text_at("key").starts_with("meter_")
    expect olga.post("/meters/m1/key", "").status() == 409
    expect key_in_list(olga).contains(first.text_at("id"))

    second = olga.post("/meters/m1/key/rotate", "")
    expect second.status() == 201 and second.text_at("key") != first.text_at("key")
    expect key_in_list(olga).contains(second.text_at("id"))

    expect olga.delete("/meters/m1/key").status() == 204
    expect key_in_list(olga) == "null"
    expect olga.post("/meters/m1/key", "").status() == 201
  })
}

fn last_use(by: TestClient) -> Text { by.get("/meters").json_at("meters.0.key.last_used_at") }

fn was_last_used_in(by: TestClient, minute: Str) -> Bool { last_use(by).contains("{minute}:") }

test "a key's last use outlasts a crash, and shows a meter that missed a rotation" {
  with_m1_and_bea((m1, bea) => {
    expect last_use(bea) == "null"
    move_clock_to("2027-03-01T01:00:00Z")
    expect upload(m1, [r1(100)]).status() == 200
    wait(10m)
    expect was_last_used_in(bea, "2027-03-01T01:00")

    before = last_use(bea)
    kill()
    scenes.start_again()
    expect last_use(bea) == before

    _ = scenes.rotate(operator(), "m1")
    expect upload(m1, [r1(100)]).status() == 401
    wait(10m)
    expect last_use(bea) == "null" and bea.get("/refusals").int_at("refusals.size") == 0
  })
}

test "a use while the clock was ahead hides later ones, until the key is rotated" {
  with_m1_and_bea((m1, _) => {
    move_clock_to("2037-03-10T00:00:00Z")
    expect upload(m1, [r1(100)]).status() == 503
    wait(10m)
    move_clock_to("2027-03-02T00:00:00Z")
    expect scenes.outcomes(upload(m1, [r1(100)])) == ["counted"]
    wait(10m)
    olga = operator()
    expect was_last_used_in(olga, "2037-03-10T00:00")

    rotated = scenes.rotate(olga, "m1")
    expect last_use(olga) == "null"
    move_clock_to("2027-03-02T01:00:00Z")
    expect scenes.outcomes(upload(rotated, [r1(100)])) == ["merged"]
    wait(10m)
    expect was_last_used_in(olga, "2027-03-02T01:00")
  })
}

type Attempt = saved | malformed | too_large_to_count | on_full_disk | in_doubt

test "an upload is a use of its key whatever the reply, and is safe after five minutes" {
  attempt = each(Attempt.all)
  with_m1_and_bea((m1, _) => {
    _ = upload(m1, [r1(100)])
    minute = if attempt is :in_doubt { "2027-05-10T00:00" } else { "2027-03-01T01:00" }
    move_clock_to("{minute}:00Z")
    if attempt is :on_full_disk { scenarios.set_disk_fault(:full) }
    (body, status) = match attempt {
      :saved => (scenes.batch([r1(100)]), 200)
      :malformed => (scenes.batch([r1(-1)]), 400)
      :too_large_to_count => ("x".repeat(5_000_000), 413)
      :on_full_disk => (scenes.batch([r1(100)]), 507)
      :in_doubt => (scenes.batch([r1(100)]), 503)
    }

    expect m1.post("/usage", body).status() == status
    if attempt is :on_full_disk {
      wait(10m)
      scenarios.set_disk_fault(:ok)
    }

    wait(5m)
    scenarios.power_loss()
    scenes.start_again()
    expect was_last_used_in(operator(), minute)
  })
}

test "a key's text is never saved or logged" {
  with_server(() => {
    (olga, since) = (operator(), checkpoint())
    _ = scenes.register(olga, "m1", "ann")
    issued = olga.with_header("idempotency-key", "k").post("/meters/m1/key", "")
    expect count_writes_containing(issued.text_at("id")) > 0
    expect count_writes_containing(issued.text_at("key")) == 0
    expect not since.was_logged(issued.text_at("key"))
  })
}

test "an old session needs the password to make a key" {
  with_server(() => {
    olga = operator()
    _ = scenes.register(olga, "m1", "ann")
    _ = scenes.register(olga, "m2", "ann")
    move_clock(9m)
    expect olga.post("/meters/m2/key", "").status() == 201

    move_clock(2m)
    expect olga.post("/meters/m2/key/rotate", "").status() == 403
    expect olga.post("/meters/m1/key", "").status() == 403
    expect olga.post("/meters/m1/key", `{"password":"olga password"}`).status() == 201
  })
}

test "when two requests issue a meter's key, only one succeeds" {
  with_server(() => {
    olga = operator()
    _ = scenes.register(olga, "m1", "ann")
    statuses =
      simulate(only: [], () => tasks.map_index(2, _ => olga.post("/meters/m1/key", "").status()))
    expect statuses.sorted() == [201, 409]
  })
}

test "meters are listed in pages" {
  with_server(() => {
    olga = operator()
    for id in ["m2", "m1"] { _ = scenes.register(olga, id, "ann") }
    first = olga.get("/meters?limit=1")
    second = olga.get("/meters?limit=1&from={first.text_at("next")}")
    expect first.text_at("meters.0.id") == "m1" and second.text_at("meters.0.id") == "m2"
    expect second.json_at("next") == "null"
  })
}

fn is_conflict(reply: scenarios.Reply, code: Str) -> Bool {
  reply.status() == 409 and reply.text_at("error") == code
}

test "each request that an operator makes at the wrong time has its own code" {
  with_m1_and_bea((_, _) => {
    olga = operator()
    expect is_conflict(scenes.register(olga, "m1", "ann"), "meter_exists")
    expect is_conflict(olga.post("/meters/m1/key", ""), "has_key")
    for _ in 0..2 { expect olga.delete("/meters/m1/key").status() == 204 }
    expect is_conflict(olga.post("/meters/m1/key/rotate", ""), "no_key")
    expect olga.delete("/meters/m9/key").status() == 404

    own_id = olga.get("/staff").text_at("staff.0.id")
    expect is_conflict(olga.delete("/staff/{own_id}"), "is_self")
    expect is_conflict(olga.get("/periods/2027-02/invoice.csv"), "period_open")
    expect is_conflict(scenes.close_through(olga, "2027-02"), "not_in_doubt")

    scenes.go_down_until_may_10()
    expect is_conflict(scenes.close_through(operator(), "2027-03"), "wrong_period")
  })
}
