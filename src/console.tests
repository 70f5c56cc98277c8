import tasks
import server/scenarios {
  TestClient, anonymous, checkpoint, count_writes_containing, kill, move_clock, start,
}
import ./scenes { operator, with_server }

with scenarios

test "a meter is registered once, and outlasts a crash" {
  with_server(() => {
    olga = operator()
    expect scenes.register(olga, "m1", "ann").status() == 201

    kill()
    start([])
    expect scenes.register(olga, "m1", "bo").status() == 409
  })
}

test "registering takes an operator and good names" {
  with_server(() => {
    expect scenes.register(anonymous(), "m1", "ann").status() == 401
    expect scenes.register(operator(), "m/1", "ann").status() == 400
    expect scenes.register(operator(), "m1", "").status() == 400
  })
}

fn key_in_list(by: TestClient) -> Text { by.get("/meters").json_at("meters.0.key") }

test "a key is issued, rotated, withdrawn and issued again" {
  with_server(() => {
    olga = operator()
    expect olga.post("/meters/m1/key", "").status() == 404
    _ = scenes.register(olga, "m1", "ann")
    expect olga.post("/meters/m1/key/rotate", "").status() == 409
    expect key_in_list(olga) == "null"

    first = olga.post("/meters/m1/key", "")
    expect first.status() == 201 and first.text_at("key").starts_with("meter_")
    expect olga.post("/meters/m1/key", "").status() == 409
    expect key_in_list(olga).contains(first.text_at("id"))

    second = olga.post("/meters/m1/key/rotate", "")
    expect second.status() == 201 and second.text_at("key") != first.text_at("key")
    expect key_in_list(olga).contains(second.text_at("id"))

    expect olga.delete("/meters/m1/key").status() == 204
    expect key_in_list(olga) == "null"
    expect olga.post("/meters/m1/key", "").status() == 201
  })
}

test "a key's text is never saved or logged" {
  with_server(() => {
    (olga, since) = (operator(), checkpoint())
    _ = scenes.register(olga, "m1", "ann")
    issued = olga.with_header("idempotency-key", "k").post("/meters/m1/key", "")
    expect count_writes_containing(issued.text_at("id")) > 0
    expect count_writes_containing(issued.text_at("key")) == 0
    expect not since.was_logged(issued.text_at("key"))
  })
}

test "an old session needs the password to make a key" {
  with_server(() => {
    olga = operator()
    _ = scenes.register(olga, "m1", "ann")
    _ = scenes.register(olga, "m2", "ann")
    move_clock(9m)
    expect olga.post("/meters/m2/key", "").status() == 201

    move_clock(2m)
    expect olga.post("/meters/m2/key/rotate", "").status() == 403
    expect olga.post("/meters/m1/key", "").status() == 403
    expect olga.post("/meters/m1/key", `{"password":"olga password"}`).status() == 201
  })
}

test "when two requests issue a meter's key, only one succeeds" {
  with_server(() => {
    olga = operator()
    _ = scenes.register(olga, "m1", "ann")
    statuses =
      simulate(only: [], () => tasks.map_index(2, _ => olga.post("/meters/m1/key", "").status()))
    expect statuses.sorted() == [201, 409]
  })
}

test "meters are listed in pages" {
  with_server(() => {
    olga = operator()
    for id in ["m2", "m1"] { _ = scenes.register(olga, id, "ann") }
    first = olga.get("/meters?limit=1")
    second = olga.get("/meters?limit=1&from={first.text_at("next")}")
    expect first.text_at("meters.0.id") == "m1" and second.text_at("meters.0.id") == "m2"
    expect second.json_at("next") == "null"
  })
}
