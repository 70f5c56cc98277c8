import server/scenarios { kill }
import ./scenes {
  Usage, february, install, move_clock_to, operator, outcomes, r1, refusal_lines, start_again,
  upload, with_server,
}

with scenarios

fn r2() -> Usage { Usage { id: "r2", at: "2027-03-04T00:00:00Z", quantity: 7 } }

test "staff see each sending of a record that's too early, and it changes no bill" {
  with_server(() => {
    olga = operator()
    _ = scenes.hire(olga, "bea")
    (m1, m2) = (install(olga, "m1", "ann"), install(olga, "m2", "bo"))
    expect outcomes(upload(m1, [r1(5), r2()])) == ["counted", "too_early"]
    move_clock_to("2027-03-02T00:00:00Z")
    expect outcomes(upload(m1, [r2(), r1(5), r2()])) == ["too_early", "merged", "too_early"]
    expect outcomes(upload(m2, [r1(5)])) == ["counted"]

    kill()
    start_again()
    seen = scenes.log_in("bea").get("/refusals")
    expect refusal_lines(seen) == ["m1 ann 3 0"] and seen.json_at("next") == "null"
    expect seen.text_at("refusals.0.last_at").starts_with("2027-03-02T00:00:00")
    expect seen.text_at("refusals.0.last_reason")
      == "r2 is dated 2027-03-04T00:00:00.000Z, which is over 24 hours ahead"
    expect olga.get("/meters/m1").int_at("balance.unbilled") == 5
  })
}

test "an empty batch and a conflict aren't refusals, and the reason names the last early record" {
  scenes.with_m1_and_bea((m1, bea) => {
    expect upload(m1, []).body == `{"results":[]}`
    expect refusal_lines(bea.get("/refusals")).is_empty()

    e1 = Usage { id: "e1", at: "2027-03-05T00:00:00Z", quantity: 5 }
    e2 = Usage { id: "e2", at: "2027-03-04T00:00:00Z", quantity: 5 }
    expect outcomes(upload(m1, [e1, r1(5), e2])) == ["too_early", "counted", "too_early"]
    expect outcomes(upload(m1, [Usage { ..e1, id: "r1" }])) == ["conflict"]

    seen = bea.get("/refusals")
    expect refusal_lines(seen) == ["m1 ann 2 0"]
    expect seen.text_at("refusals.0.last_reason")
      == "e2 is dated 2027-03-04T00:00:00.000Z, which is over 24 hours ahead"
  })
}

test "a malformed batch is the latest refusal, and the entry outlasts a restart and a resend" {
  with_server(() => {
    olga = operator()
    (m1, m2) = (install(olga, "m1", "ann"), install(olga, "m2", "bo"))
    for _ in 0..2 { expect upload(m1, [r1(5), r2()]).status() == 200 }
    move_clock_to("2027-03-02T00:00:00Z")
    expect upload(m1, [february("r3", -1), february("r4"), r2()]).status() == 400
    expect upload(m2, [r1(5)]).status() == 200

    kill()
    start_again()
    seen = olga.get("/refusals")
    expect refusal_lines(seen) == ["m1 ann 2 1"]
    expect seen.text_at("refusals.0.last_reason") == "records[0].quantity: must be 0 to 1000000000"
    expect seen.text_at("refusals.0.last_at").starts_with("2027-03-02T00:00:00")
    expect olga.get("/meters/m1").int_at("balance.unbilled") == 5

    move_clock_to("2027-03-04T00:00:00Z")
    expect outcomes(upload(m1, [r2()])) == ["counted"]
    expect olga.get("/refusals").body == seen.body
  })
}

test "malformed batches under working keys are listed in pages, in order of meter" {
  with_server(() => {
    olga = operator()
    (m3, m2, m1) = (install(olga, "m3"), install(olga, "m2", "bo"), install(olga, "m1"))
    _ = olga.delete("/meters/m3/key")
    expect m2.post("/usage", "this isn't JSON").status() == 400
    expect upload(m1, List.filled(1_001, r1(5))).status() == 400
    expect upload(m3, [february("r1", -1)]).status() == 401

    first = olga.get("/refusals?limit=1")
    second = olga.get("/refusals?limit=1&from={first.text_at("next")}")
    expect refusal_lines(first) == ["m1 ann 0 1"] and refusal_lines(second) == ["m2 bo 0 1"]
    expect second.json_at("next") == "null"
    expect m1.get("/refusals").status() == 401
  })
}

test "an upload that's too large is counted under a working key, unless the clock is in doubt" {
  set_time_limit(5m)
  with_server(() => {
    olga = operator()
    (m1, m2) = (install(olga, "m1"), install(olga, "m2"))
    _ = olga.delete("/meters/m2/key")
    backlog = scenes.batch(List.filled_by(9_000, i => february("reading-{i}")))
    for body in [backlog, "x".repeat(4_000_000)] {
      reply = m1.post("/usage", body)
      expect reply.status() == 413
      expect reply.body == `{"error":"too_large","message":"the request is too large"}`
    }

    expect m2.post("/usage", backlog).status() == 401

    kill()
    start_again()
    seen = olga.get("/refusals")
    expect refusal_lines(seen) == ["m1 ann 0 2"]
    expect seen.text_at("refusals.0.last_reason").contains("too large")
    expect olga.get("/meters/m1/records").int_at("records.size") == 0

    scenes.go_down_until_may_10()
    expect m1.post("/usage", backlog).status() == 413
    expect operator().get("/refusals").body == seen.body
  })
}

type Offset = Int where 0 <= it <= 70
data Damage { at: Offset, cut: Offset, put: Text }

// The body is a good batch with any of its bytes replaced.
test "an upload is counted as malformed just if it gets 400, with the start of its message" (
  damage: Damage,
) {
  set_time_limit(5m)
  with_server(() => {
    olga = operator()
    good = scenes.batch([r1(5)])
    (head, tail) =
      (good.first_bytes(damage.at), good.last_bytes(good.size - damage.at - damage.cut))
    reply = install(olga, "m1").post("/usage", "{head}{damage.put}{tail}")

    seen = olga.get("/refusals")
    if reply.status() == 400 {
      expect refusal_lines(seen) == ["m1 ann 0 1"]
      expect seen.text_at("refusals.0.last_reason") == reply.text_at("message").first_chars(200)
      expect olga.get("/meters/m1").int_at("periods.size") == 0
    } else {
      expect refusal_lines(seen) == if reply.contains("too_early") { ["m1 ann 1 0"] } else { [] }
    }
  })
}

// README.md gives these.
const largest_taken = 524_288
const largest_counted = 4_194_304

type Contents = good | bad_record | not_json | compressed
type Excess = Int where 1 <= it <= largest_counted - largest_taken
type BodySize = small | at_limit | over_limit_by(Excess)

test "a refused upload of any size changes no bill, and is counted if README.md says so" (
  contents: Contents,
  size: BodySize,
  clock: scenes.ClockState,
) {
  set_time_limit(5m)
  with_server(() => {
    var meter = install(operator(), "m1")
    if contents is :compressed { meter = meter.with_header("content-encoding", "gzip") }
    var body: List<u8> = match contents {
      :good => scenes.batch([r1(5)]).into_bytes()
      :bad_record => scenes.batch([r1(5), february("r3", -1)]).into_bytes()
      :not_json => ['x']
      :compressed => [0x1f, 0x8b, 8]  // how gzip begins
    }

    match size {
      :small => {}
      :at_limit => body.grow_to(largest_taken, ' ')
      :over_limit_by(excess) => body.grow_to(largest_taken + excess, ' ')
    }

    status = match (size, clock, contents) {
      (:over_limit_by(_), _, _) => 413
      (_, :in_doubt, _) => 503
      (_, _, :compressed) => 415
      (_, :just_jumped, _) => 503
      (_, :right, :good) => 200
      (_, :right, _) => 400
    }

    olga = scenes.set_clock(clock)
    expect meter.call_with_bytes("POST", "/usage", body).status() == status
    expect olga.get("/meters/m1").int_at("balance.unbilled") == if status == 200 { 5 } else { 0 }

    is_counted = clock is :right and status is 400 | 413
    expect refusal_lines(olga.get("/refusals")) == if is_counted { ["m1 ann 0 1"] } else { [] }
  })
}

test "a long reason is cut to 200 characters" {
  refusals = with_one_more(none, :malformed, "é".repeat(each(200, 201, 5_000)), Moment.epoch())
  expect refusals.last_reason == "é".repeat(200)
}

test "a body that's too large even to read, or a refusal that can't be saved, isn't counted" {
  with_server(() => {
    olga = operator()
    meter = install(olga, "m1")
    expect meter.post("/usage", "x".repeat(largest_counted + 1)).status() == 413

    scenarios.set_disk_fault(:full)
    for bytes in [1, 600_000] {
      expect meter.post("/usage", "x".repeat(bytes)).status() == 507
    }

    expect upload(meter, [r2()]).status() == 507
    expect refusal_lines(olga.get("/refusals")).is_empty()
  })
}
