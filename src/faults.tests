// Meters that retry through broken links, crashes and bad disks.
import tasks
import server/fakes
import server/scenarios { TestClient, send_sigterm, start, wait }
import ./samples { february_cutoff, march_cutoff }
import ./scenes {
  february, install, invoice, january, operator, outcomes, rotate, upload, with_server,
}

with scenarios

fn recorded(staff: TestClient) -> Int {
  statement = staff.get("/meters/m1")
  statement.int_at("balance.lifetime_billed") + statement.int_at("balance.unbilled")
}

test "whatever fails, an acknowledged record is kept and a retry counts once" {
  set_time_limit(5m)
  with_server(() => {
    olga = operator()
    meter = install(olga, "m1")
    batches = [[february("a", 1), january("b", 20)], [january("b", 20), february("c", 300)]]
    replies = simulate(() => tasks.map_index(2, i => upload(meter, batches[i])))

    // Each batch is saved whole or not at all.
    expect [0, 21, 320, 321].has(recorded(olga))

    rotated = rotate(olga, "m1")
    for i, reply in replies {
      again = outcomes(upload(rotated, batches[i]))
      if reply.end is :status(200) { expect again == ["merged", "merged"] }
    }

    expect recorded(olga) == 321
  })
}

test "whatever fails around a cutoff, each record is on one invoice" {
  set_time_limit(5m)
  with_server(() => {
    meter = install(operator(), "m1")
    records = [february("a", 1), february("b", 20), february("c", 300)]
    scenes.move_clock_to("2027-03-02T23:59:57Z")
    replies = simulate(() => tasks.map_index(3, i => {
      wait(1500ms * (i + 1))
      upload(meter, [records[i]])
    }))

    wait(3s)
    olga = operator()
    closed = invoice(olga, "2027-02")
    _ = upload(meter, records)
    expect invoice(olga, "2027-02") == closed

    // What a meter was told is what's billed.
    for i, reply in replies {
      if reply.end is not :status(200) { continue }
      told = olga.get("/meters/m1/records/{records[i].id}")
      expect told.text_at("record.billed_in") == reply.text_at("results.0.billed_in")
    }

    scenes.pass_cutoff(march_cutoff)
    expect invoiced(closed) + invoiced(invoice(operator(), "2027-03")) == 321
  })
}

fn raw_upload(key: Str, body: Str) -> Text {
  "POST /usage HTTP/1.1\r\nhost: 127.0.0.1\r\nauthorization: Bearer {key}\r\nconnection: close\r\n"
    + "content-type: application/json\r\ncontent-length: {body.size}\r\n\r\n{body}"
}

test "an upload that's cut off saves nothing, and its retries count once" {
  with_server(() => {
    olga = operator()
    _ = scenes.register(olga, "m1", "ann")
    key = olga.post("/meters/m1/key", "").text_at("key")
    request = raw_upload(key, scenes.batch([february("a", 1), february("b", 20)]))
    half = request.first_bytes(request.size - 30)

    _ = fakes.send_request(scenarios.port, half, half_close: true, read_delay_ms: 0)
    expect recorded(olga) == 0

    // This time the server is shut down while it waits for the rest.
    tasks.all(
      () => {
        _ = fakes.send_request(scenarios.port, half, half_close: false, read_delay_ms: 0)
      },
      () => {
        wait(1s)
        send_sigterm()
      },
    )
    start([])
    expect recorded(olga) == 0

    for outcome in ["counted", "merged"] {
      (reply, _) = fakes.send_request(scenarios.port, request, half_close: false, read_delay_ms: 0)
      expect reply.count(outcome) == 2 and recorded(olga) == 21
    }
  })
}

test "an upload that races a rotation counts once" {
  with_server(() => {
    olga = operator()
    meter = install(olga, "m1")
    seen = simulate(only: [], () => tasks.map_index(2, i => {
      upload(
        if i == 0 {
          meter
        } else {
          scenes.with_key("m1", olga.post("/meters/m1/key/rotate", ""))
        },
        [february("a")],
      )
    }))

    expect seen.count(reply => reply.contains("counted")) == 1 and recorded(olga) == 5
  })
}

test "whatever fails, staff see each refusal that a meter was told of" {
  set_time_limit(5m)
  with_server(() => {
    olga = operator()
    meter = install(olga, "m1")
    records = [scenes.future("a"), february("b", -1), february("c", -1)]
    replies = simulate(() => tasks.map_index(3, i => upload(meter, [records[i]])))

    // These make sure that there's an entry. A refusal may be saved though its reply is lost.
    for record in records[..2] { _ = upload(meter, [record]) }
    seen = olga.get("/refusals")
    told_early = replies.count(reply => reply.end is :status(200))
    told_malformed = replies.count(reply => reply.end is :status(400))
    expect told_early <= seen.int_at("refusals.0.too_early_records") - 1 <= 1
    expect told_malformed <= seen.int_at("refusals.0.malformed_batches") - 1 <= 2
    expect recorded(olga) == 0
  })
}

test "whatever fails around a cutoff, a correction is kept once, and a resend doesn't undo it" {
  set_time_limit(5m)
  with_server(() => {
    meter = install(operator(), "m1")
    _ = upload(meter, [february("a", 1), february("a", 2), january("b", 20)])
    scenes.move_clock_to("2027-03-02T23:59:00Z")
    olga = operator()
    fixes = [scenes.settling(february("a", 2), 1, 2), scenes.fix("b", 1, 300)]
    scenes.move_clock_to("2027-03-02T23:59:59.990Z")
    replies = simulate(() => tasks.map_index(3, i => if i < 2 {
      scenes.correct(olga, "m1", fixes)
    } else {
      upload(meter, [february("a", 1), february("a", 2)])
    }))

    // The request is saved whole or not at all.
    saved = recorded(olga) == 302
    expect saved or recorded(olga) == 21
    expect replies[..2].count(reply => reply.end is :status(200)) <= if saved { 1 } else { 0 }
    expect scenes.correct(olga, "m1", fixes).status() == if saved { 409 } else { 200 }
    expect olga.get("/corrections").int_at("corrections.size") == 2
    expect olga.get("/conflicts").int_at("conflicts.size") == 0

    scenes.pass_cutoff("2027-03-04T00:00:00Z")
    scenes.pass_cutoff(march_cutoff)
    expect invoiced(invoice(operator(), "2027-02")) + invoiced(invoice(operator(), "2027-03"))
      == 302
  })
}

test "whatever fails, a change of customer that got 200 is kept, and a record counts once" {
  set_time_limit(5m)
  with_server(() => {
    olga = operator()
    meter = install(olga, "m1")
    records = [february("a", 1), january("b", 20)]
    _ = upload(meter, records[..1])
    customers: [Str] = ["bob", "cy"]
    replies = simulate(() => tasks.map_index(3, i => if i < 2 {
      scenes.change_customer(olga, "m1", customers[i])
    } else {
      upload(meter, records)
    }))

    // The changes may be saved in either order, and one may be saved though its reply is lost.
    owner = olga.get("/meters/m1").text_at("customer")
    if replies[..2].any(reply => reply.end is :status(200)) { expect customers.has(owner) }

    _ = upload(meter, records)
    scenes.pass_cutoff(february_cutoff)
    expect invoice(operator(), "2027-02")[1..] == [
      "2027-02,usage,{owner},m1,1,2027-02,,",
      "2027-02,adjustment,{owner},m1,20,2027-01,b,2027-01-20T00:00:00.000Z",
    ]
  })
}

test "whatever fails, a change of customer at the cutoff never alters an invoice that's been read" {
  set_time_limit(5m)
  with_server(() => {
    _ = upload(install(operator(), "m1"), [february("a", 1), scenes.march("b", 20)])
    scenes.move_clock_to("2027-03-02T23:59:00Z")
    olga = operator()
    scenes.move_clock_to("2027-03-02T23:59:59.990Z")
    (began_at, began) = (Clock.now(), Clock.monotonic())
    replies = simulate(() => tasks.map_index(3, i => {
      wait(10ms * i)
      match i {
        0 => scenes.change_customer(olga, "m1", "bob")
        1 => olga.get("/periods/2027-02/invoice.csv")
        else => scenes.change_customer(olga, "m1", "cy")
      }
    }))

    // The change to cy was sent after the cutoff, unless a fault set the clock back.
    was_set_back = Clock.now() - began_at < Clock.monotonic() - began - 1ms
    in_time: List<Text> = if was_set_back { ["ann", "bob", "cy"] } else { ["ann", "bob"] }
    wait(3s)
    closed = invoice(olga, "2027-02")
    expect in_time.any(customer => closed[1..] == ["2027-02,usage,{customer},m1,1,2027-02,,"])
    if replies[1].end is :status(200) { expect replies[1].body.contains(closed[1]) }

    expect scenes.change_customer(olga, "m1", "cy").status() == 200
    scenes.pass_cutoff(march_cutoff)
    expect invoice(operator(), "2027-02") == closed
    expect invoice(operator(), "2027-03")[1..] == ["2027-03,usage,cy,m1,20,2027-03,,"]
  })
}

fn invoiced(lines: [Text]) -> Int {
  lines[1..].sum(line => line.split(',').get(4)?.to_int() else panic("a line has no quantity"))
}
