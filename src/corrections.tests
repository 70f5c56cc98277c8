import json
import tasks
import server/scenarios { Reply, TestClient, kill }
import ./samples { february_cutoff, march_cutoff }
import ./scenes {
  Fix, Usage, correct, fix, install, invoice, log_in, move_clock_to, operator, outcomes,
  pass_cutoff, r1, settling, upload, with_m1_and_bea,
}

with scenarios

const r1_trail = "/meters/m1/records/r1/corrections"

// A line for each correction in a reply, with these fields.
fn listed(reply: Reply, fields: [Str] = ["difference", "billed_in"]) -> List<Text> {
  scenes.field_lines(reply, "corrections", fields)
}

// m1's closed total, pending adjustments, lifetime billed usage and unbilled usage.
fn balance(by: TestClient) -> List<Int> {
  statement = by.get("/meters/m1")
  names: [Str] = ["closed_total", "pending_adjustments", "lifetime_billed", "unbilled"]
  names.map(name => statement.int_at("balance.{name}"))
}

// Each of m1's records, with its first quantity, its standing one and its count of corrections.
fn records(by: TestClient) -> List<Text> {
  fields: [Str] = ["id", "quantity", "standing_quantity", "corrections"]
  scenes.field_lines(by.get("/meters/m1/records"), "records", fields)
}

test "a spike that's corrected in time is never invoiced, though it's resent" {
  with_m1_and_bea((m1, bea) => {
    spike = r1(1_000_000_000)
    _ = upload(m1, [spike, Usage { id: "r2", at: "2027-02-28T00:00:00Z", quantity: 30 }])
    reply = correct(bea, "m1", [fix("r1", 1, 120)])
    made_at = reply.text_at("corrections.0.made_at")
    expect reply.status() == 200 and made_at.starts_with("2027-03-01T00:00:")
    expect reply.json_at("corrections")
      == `[{"meter":"m1","record":"r1","number":1,"quantity":120,"difference":-999999880,`
        + `"billed_in":"2027-02","reason":"spike","by":"bea","made_at":"`
        + made_at
        + `"}]`
    expect balance(bea) == [0, 0, 0, 150]

    expect outcomes(upload(m1, [spike, r1(120)])) == ["merged", "conflict"]
    expect records(bea) == ["r1 1000000000 120 1", "r2 30 30 0"]
    told = bea.get("/meters/m1/records/r1")
    expect told.json_at("record") == bea.get("/meters/m1/records").json_at("records.0")

    pass_cutoff(february_cutoff)
    expect invoice(log_in("bea"), "2027-02")[1..] == ["2027-02,usage,ann,m1,150,2027-02,,"]
  })
}

test "late corrections leave the closed invoice alone, and each has a line on the next" {
  with_m1_and_bea((m1, _) => {
    _ = upload(m1, [r1(100)])
    pass_cutoff(february_cutoff)
    move_clock_to("2027-03-04T00:00:00Z")
    var bea = log_in("bea")
    closed = bea.get("/periods/2027-02/invoice.csv").body
    expect listed(correct(bea, "m1", [fix("r1", 1, 40)])) == ["-60 2027-03"]
    expect listed(correct(bea, "m1", [fix("r1", 2, 55)])) == ["15 2027-03"]
    expect balance(bea) == [100, -45, 55, 0]
    expect bea.get("/periods/2027-02/invoice.csv").body == closed

    pass_cutoff(march_cutoff)
    bea = log_in("bea")
    expect balance(bea) == [55, 0, 55, 0]
    expect invoice(bea, "2027-03")[1..] == [
      "2027-03,usage,ann,m1,0,2027-03,,",
      "2027-03,correction,ann,m1,-60,2027-02,r1,2027-02-27T08:00:00.000Z",
      "2027-03,correction,ann,m1,15,2027-02,r1,2027-02-27T08:00:00.000Z",
    ]
  })
}

test "one request voids a pending adjustment, and corrects a later period's usage" {
  with_m1_and_bea((m1, bea) => {
    ancient = Usage { id: "r0", at: "1970-01-01T00:00:00Z", quantity: 9 }
    _ = upload(m1, [ancient, scenes.march("r3", 20)])
    expect listed(correct(bea, "m1", [fix("r0", 1, 0), fix("r3", 1, 25)]))
      == ["-9 2027-02", "5 2027-03"]
    expect balance(bea) == [0, 0, 0, 25]

    pass_cutoff(february_cutoff)
    pass_cutoff(march_cutoff)
    olga = operator()
    expect invoice(olga, "2027-02")[1..] == [
      "2027-02,usage,ann,m1,0,2027-02,,",
      "2027-02,adjustment,ann,m1,9,1970-01,r0,1970-01-01T00:00:00.000Z",
      "2027-02,correction,ann,m1,-9,1970-01,r0,1970-01-01T00:00:00.000Z",
    ]
    expect invoice(olga, "2027-03")[1..] == ["2027-03,usage,ann,m1,25,2027-03,,"]
  })
}

fn is_rejection(reply: Reply, status: Int, code: Str, record: Str) -> Bool {
  reply.status() == status
    and reply.text_at("error") == code
    and reply.text_at("record") == record
    and reply.text_at("message").contains(record)
}

test "a request is saved whole or not at all, and its rejection names the record" {
  with_m1_and_bea((m1, bea) => {
    _ = upload(m1, [r1(100)])
    first = fix("r1", 1, 50)
    expect is_rejection(correct(bea, "m1", [first, fix("r9", 1, 5)]), 404, "not_found", "r9")
    for number in [-1, 0, 1, 3] {
      reply = correct(bea, "m1", [first, fix("r1", number, 5)])
      expect is_rejection(reply, 409, "wrong_number", "r1")
    }

    expect correct(bea, "m9", [first]).text_at("error") == "not_found"
    expect correct(bea, "m9", [first]).status() == 404
    expect listed(bea.get("/corrections")) == [] and listed(bea.get(r1_trail)) == []
    expect records(bea) == ["r1 100 100 0"] and balance(bea) == [0, 0, 0, 100]
    expect bea.get("/refusals").int_at("refusals.size") == 0
  })
}

test "a malformed request gets 400, and is no refusal of the meter's" {
  with_m1_and_bea((m1, bea) => {
    _ = upload(m1, [r1(100)])
    good = fix("r1", 1, 1_000_000_000)
    too_many = List.filled_by(1_001, i => fix("r1", i + 1, 5))
    for batch in [too_many, [], [fix("r1", 1, -1)], [fix("r1", 1, 1_000_000_001)]] {
      expect correct(bea, "m1", batch).status() == 400
    }

    for reason in ["", " \t\n", "é".repeat(201)] {
      expect correct(bea, "m1", [good], reason).status() == 400
    }

    retimed = `{"record":"r1","number":1,"quantity":5,"at":"2027-02-01T00:00:00Z"}`
    for body in ["", `{"reason":"why"}`, `{"reason":"why","corrections":[` + retimed + "]}"] {
      expect bea.post("/meters/m1/corrections", body).status() == 400
    }

    expect bea.get("/refusals").int_at("refusals.size") == 0
    expect correct(bea, "m1", [good], "é".repeat(200)).status() == 200
  })
}

test "a request can't settle an impossible quantity, or have over 524,288 bytes" {
  with_m1_and_bea((m1, bea) => {
    for quantity in [100, 40] { _ = upload(m1, [r1(quantity)]) }
    for quantity in [-1, 1_000_000_001] {
      expect correct(bea, "m1", [settling(r1(quantity), 1, 40)]).status() == 400
    }

    good = `{"reason":"spike","corrections":[{"record":"r1","number":1,"quantity":40}]}`
    expect bea.post("/meters/m1/corrections", good.pad_end(524_289)).status() == 413
    expect listed(bea.get("/corrections")) == []
    expect bea.get("/refusals").int_at("refusals.size") == 0

    expect bea.post("/meters/m1/corrections", good.pad_end(524_288)).status() == 200
    expect balance(bea) == [0, 0, 0, 40]
  })
}

test "uploads and corrections ignore an idempotency key" {
  with_m1_and_bea((m1, bea) => {
    meter = m1.with_header("idempotency-key", "k")
    staff = bea.with_header("idempotency-key", "k")
    expect outcomes(upload(meter, [r1(100)])) == ["counted"]
    expect outcomes(upload(meter, [r1(100)])) == ["merged"]
    expect outcomes(upload(meter, [Usage { ..r1(30), id: "r2" }])) == ["counted"]

    expect correct(staff, "m1", [fix("r1", 1, 40)]).status() == 200
    expect is_rejection(correct(staff, "m1", [fix("r1", 1, 40)]), 409, "wrong_number", "r1")
    expect balance(staff) == [0, 0, 0, 70]
  })
}

test "a meter's id that's impossible is refused as an unknown one is" {
  with_m1_and_bea((_, bea) => {
    meters = [copy "-x", "x".repeat(65), copy "m9"]
    for meter in meters {
      expect bea.post("/meters/{meter}/corrections", `{}`).status() == 400
      expect correct(bea, meter, [fix("r1", 1, 5)]).status() == 404
    }

    scenes.go_down_until_may_10()
    later = log_in("bea")
    for meter in meters {
      malformed = later.post("/meters/{meter}/corrections", `{}`)
      for reply in [malformed, correct(later, meter, [fix("r1", 1, 5)])] {
        expect reply.status() == 503 and reply.text_at("error") == "clock_in_doubt"
      }
    }
  })
}

test "a meter can't make or read a correction" {
  with_m1_and_bea((m1, _) => {
    _ = upload(m1, [r1(100)])
    for reply in [correct(m1, "m1", [fix("r1", 1, 0)]), m1.get(r1_trail), m1.get("/corrections")] {
      expect reply.status() == 401
    }
  })
}

test "of two people who send the same number at once, one succeeds" {
  with_m1_and_bea((m1, bea) => {
    _ = upload(m1, [r1(100)])
    staff = [bea, operator()]
    replies = simulate(only: [], () => {
      tasks.map_index(2, i => correct(staff[i], "m1", [fix("r1", 1, i)]))
    })

    winner = replies.find_where(it => it.status() == 200) else panic("neither succeeded")
    expect is_rejection(replies[1 - winner], 409, "wrong_number", "r1")
    expect is_rejection(correct(bea, "m1", [fix("r1", 3, 70)]), 409, "wrong_number", "r1")

    expect correct(bea, "m1", [fix("r1", 2, 60), fix("r1", 3, 70)]).status() == 200
    expect balance(bea) == [0, 0, 0, 70]
    expect listed(bea.get(r1_trail), ["number", "quantity", "by"])
      == ["1 {winner} {["bea", "olga"][winner]}", "2 60 bea", "3 70 bea"]
  })
}

test "a correction at the cutoff is late, and waits while the clock is in doubt" {
  with_m1_and_bea((m1, _) => {
    _ = upload(m1, [r1(100)])
    move_clock_to("2027-03-02T23:59:00Z")
    var bea = log_in("bea")
    move_clock_to(february_cutoff)
    expect listed(correct(bea, "m1", [fix("r1", 1, 90)])) == ["-10 2027-03"]
    expect invoice(bea, "2027-02")[1..] == ["2027-02,usage,ann,m1,100,2027-02,,"]

    scenes.go_down_until_may_10()
    bea = log_in("bea")
    for (meter, quantity) in [("m1", 80), ("m1", -1), ("m9", 80)] {
      reply = correct(bea, meter, [fix("r1", 2, quantity)])
      expect reply.status() == 503 and reply.text_at("error") == "clock_in_doubt"
    }

    expect listed(bea.get(r1_trail)) == ["-10 2027-03"]
    expect listed(bea.get("/corrections")) == ["-10 2027-03"]

    expect scenes.close_through(operator(), "2027-04").status() == 200
    expect listed(correct(bea, "m1", [fix("r1", 2, 80)])) == ["-10 2027-05"]
    expect balance(bea) == [90, -10, 80, 0]
  })
}

test "a full request outlasts its author and a crash" {
  with_m1_and_bea((m1, _) => {
    ids = List.filled_by(1_000, i => i.zero_pad(64))
    _ = upload(m1, ids.map(id => scenes.february(id, 3)))
    pass_cutoff(february_cutoff)
    expect correct(log_in("bea"), "m1", ids.map(id => fix(id, 1, 0))).status() == 200

    olga = operator()
    beas_id = olga.get("/staff").text_at("staff.1.id")
    expect olga.delete("/staff/{beas_id}").status() == 204
    scenarios.power_loss()
    scenes.start_again()
    page = json.parse(olga.get("/corrections?limit=1000").body)
    expect page.at("corrections").items().map(it => "{it.at("record").text()} {it.at("by").text()}")
      == ids.reversed().map(id => "{id} bea")
    expect balance(olga) == [3_000, -3_000, 0, 0]

    pass_cutoff(march_cutoff)
    lines = invoice(operator(), "2027-03")
    expect lines[1] == "2027-03,usage,ann,m1,0,2027-03,,"
    expect lines[2..]
      == ids.map(id => "2027-03,correction,ann,m1,-3,2027-02,{id},2027-02-20T00:00:00.000Z")
  })
}

test "corrections are listed in pages, by number or newest first, though the clock goes back" {
  with_m1_and_bea((m1, bea) => {
    _ = upload(m1, [r1(100), scenes.february("r10")])
    _ = upload(install(operator(), "m2"), [r1(100)])
    move_clock_to("2027-03-01T02:00:00Z")
    _ = correct(bea, "m2", [fix("r1", 1, 21)])
    move_clock_to("2027-03-01T01:00:00Z")
    _ = correct(bea, "m1", [fix("r10", 1, 20)] + List.filled_by(11, i => fix("r1", i + 1, i + 1)))

    in_order = List.filled_by(11, i => "{i + 1}")
    expect scenes.each_in_pages(bea, r1_trail, "corrections", "quantity") == in_order
    expect scenes.each_in_pages(bea, "/corrections", "corrections", "quantity")
      == in_order.reversed() + ["20", "21"]
    expect bea.get("/meters/m2/records/r10/corrections").status() == 404
    expect bea.get("/meters/m9/records/r1/corrections").status() == 404
  })
}

fn conflicts(by: TestClient) -> List<Text> {
  scenes.field_lines(by.get("/conflicts"), "conflicts", ["meter", "id", "quantity"]).sorted()
}

test "a conflict that's dismissed or accepted leaves the list for good" {
  with_m1_and_bea((m1, _) => {
    for quantity in [5, 7, 8] { _ = upload(m1, [r1(quantity)]) }
    pass_cutoff(february_cutoff)
    bea = log_in("bea")
    dismissed = correct(bea, "m1", [settling(r1(8), 1, 5)])
    expect listed(dismissed) == ["0 2027-03"]
    expect dismissed.json_at("corrections.0.settles")
      == `{"at":"2027-02-27T08:00:00.000Z","quantity":8}`
    expect bea.get(r1_trail).json_at("corrections") == dismissed.json_at("corrections")
    expect scenes.field_lines(bea.get("/meters/m1"), "periods", ["period"]) == ["2027-02"]
    expect conflicts(bea) == ["m1 r1 7"]

    expect listed(correct(bea, "m1", [settling(r1(7), 2, 7)])) == ["2 2027-03"]
    expect conflicts(bea) == []
    expect is_rejection(correct(bea, "m1", [settling(r1(8), 3, 7)]), 409, "no_such_conflict", "r1")

    rotated = scenes.rotate(operator(), "m1")
    expect outcomes(upload(rotated, [r1(7), r1(9)])) == ["conflict", "conflict"]
    expect conflicts(bea) == ["m1 r1 9"]
    told = bea.get("/meters/m1/records/r1")
    expect scenes.field_lines(told, "resends", ["quantity", "settled"])
      == ["7 true", "8 true", "7 true", "9 false"]
    for i, number in [2, 1, 2] {
      expect told.text_at("resends.{i}.why").contains("correction {number}")
    }

    pass_cutoff(march_cutoff)
    expect invoice(operator(), "2027-03")[1..] == [
      "2027-03,usage,ann,m1,0,2027-03,,",
      "2027-03,correction,ann,m1,2,2027-02,r1,2027-02-27T08:00:00.000Z",
    ]
  })
}

test "settling takes a reading off the list under every key, and no other reading" {
  with_m1_and_bea((m1, bea) => {
    retimed = Usage { ..r1(7), at: "2027-02-27T08:00:00.000001Z" }
    _ = upload(m1, [
      r1(5),
      r1(5),
      r1(7),
      retimed,
      Usage { ..r1(5), id: "r2" },
      Usage { ..r1(7), id: "r2" },
    ])
    _ = upload(install(operator(), "m2"), [r1(5), r1(7), r1(6)])
    rotated = scenes.rotate(operator(), "m1")
    _ = upload(rotated, [r1(7)])
    before = conflicts(bea)

    // These name a merged resend, another meter's conflict, and one that the request has settled.
    accepted = settling(Usage { ..r1(7), at: "2027-02-27T09:00:00+01:00" }, 1, 7)
    for other in [r1(5), r1(6), r1(7)] {
      reply = correct(bea, "m1", [accepted, settling(other, 2, 7)])
      expect is_rejection(reply, 409, "no_such_conflict", "r1") and conflicts(bea) == before
    }

    expect correct(bea, "m1", [accepted]).status() == 200
    expect outcomes(upload(rotated, [r1(7), r1(5)])) == ["conflict", "merged"]
    expect conflicts(bea) == ["m1 r1 7", "m1 r2 7", "m2 r1 6", "m2 r1 7"]
    expect correct(bea, "m1", [settling(retimed, 2, 7)]).status() == 200
    expect conflicts(bea) == ["m1 r2 7", "m2 r1 6", "m2 r1 7"]
  })
}
