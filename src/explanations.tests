import server/scenarios { Reply, TestClient, power_loss, start, wait }
import ./samples { february_cutoff, march_cutoff }
import ./scenes {
  Usage, each_in_pages, february, install, january, move_clock_to, operator, r1, rotate, upload,
  with_m1_and_bea, with_server,
}

with scenarios

test "staff can see each time that a record came, and why it counted once" {
  with_server(() => {
    olga = operator()
    _ = scenes.hire(olga, "bea")
    meter = install(olga, "m1")
    first_key = olga.get("/meters").text_at("meters.0.key.id")
    for _ in 0..3 { _ = upload(meter, [february("a")]) }
    _ = upload(rotate(olga, "m1"), [february("a"), february("ab")])

    told = scenes.log_in("bea").get("/meters/m1/records/a")
    expect told.text_at("record.outcome") == "counted"
      and told.text_at("record.key_id") == first_key
    expect told.text_at("record.why")
      == "It first arrived while its period, 2027-02, was open, so it is counted there."
    expect told.int_at("resends.size") == 2
    expect told.text_at("resends.0.outcome") == "merged" and told.int_at("resends.0.times") == 2
    expect told.text_at("resends.0.why").contains("under the same key")
    expect told.text_at("resends.1.outcome") == "merged" and told.int_at("resends.1.times") == 1
    expect told.text_at("resends.1.why").contains("under an earlier key")
  })
}

test "a deferred record says when its period closed, and where it went" {
  with_server(() => {
    olga = operator()
    meter = install(olga, "m1")
    move_clock_to(february_cutoff)
    _ = upload(meter, [february("a"), january("b")])

    closed_at = olga.get("/periods").text_at("periods.0.closed_at")
    told = olga.get("/meters/m1/records/a")
    expect told.text_at("record.outcome") == "deferred"
    expect told.text_at("record.why")
      == "It first arrived after its period, 2027-02, had closed at {closed_at}. "
        + "So it is an adjustment in 2027-03, the earliest period that was open."
    expect olga.get("/meters/m1/records/b")
      .contains("2027-01, had closed before this service started")
  })
}

test "conflicts are kept, and listed newest first" {
  with_server(() => {
    olga = operator()
    (m1, m2) = (install(olga, "m1"), install(olga, "m2"))
    _ = upload(m1, [february("a"), february("a"), february("a", 6)])
    wait(1s)
    _ = upload(m2, [february("a"), january("a")])

    listed = olga.get("/conflicts")
    expect listed.int_at("conflicts.size") == 2 and listed.text_at("conflicts.0.meter") == "m2"
    expect listed.int_at("conflicts.1.quantity") == 6
    expect listed.text_at("conflicts.1.why").contains("already used this id for 5 at 2027-02-20")
    expect olga.get("/meters/m1/records/a").int_at("record.quantity") == 5
  })
}

test "a conflict that comes again is listed once, with its first time and its last" {
  with_server(() => {
    meter = install(operator(), "m1")
    _ = upload(meter, [february("a")])
    for day in ["02", "05", "09"] {
      move_clock_to("2027-03-{day}T12:00:00Z")
      _ = upload(meter, [february("a", 6)])
    }

    listed = operator().get("/conflicts")
    expect listed.int_at("conflicts.size") == 1 and listed.int_at("conflicts.0.times") == 3
    expect listed.text_at("conflicts.0.first_received_at").starts_with("2027-03-02T12:00")
    expect listed.text_at("conflicts.0.last_received_at").starts_with("2027-03-09T12:00")
  })
}

test "a meter's list has only its own records" {
  with_server(() => {
    olga = operator()
    _ = upload(install(olga, "m1"), [february("b"), february("a")])
    _ = upload(install(olga, "m10"), [february("c")])
    listed = olga.get("/meters/m1/records")
    expect listed.int_at("records.size") == 2 and listed.text_at("records.0.id") == "a"
    expect olga.get("/meters/m1/records/c").status() == 404
    expect olga.get("/meters/m2/records").status() == 404
  })
}

test "no conflict is lost between pages, though they came together and barely differ" {
  with_server(() => {
    olga = operator()
    meter = install(olga, "m1")
    _ = upload(meter, [february("a")])
    times = [
      "0000-01-01T00:00:00.000Z",
      "1969-12-31T23:59:59.999Z",
      "2027-02-20T00:00:00.000001Z",
      "2027-02-20T00:00:00.000002Z",
      "9999-12-31T23:59:59.999Z",
    ]

    others = times.map(at => Usage { id: "a", at, quantity: 5 })
    _ = upload(meter, [february("a")] + others)
    power_loss()
    start([])

    expect each_in_pages(olga, "/conflicts", "conflicts", "at").sorted() == times.map(at => copy at)
    expect each_in_pages(olga, "/meters/m1/records/a", "resends", "outcome")
      == ["conflict", "conflict", "merged", "conflict", "conflict", "conflict"]
  })
}

test "a meter's records are listed in pages" {
  with_server(() => {
    olga = operator()
    _ = upload(install(olga, "m1"), [february("c"), january("a"), february("b")])
    expect each_in_pages(olga, "/meters/m1/records", "records", "id") == ["a", "b", "c"]
  })
}

// Returns the list of conflicts, which has to be just r1's one resend, shown in the same way.
fn only_conflict(by: TestClient) -> Reply {
  listed = by.get("/conflicts")
  expect listed.int_at("conflicts.size") == 1
  expect by.get("/meters/m1/records/r1").json_at("resends") == listed.json_at("conflicts")
  listed
}

test "an id that's used again after a reset is shown as maybe separate usage, and can be added" {
  with_m1_and_bea((m1, _) => {
    _ = upload(m1, [r1(100)])
    scenes.pass_cutoff("2027-03-04T00:00:00Z")
    reused = Usage { id: "r1", at: "2027-03-04T00:00:00Z", quantity: 40 }
    expect scenes.outcomes(upload(m1, [reused])) == ["conflict"]

    bea = scenes.log_in("bea")
    listed = only_conflict(bea)
    expect listed.text_at("conflicts.0.why")
      == "The meter had already used this id for 100 at 2027-02-27T08:00:00.000Z. "
        + "That record stands, and this one is not billed. The times differ, so it may be "
        + "separate usage, which is billed only if a correction adds it to that record."
    expect listed.text_at("conflicts.0.record_at") == "2027-02-27T08:00:00.000Z"
    expect listed.int_at("conflicts.0.standing_quantity") == 100

    added = scenes.correct(bea, "m1", [scenes.settling(reused, 1, 140)])
    expect added.int_at("corrections.0.difference") == 40
    expect bea.get("/meters/m1").int_at("balance.lifetime_billed") == 140
    told = bea.get("/meters/m1/records/r1")
    expect scenes.field_lines(told, "resends", ["settled", "standing_quantity"]) == ["true 140"]

    scenes.pass_cutoff(march_cutoff)
    expect scenes.invoice(operator(), "2027-03")[1..] == [
      "2027-03,usage,ann,m1,0,2027-03,,",
      "2027-03,correction,ann,m1,40,2027-02,r1,2027-02-27T08:00:00.000Z",
    ]
  })
}

test "a conflict's explanation follows its record's corrections, until it's settled" {
  with_m1_and_bea((m1, bea) => {
    for quantity in [100, 40] { _ = upload(m1, [r1(quantity)]) }
    first_use = "The meter had already used this id for 100 at 2027-02-27T08:00:00.000Z."
    var listed = only_conflict(bea)
    expect listed.text_at("conflicts.0.why")
      == "{first_use} That record stands, and this one is not billed."
    expect listed.int_at("conflicts.0.standing_quantity") == 100

    for i, quantity in [40, 0] {
      expect scenes.correct(bea, "m1", [scenes.fix("r1", i + 1, quantity)]).status() == 200
      listed = only_conflict(bea)
      expect listed.text_at("conflicts.0.why")
        == "{first_use} Staff have corrected the record, so {quantity} is billed for it now. "
          + "The conflict isn't settled."
      expect listed.int_at("conflicts.0.standing_quantity") == quantity
      expect bea.get("/meters/m1").int_at("balance.unbilled") == quantity
    }
  })
}
