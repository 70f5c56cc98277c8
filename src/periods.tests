import tasks
import server/scenarios { checkpoint, kill, move_clock, start, wait }
import ./samples { february_cutoff, march_cutoff }
import ./scenes {
  Usage, before_first_start, close_through, install, move_clock_to, operator, r1, start_with,
  upload, with_server,
}

with scenarios

const only_february = `[{"period":"2027-02","is_closed":false,"cutoff":"2027-03-03T00:00:00.000Z"}]`

test "a period closes by itself at its cutoff, and stays closed" {
  with_server(() => {
    olga = operator()
    expect olga.get("/periods").json_at("periods") == only_february

    move_clock_to("2027-03-02T23:59:50Z")
    wait(9s)
    expect olga.get("/periods").json_at("periods.0.is_closed") == "false"
    wait(2s)
    closed = olga.get("/periods")
    expect closed.json_at("periods.0.is_closed") == "true"
    expect closed.text_at("periods.1.cutoff") == "2027-04-03T00:00:00.000Z"

    kill()
    move_clock(-24h)
    start([])
    expect olga.get("/periods").body == closed.body
  })
}

test "CUTOFF_HOURS moves the cutoff of an open period" {
  with_server(() => {
    olga = operator()
    kill()
    start(["CUTOFF_HOURS=12"])
    expect olga.get("/periods").text_at("periods.0.cutoff") == "2027-03-01T12:00:00.000Z"

    kill()
    start(["CUTOFF_HOURS=0"])
    expect olga.get("/periods").json_at("periods.0.is_closed") == "true"
  })
}

test "a longer CUTOFF_HOURS keeps a period open whose cutoff passed while the server was down" {
  with_server(() => {
    kill()
    move_clock(48h)
    start(["CUTOFF_HOURS=72"])
    expect operator().get("/periods").json_at("periods")
      == `[{"period":"2027-02","is_closed":false,"cutoff":"2027-03-04T00:00:00.000Z"}]`
  })
}

test "a start with CUTOFF_HOURS missing or blank keeps the saved value" {
  before_first_start(() => {
    start_with("CUTOFF_HOURS=240")
    meter = install(operator(), "m1")
    kill()
    move_clock_to("2027-03-07T00:00:00Z")
    for i, setting in ["", "CUTOFF_HOURS=", "'CUTOFF_HOURS= '"] {
      start_with(setting)
      expect operator().get("/periods").json_at("periods")
        == `[{"period":"2027-02","is_closed":false,"cutoff":"2027-03-11T00:00:00.000Z"}]`
      record = Usage { id: "r{i}", at: "2027-02-27T00:00:00Z", quantity: 5 }
      expect upload(meter, [record]).json_at("results.0")
        == "\{\"id\":\"r{i}\",\"outcome\":\"counted\",\"billed_in\":\"2027-02\"}"
      kill()
    }

    start_with("CUTOFF_HOURS=48")
    expect operator().get("/periods").json_at("periods.0.is_closed") == "true"
  })
}

test "a clock that jumps years ahead closes nothing, and billing goes on when it comes back" {
  with_server(() => {
    meter = install(operator(), "m1")
    move_clock_to("2037-03-10T00:00:00Z")
    for is_restarted in [false, true] {
      if is_restarted {
        kill()
        scenes.start_again()
      }

      wait(5m)
      olga = operator()
      expect olga.get("/periods").json_at("periods") == only_february
      expect olga.get("/periods").json_at("clock_in_doubt") == "true"
      expect olga.get("/periods/2027-02/invoice.csv").status() == 409

      refused = upload(meter, [r1(5)])
      expect refused.status() == 503 and refused.text_at("error") == "clock_in_doubt"
      expect olga.get("/meters/m1/records/r1").status() == 404
    }

    move_clock_to("2027-03-02T00:00:00Z")
    olga = operator()
    expect olga.get("/periods").json_at("clock_in_doubt") == "false"
    expect upload(meter, [r1(5)]).json_at("results.0")
      == `{"id":"r1","outcome":"counted","billed_in":"2027-02"}`

    scenes.pass_cutoff(february_cutoff)
    expect scenes.invoice(olga, "2027-02")[1..] == ["2027-02,usage,ann,m1,5,2027-02,,"]
  })
}

test "short jumps of the clock add up, and each closes a period for good" {
  scenes.with_m1_and_bea((m1, _) => {
    for cutoff in [february_cutoff, march_cutoff, "2027-05-03T00:00:00Z"] {
      move_clock_to(cutoff)
      wait(1m)
    }

    move_clock_to("2027-03-05T00:00:00Z")
    list = operator().get("/periods")
    expect scenes.field_lines(list, "periods", ["period", "is_closed"])
      == ["2027-02 true", "2027-03 true", "2027-04 true", "2027-05 false"]
    expect list.json_at("clock_in_doubt") == "false"

    record = Usage { id: "r2", at: "2027-03-04T00:00:00Z", quantity: 5 }
    expect upload(m1, [record]).json_at("results.0")
      == `{"id":"r2","outcome":"deferred","billed_in":"2027-05"}`
  })
}

test "after an outage, one period closes by itself and two don't" {
  (back_at, is_in_doubt) = each(("2027-04-02T23:00:00Z", false), (march_cutoff, true))
  before_first_start(() => {
    start_with("")
    kill()
    move_clock_to(back_at)
    since = checkpoint()
    start_with("")
    list = operator().get("/periods")
    expect list.json_at("clock_in_doubt") == "{is_in_doubt}"
    expect list.json_at("periods.0.is_closed") == "{not is_in_doubt}"
    expect close_through(operator(), "2027-02").status() == 409

    wait(1m)
    expect since.log_lines().count(line => line.contains("is wrong, correct it"))
      == if is_in_doubt { 1 } else { 0 }
  })
}

test "a lower CUTOFF_HOURS that puts the clock in doubt closes nothing, and can be taken back" {
  before_first_start(() => {
    start_with("CUTOFF_HOURS=240")
    kill()
    move_clock_to("2027-04-05T00:00:00Z")  // By the old value, only February is due.
    start_with("CUTOFF_HOURS=48")
    olga = operator()
    expect olga.get("/periods").json_at("periods") == only_february
    expect olga.get("/periods").json_at("clock_in_doubt") == "true"

    kill()
    start_with("CUTOFF_HOURS=240")
    expect olga.get("/periods").json_at("clock_in_doubt") == "false"
    expect olga.get("/periods").text_at("periods.1.cutoff") == "2027-04-11T00:00:00.000Z"
  })
}

test "an operator ends a doubt by naming the latest period that's due" {
  with_server(() => {
    meter = install(operator(), "m1")
    _ = scenes.hire(operator(), "bea")
    _ = upload(meter, [scenes.february("r1", 5)])
    since = checkpoint()
    scenes.go_down_until_may_10()
    olga = operator()
    for period in ["2027-01", "2027-02", "2027-03", "2027-05", "9999-12"] {
      expect close_through(olga, period).status() == 409
    }

    expect close_through(olga, "2027-13").status() == 400
    expect close_through(scenes.log_in("bea"), "2027-04").status() == 403
    expect olga.get("/periods").json_at("periods") == only_february
    expect since.was_logged("POST /periods/close through 2027-04")

    closed = close_through(olga, "2027-04")
    expect closed.status() == 200 and closed.body == olga.get("/periods").body
    expect closed.json_at("clock_in_doubt") == "false" and closed.int_at("periods.size") == 4
    for i, period in ["2027-02", "2027-03", "2027-04", "2027-05"] {
      expect closed.text_at("periods.{i}.period") == period
      expect closed.json_at("periods.{i}.is_closed") == "{i < 3}"
    }

    expect close_through(olga, "2027-04").status() == 409
    expect scenes.invoice(olga, "2027-02")[1..] == ["2027-02,usage,ann,m1,5,2027-02,,"]
    late = Usage { id: "r2", at: "2027-02-28T00:00:00Z", quantity: 7 }
    expect upload(meter, [late]).json_at("results.0")
      == `{"id":"r2","outcome":"deferred","billed_in":"2027-05"}`
  })
}

test "when confirmations race an upload, one closes the periods and the record waits for it" {
  with_server(() => {
    meter = install(operator(), "m1")
    move_clock_to("2027-05-10T00:00:00Z")
    olga = operator()
    replies = simulate(only: [], () => tasks.map_index(3, i => {
      if i == 0 { upload(meter, [scenes.february("r1")]) } else { close_through(olga, "2027-04") }
    }))

    expect replies[1..].map(reply => reply.status()).sorted() == [200, 409]
    expect replies[0].status() == 503 or replies[0].text_at("results.0.billed_in") == "2027-05"
    expect olga.get("/meters/m1").int_at("balance.pending_adjustments")
      == if replies[0].status() == 503 { 0 } else { 5 }
  })
}

test "staff can work while the clock is in doubt, and their work stands when it comes back" {
  with_server(() => {
    first_key = install(operator(), "m1")
    _ = upload(first_key, [scenes.february("r1", 5)])
    scenes.pass_cutoff(february_cutoff)
    closed = scenes.invoice(operator(), "2027-02")

    scenes.pass_cutoff("2037-03-10T00:00:00Z")
    olga = operator()
    _ = scenes.hire(olga, "bea")
    meters = [scenes.rotate(olga, "m1"), install(olga, "m2")]
    expect scenes.invoice(scenes.log_in("bea"), "2027-02") == closed
    expect upload(first_key, [scenes.march("r2")]).status() == 401

    move_clock_to("2027-03-04T00:00:00Z")
    for meter in meters {
      expect scenes.outcomes(upload(meter, [scenes.march("r2")])) == ["counted"]
    }

    expect scenes.log_in("bea").get("/meters/m1").int_at("balance.unbilled") == 5
  })
}
