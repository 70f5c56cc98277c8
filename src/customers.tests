import server/scenarios { TestClient, kill }
import ./samples { at, february_cutoff, march_cutoff, month }
import ./scenes {
  Usage, change_customer, correct, fix, install, invoice, move_clock_to, operator, outcomes,
  pass_cutoff, r1, upload, with_m1_and_bea,
}

with scenarios

fn customer_of(meter: Str) -> Text { operator().get("/meters/{meter}").text_at("customer") }

// Passes the cutoff, and returns the lines of the period's invoice.
fn lines_at(cutoff: Str, period: Str) -> List<Text> {
  pass_cutoff(cutoff)
  invoice(operator(), period)[1..]
}

test "a meter's open usage goes to its new customer, and a resend still counts once" {
  with_m1_and_bea((m1, bea) => {
    _ = upload(m1, [r1(100)])
    reply = change_customer(operator(), "m1", "bob")
    expect reply.status() == 200 and reply.body == `{"id":"m1","customer":"bob"}`
    expect bea.get("/meters").text_at("meters.0.customer") == "bob"
    expect customer_of("m1") == "bob" and bea.get("/meters/m1").int_at("balance.unbilled") == 100

    expect outcomes(upload(m1, [r1(100)])) == ["merged"]
    r2 = Usage { id: "r2", at: "2027-02-28T00:00:00Z", quantity: 30 }
    expect outcomes(upload(m1, [r2])) == ["counted"]
    expect lines_at(february_cutoff, "2027-02") == ["2027-02,usage,bob,m1,130,2027-02,,"]
  })
}

test "pending adjustments and corrections go to the new customer" {
  with_m1_and_bea((m1, bea) => {
    _ = upload(m1, [Usage { id: "r0", at: "2027-01-15T08:00:00Z", quantity: 9 }])
    _ = correct(bea, "m1", [fix("r0", 1, 4)])
    expect bea.get("/meters/m1").int_at("balance.pending_adjustments") == 4
    expect change_customer(operator(), "m1", "bob").status() == 200
    expect bea.get("/meters/m1").int_at("balance.pending_adjustments") == 4
    expect bea.get("/meters/m1/records/r0/corrections").int_at("corrections.size") == 1
    expect lines_at(february_cutoff, "2027-02") == [
      "2027-02,usage,bob,m1,0,2027-02,,",
      "2027-02,adjustment,bob,m1,9,2027-01,r0,2027-01-15T08:00:00.000Z",
      "2027-02,correction,bob,m1,-5,2027-01,r0,2027-01-15T08:00:00.000Z",
    ]
  })
}

test "the last of several changes outlasts a crash, and moves no other meter" {
  with_m1_and_bea((m1, _) => {
    olga = operator()
    _ = upload(m1, [r1(100)])
    _ = upload(install(olga, "m2"), [r1(7)])
    for customer in ["bob", "bob", "cy"] {
      expect change_customer(olga, "m1", customer).status() == 200
    }

    kill()
    scenes.start_again()
    expect customer_of("m1") == "cy" and customer_of("m2") == "ann"
    expect lines_at(february_cutoff, "2027-02")
      == ["2027-02,usage,cy,m1,100,2027-02,,", "2027-02,usage,ann,m2,7,2027-02,,"]
  })
}

test "a refused change moves nothing, and isn't among the meter's refusals" {
  with_m1_and_bea((m1, bea) => {
    olga = operator()
    expect change_customer(bea, "m1", "bob").status() == 403
    expect change_customer(m1, "m1", "bob").status() == 401
    for meter in ["m1", "m9", "-1"] {
      expect olga.post("/meters/{meter}/customer", `{}`).status() == 400
      expect change_customer(olga, meter, "").status() == 400
      expect change_customer(olga, meter, "b b").status() == 400
      expect change_customer(olga, meter, "b".repeat(65)).status() == 400
    }

    for meter in ["m9", "-1"] { expect change_customer(olga, meter, "bob").status() == 404 }
    expect customer_of("m1") == "ann" and bea.get("/refusals").int_at("refusals.size") == 0
  })
}

test "a meter with no key can move, and its refusals go with it" {
  with_m1_and_bea((m1, bea) => {
    olga = operator()
    future = Usage { id: "r1", at: "2027-03-10T00:00:00Z", quantity: 5 }
    expect outcomes(upload(m1, [future])) == ["too_early"]
    expect olga.delete("/meters/m1/key").status() == 204
    expect change_customer(olga, "m1", "bob").status() == 200
    expect bea.get("/meters").json_at("meters.0.key") == "null"
    expect scenes.refusal_lines(bea.get("/refusals")) == ["m1 bob 1 0"]
  })
}

fn is_in_doubt(by: TestClient, meter: Str, customer: Str) -> Bool {
  reply = change_customer(by, meter, customer)
  reply.status() == 503 and reply.text_at("error") == "clock_in_doubt"
}

test "no meter moves until the clock's doubt has ended" {
  with_m1_and_bea((m1, _) => {
    scenes.go_down_until_may_10()
    olga = operator()
    for meter in ["m1", "m9", "-1"] {
      for customer in ["bob", "ann", ""] { expect is_in_doubt(olga, meter, customer) }
    }

    expect customer_of("m1") == "ann"
    expect scenes.close_through(olga, "2027-04").status() == 200
    expect change_customer(olga, "m1", "bob").status() == 200
    expect upload(m1, [r1(100)]).json_at("results.0")
      == `{"id":"r1","outcome":"deferred","billed_in":"2027-05"}`
    expect lines_at("2027-06-03T00:00:00Z", "2027-05") == [
      "2027-05,usage,bob,m1,0,2027-05,,",
      "2027-05,adjustment,bob,m1,100,2027-02,r1,2027-02-27T08:00:00.000Z",
    ]
  })
}

test "a change is refused if the clock jumps while it waits for its turn" {
  with_m1_and_bea((_, _) => {
    olga = scenes.set_clock(:just_jumped)
    expect olga.get("/periods").json_at("clock_in_doubt") == "false"
    expect is_in_doubt(olga, "m1", "bob") and customer_of("m1") == "ann"
  })
}

test "every line of a closed invoice keeps its customer, however the meter moves on" {
  with_m1_and_bea((m1, bea) => {
    _ = upload(m1, [r1(100), scenes.january("r0", 9)])
    _ = correct(bea, "m1", [fix("r0", 1, 4)])
    february = lines_at(february_cutoff, "2027-02")
    expect february == [
      "2027-02,usage,ann,m1,100,2027-02,,",
      "2027-02,adjustment,ann,m1,9,2027-01,r0,2027-01-20T00:00:00.000Z",
      "2027-02,correction,ann,m1,-5,2027-01,r0,2027-01-20T00:00:00.000Z",
    ]

    for customer in ["cy", "bob"] {
      expect change_customer(operator(), "m1", customer).status() == 200
    }

    _ = correct(operator(), "m1", [fix("r1", 1, 90)])
    march = lines_at(march_cutoff, "2027-03")
    expect march == [
      "2027-03,usage,bob,m1,0,2027-03,,",
      "2027-03,correction,bob,m1,-10,2027-02,r1,2027-02-27T08:00:00.000Z",
    ]

    expect change_customer(operator(), "m1", "ann").status() == 200
    kill()
    scenes.start_again()
    olga = operator()
    expect invoice(olga, "2027-02")[1..] == february and invoice(olga, "2027-03")[1..] == march
  })
}

test "a change is too late from the instant of the cutoff, though the job hasn't run" {
  var state = samples.new_state()
  _ = move_meter(edit state, "m1", "bob", at(february_cutoff) - 1us)
  _ = move_meter(edit state, "m1", "cy", at(february_cutoff))

  // Setting the clock back doesn't open February again.
  _ = move_meter(edit state, "m1", "di", at(february_cutoff) - 1h)
  expect state.meters.get("m1")?.customer_in(month("2027-02")) == "bob"
  expect state.meters.get("m1")?.customer_in(month("2027-03")) == "di"
}

test "a retry under an idempotency key doesn't undo a later change" {
  with_m1_and_bea((_, _) => {
    olga = operator()
    retrying = olga.with_header("idempotency-key", "k")
    expect change_customer(retrying, "m1", "bob").status() == 200
    expect change_customer(olga, "m1", "cy").status() == 200
    expect change_customer(retrying, "m1", "bob").status() == 200 and customer_of("m1") == "cy"
  })
}
