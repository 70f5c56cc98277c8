import server/scenarios { kill, move_clock, start, wait }
import ./scenes { move_clock_to, operator, with_server }

with scenarios

test "a period closes by itself at its cutoff, and stays closed" {
  with_server(() => {
    olga = operator()
    expect olga.get("/periods").json_at("periods")
      == `[{"period":"2027-02","is_closed":false,"cutoff":"2027-03-03T00:00:00.000Z"}]`

    move_clock_to("2027-03-02T23:59:50Z")
    wait(9s)
    expect olga.get("/periods").json_at("periods.0.is_closed") == "false"
    wait(2s)
    closed = olga.get("/periods")
    expect closed.json_at("periods.0.is_closed") == "true"
    expect closed.text_at("periods.1.cutoff") == "2027-04-03T00:00:00.000Z"

    kill()
    move_clock(-24h)
    start([])
    expect olga.get("/periods").body == closed.body
  })
}

test "CUTOFF_HOURS moves the cutoff of an open period" {
  with_server(() => {
    olga = operator()
    kill()
    start(["CUTOFF_HOURS=12"])
    expect olga.get("/periods").text_at("periods.0.cutoff") == "2027-03-01T12:00:00.000Z"

    kill()
    start(["CUTOFF_HOURS=0"])
    expect olga.get("/periods").json_at("periods.0.is_closed") == "true"
  })
}

test "a longer CUTOFF_HOURS keeps a period open whose cutoff passed while the server was down" {
  with_server(() => {
    kill()
    move_clock(48h)
    start(["CUTOFF_HOURS=72"])
    expect operator().get("/periods").json_at("periods")
      == `[{"period":"2027-02","is_closed":false,"cutoff":"2027-03-04T00:00:00.000Z"}]`
  })
}
