import server/scenarios { kill }
import ./scenes {
  Usage, install, move_clock_to, operator, outcomes, refusal_lines, start_with, upload,
  with_new_data,
}

with scenarios

fn r1() -> Usage { Usage { id: "r1", at: "2027-02-27T00:00:00Z", quantity: 5 } }
fn r2() -> Usage { Usage { id: "r2", at: "2027-03-04T00:00:00Z", quantity: 7 } }

test "staff see each sending of a record that's too early, and it changes no bill" {
  with_new_data(() => {
    start_with("")
    olga = operator()
    _ = scenes.hire(olga, "bea")
    (m1, m2) = (install(olga, "m1", "ann"), install(olga, "m2", "bo"))
    expect outcomes(upload(m1, [r1(), r2()])) == ["counted", "too_early"]
    move_clock_to("2027-03-02T00:00:00Z")
    expect outcomes(upload(m1, [r2(), r1(), r2()])) == ["too_early", "merged", "too_early"]
    expect outcomes(upload(m2, [r1()])) == ["counted"]

    kill()
    start_with("")
    seen = scenes.log_in("bea").get("/refusals")
    expect refusal_lines(seen) == ["m1 ann 3 0"] and seen.json_at("next") == "null"
    expect seen.text_at("refusals.0.last_at").starts_with("2027-03-02T00:00:00")
    expect seen.text_at("refusals.0.last_reason")
      == "r2 is dated 2027-03-04T00:00:00.000Z, which is over 24 hours ahead"
    expect olga.get("/meters/m1").int_at("balance.unbilled") == 5

    move_clock_to("2027-03-04T00:00:00Z")
    expect outcomes(upload(m1, [r2()])) == ["counted"]
    expect olga.get("/refusals").body == seen.body
  })
}
