import server/scenarios
import ./scenes { hire, operator, try_login, with_server }

with scenarios

test "billing staff can't do an operator's work" {
  with_server(() => {
    olga = operator()
    id = hire(olga, "bea")
    bea = scenes.log_in("bea")
    expect scenes.register(bea, "m1", "ann").status() == 403
    expect bea.post("/staff", `{"name":"eve","password":"eve password"}`).status() == 403
    expect bea.get("/staff").status() == 403
    expect bea.delete("/staff/{id}").status() == 403
    expect olga.get("/staff").int_at("staff.size") == 2
  })
}

test "someone who is removed loses access, and the last operator stays" {
  with_server(() => {
    olga = operator()
    id = hire(olga, "bea")
    bea = scenes.log_in("bea")
    expect olga.delete("/staff/{id}").status() == 204
    expect olga.delete("/staff/{id}").status() == 404
    expect bea.post("/logout", "").status() == 401
    expect try_login("bea", "bea password").status() == 401

    own_id = olga.get("/staff").text_at("staff.0.id")
    expect olga.delete("/staff/{own_id}").status() == 409
  })
}

test "staff can replace the password that they were given" {
  with_server(() => {
    _ = hire(operator(), "bea")
    change = `{"password":"bea password","new_password":"her own secret"}`
    expect scenes.log_in("bea").post("/password", change).status() == 200
    expect try_login("bea", "bea password").status() == 401
    expect try_login("bea", "her own secret").status() == 200
  })
}

test "logging out ends that login for good, and no other" {
  scenes.with_m1_and_bea((_, first) => {
    second = scenes.log_in("bea")
    expect first.post("/logout", "").status() == 204
    expect first.get("/meters").status() == 401 and second.get("/meters").status() == 200

    scenarios.kill()
    scenes.start_again()
    expect first.get("/meters").status() == 401 and second.get("/meters").status() == 200
  })
}

test "a key outlasts the operator who issued it" {
  with_server(() => {
    olga = operator()
    (id, meter) = (olga.get("/staff").text_at("staff.0.id"), scenes.install(olga, "m1"))
    scenarios.start(["OPERATOR_NAME=otto", "OPERATOR_PASSWORD=otto password"])
    expect scenes.log_in("otto").delete("/staff/{id}").status() == 204
    expect olga.post("/meters/m1/key/rotate", "").status() == 401
    expect scenes.outcomes(scenes.upload(meter, [scenes.february("a")])) == ["counted"]
  })
}
