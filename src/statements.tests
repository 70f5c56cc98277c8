import server/scenarios
import ./samples { february_cutoff }
import ./scenes { february, install, january, march, operator, pass_cutoff, upload, with_server }

with scenarios

test "lifetime billed usage is the closed totals plus the pending adjustments" {
  with_server(() => {
    olga = operator()
    meter = install(olga, "m1")
    expect olga.get("/meters/m2").status() == 404

    _ = upload(meter, [march("a", 1), february("b", 20), january("c", 300)])
    expect olga.get("/meters/m1").json_at("balance")
      == `{"lifetime_billed":300,"closed_total":0,"pending_adjustments":300,"unbilled":21}`

    pass_cutoff(february_cutoff)
    _ = upload(meter, [february("b", 20), february("d", 4000)])
    statement = olga.get("/meters/m1")
    expect statement.json_at("balance")
      == `{"lifetime_billed":4320,"closed_total":320,"pending_adjustments":4000,"unbilled":1}`
    expect statement.json_at("periods.0")
      == `{"period":"2027-02","is_closed":true,"usage":20,"adjustments":300}`
    expect statement.json_at("periods.1")
      == `{"period":"2027-03","is_closed":false,"usage":1,"adjustments":4000}`
  })
}
