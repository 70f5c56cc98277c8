import server/scenarios { kill, start }
import ./samples { february_cutoff, march_cutoff }
import ./scenes {
  february, install, invoice, january, march, operator, pass_cutoff, upload, with_server,
}

with scenarios

test "an invoice shows adjustments apart, and never changes" {
  with_server(() => {
    olga = operator()
    (m1, m2) = (install(olga, "m1", "ann"), install(olga, "m2", "bo"))
    _ = upload(m2, [february("a", 1), february("b", 20), february("a", 1), march("c", 300)])
    _ = upload(m1, [february("a", 4), january("b", 50)])
    pass_cutoff(february_cutoff)
    closed = invoice(olga, "2027-02")
    expect closed == [
      "period,kind,customer,meter,quantity,usage_period,record,used_at",
      "2027-02,usage,ann,m1,4,2027-02,,",
      "2027-02,usage,bo,m2,21,2027-02,,",
      "2027-02,adjustment,ann,m1,50,2027-01,b,2027-01-20T00:00:00.000Z",
    ]

    _ = upload(m2, [february("b", 20), february("d", 600)])
    _ = upload(install(operator(), "m3", "bo"), [february("a", 7)])
    kill()
    start([])
    expect invoice(olga, "2027-02") == closed

    pass_cutoff(march_cutoff)
    expect invoice(operator(), "2027-03")[1..] == [
      "2027-03,usage,bo,m2,300,2027-03,,",
      "2027-03,usage,bo,m3,0,2027-03,,",
      "2027-03,adjustment,bo,m2,600,2027-02,d,2027-02-20T00:00:00.000Z",
      "2027-03,adjustment,bo,m3,7,2027-02,a,2027-02-20T00:00:00.000Z",
    ]
  })
}

test "only a period that this service has closed has an invoice" {
  with_server(() => {
    olga = operator()
    expect olga.get("/periods/2027-02/invoice.csv").status() == 409
    expect olga.get("/periods/2031-01/invoice.csv").status() == 409
    expect olga.get("/periods/2027-01/invoice.csv").status() == 404
    expect olga.get("/periods/2027-13/invoice.csv").status() == 404

    pass_cutoff(february_cutoff)
    empty = olga.get("/periods/2027-02/invoice.csv")
    expect empty.header("content-type") == "text/csv; charset=utf-8"
    expect empty.header("content-disposition").contains("invoice-2027-02.csv")
    expect invoice(olga, "2027-02").size == 1
  })
}

test "an invoice of many pages has each line once, past a long run of meters with none" {
  set_time_limit(5m)
  with_server(() => {
    olga = operator()
    var usage = List<Text>(), adjustments = List<Text>()
    busy = rows_per_read + 1
    idle = 2 * rows_per_read + 1
    for number in 0..=busy + idle {
      id = "m{number.zero_pad(4)}"
      if busy <= number < busy + idle {
        expect scenes.register(olga, id, "idle").status() == 201
        continue
      }

      // A meter's adjustments have the same time, and a page can end between two of them.
      records = [february("a", number), january("b", number + 1), january("c", 0), january("d", 2)]
      expect upload(install(olga, id, "c{number}"), records).status() == 200
      usage.push("2027-02,usage,c{number},{id},{number},2027-02,,")
      for late in records[1..] {
        used = "2027-01,{late.id},2027-01-20T00:00:00.000Z"
        adjustments.push("2027-02,adjustment,c{number},{id},{late.quantity},{used}")
      }
    }

    pass_cutoff(february_cutoff)
    expect invoice(olga, "2027-02")[1..] == usage + adjustments
  })
}
