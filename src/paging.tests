import server/scenarios
import ./scenes { february, upload, with_m1_and_bea }

with scenarios

test "a page has 100 items, unless its limit is from 1 to 1,000" {
  with_m1_and_bea((m1, bea) => {
    _ = upload(m1, List.filled_by(101, i => february("r{i.zero_pad(3)}")))
    first = bea.get("/meters/m1/records")
    expect first.int_at("records.size") == 100 and first.text_at("records.99.id") == "r099"

    second = bea.get("/meters/m1/records?from={first.text_at("next")}")
    expect scenes.field_lines(second, "records", ["id"]) == ["r100"]
    expect second.json_at("next") == "null"
    expect bea.get("/meters/m1/records?limit=1000").int_at("records.size") == 101

    for path in ["/meters/m1/records", "/meters", "/conflicts", "/corrections", "/refusals"] {
      for limit in [0, 1_001] { expect bea.get("{path}?limit={limit}").status() == 400 }
    }
  })
}
