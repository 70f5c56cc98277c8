// A closed period's invoice lines, as CSV: each meter's usage, and then each adjustment.
import csv
import error
import server/http { Request }
import server/sheets
import server/store
import server/verbs { Verbs }
import ./access { Reader }
import ./calendar { Period }
import ./state { State, database }

pub fn add_routes(edit router: http.Router<Text>) {
  router.stream("GET /periods/:period/invoice.csv", download)
}

type Line = List<Text>

const header: Line = [
  "period", "kind", "customer", "meter", "quantity", "usage_period", "record", "used_at",
]

const lines_per_read = 1_000

type Section = usage | adjustments

// An invoice may have millions of lines, so it's read and sent a page at a time. The pages agree
// with each other because nothing in a closed period changes.
fn download(_: Reader, edit out: http.Stream, request: Request, period: Period) {
  database.read(request, state => {
    if not state.calendar.is_closed(period) {
      fail error.conflict("that period is still open", code: "period_open")
    }

    _ = error.found(state.calendar.periods.get(period))
  })

  response = http.bytes(200, sheets.content_type, []).as_attachment("invoice-{period}.csv")
  out.send_with(response, to => {
    // A sheet for people would put a ' before many ids. No cell here can be a formula, since the
    // only texts from outside are Names.
    var sheet = csv.Writer.for_programs(',')
    sheet.write_row(header)
    for section in Section.all {
      var cursor = ""
      loop {
        page = database.read(request, state => match section {
          :usage => usage_lines(state, period, cursor)
          :adjustments => adjustment_lines(state, period, cursor)
        })

        for line in page.items { sheet.write_row(line) }
        to.add(sheet.take_text())
        cursor = page.next else break
      }
    }
  })
}

fn usage_lines(state: State, period: Period, cursor: Str) -> store.Page<Line> {
  state.meters.all().page<Line>(cursor, lines_per_read, (id, meter) => {
    total = try meter.totals.get(period)
    ["{period}", "usage", meter.customer, id, "{total.usage}", "{period}", "", ""]
  })
}

fn adjustment_lines(state: State, period: Period, cursor: Str) -> store.Page<Line> {
  rows = state.records.all_by(it => it.adjustments).under(period)
  rows.page<Line>(cursor, lines_per_read, ((meter, id), record) => {
    customer =
      state.meters.read(meter, it => copy it.customer) else panic("a meter is never removed")
    (quantity, at) = (record.reading.quantity, record.reading.at)
    ["{period}", "adjustment", customer, meter, "{quantity}", "{record.period}", id, "{at}"]
  })
}
