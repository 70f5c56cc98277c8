// A closed period's invoice lines, as CSV: each meter's usage, then each adjustment, and then each
// late correction.
import csv
import error
import server/http { Request }
import server/sheets
import server/verbs { Verbs }
import ./access { Reader }
import ./calendar { Period }
import ./invoice_pages {
  AdjustmentLine, CorrectionLine, Mismatch, Place, RowsPerRead, UsageLine, read_page,
}
import ./state { database }

pub fn add_routes(edit router: http.Router<Text>) {
  router.stream("GET /periods/:period/invoice.csv", download)
}

type Row = List<Text>

const header: Row = [
  "period", "kind", "customer", "meter", "quantity", "usage_period", "record", "used_at",
]

const rows_per_read: RowsPerRead = 1_000

// An invoice may have millions of lines, so it's read and sent a page at a time. The pages agree
// with each other because nothing in a closed period changes.
fn download(_: Reader, edit out: http.Stream, request: Request, period: Period) {
  database.read(request, state => {
    if not state.calendar.is_closed(period) {
      fail error.conflict("that period is still open", code: "period_open")
    }

    _ = error.found(state.calendar.periods.get(period))
  })

  response = http.bytes(200, sheets.content_type, []).as_attachment("invoice-{period}.csv")
  out.send_with(response, to => {
    // A sheet for people would put a ' before many ids. No cell here can be a formula, since the
    // only texts from outside are Names.
    var sheet = csv.Writer.for_programs(',')
    sheet.write_row(header)
    var place = Place {}
    loop {
      page = database.read(
        request,
        state => read_page(state, period, place, rows_per_read),
      ) catch Mismatch(why) {
        // This cuts the download short, which is better than billing from it.
        fail error.other("the adjustments of {period} are wrong: {why.name}")
      }

      for line in page.usage { sheet.write_row(usage_row(period, line)) }
      for line in page.adjustments { sheet.write_row(adjustment_row(period, line)) }
      for line in page.corrections { sheet.write_row(correction_row(period, line)) }
      to.add(sheet.take_text())
      place = page.next else break
    }
  })
}

fn usage_row(period: Period, line: UsageLine) -> Row {
  ["{period}", "usage", line.customer, line.meter, "{line.total.usage}", "{period}", "", ""]
}

fn adjustment_row(period: Period, line: AdjustmentLine) -> Row {
  AdjustmentLine { meter, customer, id, reading, used_in } = line
  ["{period}", "adjustment", customer, meter, "{reading.quantity}", "{used_in}", id, "{reading.at}"]
}

fn correction_row(period: Period, line: CorrectionLine) -> Row {
  CorrectionLine { meter, customer, id, difference, used_at, used_in, .. } = line
  ["{period}", "correction", customer, meter, "{difference}", "{used_in}", id, "{used_at}"]
}
