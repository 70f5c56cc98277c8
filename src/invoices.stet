// A closed period's invoice lines, as CSV: each meter's usage, and then each adjustment.
import csv
import error
import server/exports
import server/http
import server/sheets
import server/verbs { Verbs }
import ./access { Reader }
import ./calendar { Period }
import ./record { Reading }
import ./state { State, database }

pub fn add_routes(edit router: http.Router<Text>) {
  router.with(exports.long, group => group.stream("GET /periods/:period/invoice.csv", download))
}

fn download(reader: Reader, edit out: http.Stream, period: Period) {
  state = database.state()

  // An open period's lines can still change, so nobody should be billed from them.
  if not state.calendar.is_closed(period) {
    fail error.conflict("that period is still open", code: "period_open")
  }

  _ = error.found(state.calendar.periods.get(period))

  // A sheet for people would put a ' before many ids. No cell here can be a formula, since the only
  // texts from outside are Names.
  var sheet = csv.Writer.for_programs(',')
  sheet.write_row([
    "period", "kind", "customer", "meter", "quantity", "usage_period", "record", "used_at",
  ])
  sheets.send(
    database.upload_folder().path,
    reader.id,
    exports.File { name: "invoice-{period}.csv" },
    sheet,
    state,
    (snapshot, rows) => add_lines(snapshot, period, edit rows),
    () => database.members().get(reader.id) is not none,
    edit out,
  )
}

fn add_lines(state: State, period: Period, edit rows: sheets.Rows) {
  rows.of(state.meters.all(), (id, meter, sheet) => {
    total = meter.totals.get(period) else return
    sheet.write_row(["{period}", "usage", meter.customer, id, "{total.usage}", "{period}", "", ""])
  })

  adjustments = state.records.all_by(it => it.adjustments).under(period)
  rows.of(adjustments, ((meter, id), record, sheet) => {
    customer =
      state.meters.read(meter, found => copy found.customer) else panic("a meter is never removed")
    Reading { at, quantity } = record.reading
    sheet.write_row([
      "{period}",
      "adjustment",
      customer,
      meter,
      "{quantity}",
      "{record.period}",
      id,
      "{at}",
    ])
  })
}
