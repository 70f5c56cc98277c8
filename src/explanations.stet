// Tells staff why a record was counted, merged or deferred, and lists the conflicts.
import error
import json { Json }
import server/http { Request }
import server/verbs { Verbs }
import ./access { Reader }
import ./calendar { Calendar, Period }
import ./names { MeterId, RecordId }
import ./outcome { Outcome }
import ./paging { Paging }
import ./record { Record, ResendKey, Resends }
import ./state { database }

pub fn add_routes(edit router: http.Router<Text>) {
  router.read("GET /meters/:meter/records", list_records)
  router.read("GET /meters/:meter/records/:id", explain)
  router.read("GET /conflicts", list_conflicts)
}

data RecordView is Json {
  id: Text,
  at: Moment,
  quantity: Int,
  standing_quantity: Int,
  corrections: Int,
  period: Period,
  billed_in: Period,
  received_at: Moment,
  key_id: Text,
  outcome: Literal,
  why: Text,
}

fn RecordView.of(id: Str, record: Record, calendar: Calendar) -> RecordView {
  RecordView {
    id,
    at: record.reading.at,
    quantity: record.reading.quantity,
    standing_quantity: record.standing_quantity(),
    corrections: record.corrections(),
    period: record.period,
    billed_in: record.billed_in,
    received_at: record.received_at,
    key_id: record.key_id,
    outcome: Outcome.of_record(record).word(),
    why: why_billed(record, calendar),
  }
}

fn why_billed(record: Record, calendar: Calendar) -> Text {
  if not record.is_adjustment() {
    return "It first arrived while its period, {record.period}, was open, so it is counted there."
  }

  closed = if calendar.periods.get(record.period) is some(:closed_at(moment)) {
    "at {moment}"
  } else {
    "before this service started"
  }

  "It first arrived after its period, {record.period}, had closed {closed}. "
    + "So it is an adjustment in {record.billed_in}, the earliest period that was open."
}

data ResendView is Json {
  meter: Text,
  id: Text,
  at: Moment,
  quantity: Int,
  record_at: Moment,
  standing_quantity: Int,
  key_id: Text,
  times: Int,
  first_received_at: Moment,
  last_received_at: Moment,
  outcome: Literal,
  settled: Bool,
  why: Text,
}

fn ResendView.of(
  key: (MeterId, RecordId, ResendKey),
  resends: Resends,
  first: Record,
) -> ResendView {
  (meter, id, sent) = key
  ResendView {
    meter,
    id,
    at: sent.at,
    quantity: sent.quantity,
    record_at: first.reading.at,
    standing_quantity: first.standing_quantity(),
    key_id: sent.key_id,
    times: resends.times,
    first_received_at: resends.first_at,
    last_received_at: resends.last_at,
    outcome: Outcome.of_resend(resends).word(),
    settled: resends.settled_by is not none,
    why: why_not_counted(sent, resends, first),
  }
}

fn why_not_counted(sent: ResendKey, resends: Resends, first: Record) -> Text {
  if resends.is_conflict {
    what_followed: Text = if resends.settled_by is some(number) {
      "Staff settled this conflict in correction {number} of that record."
    } else {
      why_unsettled(sent, first)
    }

    return "The meter had already used this id for {first.reading.quantity} at {first.reading.at}. "
      + what_followed
  }

  key = if sent.key_id == first.key_id { "the same key" } else { "an earlier key" }
  "The meter had already sent this record under {key}, so it is not counted again."
}

fn why_unsettled(sent: ResendKey, first: Record) -> Text {
  billed: Text = if first.corrections() == 0 {
    "That record stands, and this one is not billed."
  } else {
    "Staff have corrected the record, so {first.standing_quantity()} is billed for it now. "
      + "The conflict isn't settled."
  }

  if sent.at == first.reading.at { return billed }

  "{billed} The times differ, so it may be separate usage, "
    + "which is billed only if a correction adds it to that record."
}

data Explanation { record: RecordView, resends: List<ResendView>, next: Text? }
Explanation is Json { writes_null = true }

fn explain(
  _: Reader,
  request: Request,
  meter: MeterId,
  id: RecordId,
  paging: Paging,
) -> Explanation {
  database.read(request, state => {
    record = error.found(state.records.get((meter, id)))
    rows = state.resends.all().under((meter, id))
    page =
      rows.page(paging.from, paging.limit, (key, resends) => ResendView.of(key, resends, record))
    Explanation {
      record: RecordView.of(id, record, state.calendar),
      resends: page.items,
      next: page.next,
    }
  })
}

data RecordPage { records: List<RecordView>, next: Text? }
RecordPage is Json { writes_null = true }

fn list_records(_: Reader, request: Request, meter: MeterId, paging: Paging) -> RecordPage {
  database.read(request, state => {
    _ = error.found(state.meters.get(meter))
    page = state.records.all().under(meter).page(paging.from, paging.limit, ((_, id), record) => {
      RecordView.of(id, record, state.calendar)
    })

    RecordPage { records: page.items, next: page.next }
  })
}

data ConflictPage { conflicts: List<ResendView>, next: Text? }
ConflictPage is Json { writes_null = true }

// A conflict may be real usage that nobody is billed for, so staff see each until it's settled,
// newest first.
fn list_conflicts(_: Reader, request: Request, paging: Paging) -> ConflictPage {
  database.read(request, state => {
    rows = state.resends.all_by(it => it.conflicts).reversed()
    page = rows.page(paging.from, paging.limit, (key, resends) => {
      first = state.records.get((key.0, key.1)) else panic("a resend follows its record")
      ResendView.of(key, resends, first)
    })

    ConflictPage { conflicts: page.items, next: page.next }
  })
}
