// Reads a closed period's invoice a page at a time: each meter's usage, and then each adjustment.
import ./calendar { Period }
import ./meter { Total }
import ./names { CustomerId, MeterId, RecordId }
import ./record { Reading }
import ./state { State }

pub data UsageLine { meter: MeterId, customer: CustomerId, total: Total }

pub data AdjustmentLine {
  meter: MeterId,
  customer: CustomerId,
  id: RecordId,
  reading: Reading,
  used_in: Period,
}

// Adjustments come in this order, which is that of their index.
pub type Position = (MeterId, Moment, RecordId)

pub fn AdjustmentLine.position(self) -> Position { (@meter, @reading.at, @id) }

pub type Section = usage(after: MeterId?) | adjustments(cursor: Text, after: Position?)

// Where a page starts. `unlisted` is how much the totals so far have in adjustments, less the
// adjustment lines so far.
pub data Place { section: Section = :usage(none), unlisted: Int = 0 }

// `next` is none on the last page. Any page may be empty.
pub data Page { usage: List<UsageLine> = [], adjustments: List<AdjustmentLine> = [], next: Place? }

pub type PageSize = Int where 1 <= it

// How the adjustments that were read disagree with the records or the totals. Only a bug or damaged
// data can cause one.
pub type Mismatch = stray_record | repeated_or_out_of_order | wrong_sum

pub fn read_page(state: State, period: Period, place: Place, size: PageSize) -> Page {
  match place.section {
    :usage(after) => usage_page(state, period, after, place.unlisted, size)
    :adjustments(cursor, after) =>
      adjustment_page(state, period, cursor, after, place.unlisted, size)
  }
}

// This pages by the meters' ids, since a proof doesn't know which rows `page` puts on which page.
fn usage_page(
  state: State,
  period: Period,
  after: MeterId?,
  unlisted: Int,
  size: PageSize,
) -> Page {
  rows = state.meters.all().after(after).limit(size).to_list()
  usage = rows.filter_map(((id, meter)) => {
    UsageLine { meter: id, customer: meter.customer, total: try meter.totals.get(period) }
  })

  section: Section = if rows.size < size {
    :adjustments("", none)
  } else {
    :usage(rows[size - 1].0)
  }

  Page {
    usage,
    next: Place { section, unlisted: unlisted + usage.sum(it => it.total.adjustments) },
  }
}

// A proof knows nothing of an index on disk, so this checks what it gives.
fn adjustment_page(
  state: State,
  period: Period,
  cursor: Str,
  after: Position?,
  unlisted: Int,
  size: PageSize,
) -> Page {
  rows = state.records.all_by(it => it.adjustments).under(period)
  page = rows.page<AdjustmentLine>(cursor, size, ((meter, id), record) => {
    if record.billed_in != period or not record.is_adjustment() { fail Mismatch.stray_record }

    customer =
      state.meters.read(meter, it => copy it.customer) else panic("a meter is never removed")
    AdjustmentLine { meter, customer, id, reading: record.reading, used_in: record.period }
  })

  var last = after, left = unlisted
  for line in page.items {
    if last is some(previous) and line.position() <= previous {
      fail Mismatch.repeated_or_out_of_order
    }

    last = line.position()
    left -= line.reading.quantity
  }

  if page.next is none and left != 0 { fail Mismatch.wrong_sum }
  next = page.next.map(rest => Place { section: :adjustments(rest, last), unlisted: left })
  Page { adjustments: page.items, next }
}
