// Reads a closed period's invoice a page at a time: each meter's usage, and then each adjustment.
import ./calendar { Period }
import ./meter { Total }
import ./names { CustomerId, MeterId, RecordId }
import ./record { Reading }
import ./state { State }

pub data UsageLine { meter: MeterId, customer: CustomerId, total: Total }

pub data AdjustmentLine {
  meter: MeterId,
  customer: CustomerId,
  id: RecordId,
  reading: Reading,
  used_in: Period,
}

// Adjustments come in this order, which is that of their index.
pub type Position = (MeterId, Moment, RecordId)

pub fn AdjustmentLine.position(self) -> Position { (@meter, @reading.at, @id) }

pub type Section = usage(after: MeterId?) | adjustments(cursor: Text, after: Position?)

// Where a page starts. `unlisted` is how much the totals so far have in adjustments, less the
// adjustment lines so far.
pub data Place { section: Section = :usage(none), unlisted: Int = 0 }

// `next` is none on the last page. Any page may be empty.
pub data Page { usage: List<UsageLine> = [], adjustments: List<AdjustmentLine> = [], next: Place? }

pub type PageSize = Int where 1 <= it

// How the adjustments that were read disagree with the records or the totals. Only a bug or damaged
// data can cause one.
pub type Mismatch = stray_record | repeated_or_out_of_order | wrong_sum

pub fn read_page(state: State, period: Period, place: Place, size: PageSize) -> Page {
  claim if succeeds { is_page_at(result, state, period, place) }

  match place.section {
    :usage(after) => usage_page(state, period, after, place.unlisted, size)
    :adjustments(cursor, after) =>
      adjustment_page(state, period, cursor, after, place.unlisted, size)
  }
}

// This pages by the meters' ids, since a proof doesn't know which rows `page` puts on which page.
fn usage_page(
  state: State,
  period: Period,
  after: MeterId?,
  unlisted: Int,
  size: PageSize,
) -> Page {
  claim are_true_usage(result.usage, state, period)
  claim is_usage_page(result, state, period, after, unlisted)

  rows = state.meters.all().after(after).limit(size).to_list()
  prove every j in 0..rows.size {
    follows(rows[j].0, after) and every i in 0..j { rows[i].0 < rows[j].0 }
  }

  var usage = List<UsageLine>()
  for done, (id, meter) in rows {
    invariant are_true_usage(usage, state, period)
    invariant every line in usage {
      follows(line.meter, after) and done > 0 and line.meter <= rows[done - 1].0
    }

    invariant every i in 0..done {
      if rows[i].1.totals.has(period) { usage.any(it => it.meter == rows[i].0) }
    }

    total = meter.totals.get(period) else continue
    usage.push(UsageLine { meter: id, customer: meter.customer, total })
  }

  section: Section = if rows.size < size {
    :adjustments("", none)
  } else {
    :usage(rows[size - 1].0)
  }

  Page {
    usage,
    next: Place { section, unlisted: unlisted + usage.sum(it => it.total.adjustments) },
  }
}

// A proof knows nothing of an index on disk, so this checks what it gives.
fn adjustment_page(
  state: State,
  period: Period,
  cursor: Str,
  after: Position?,
  unlisted: Int,
  size: PageSize,
) -> Page {
  claim if succeeds { are_true_adjustments(result.adjustments, state, period) }
  claim if succeeds { is_adjustment_page(result, after, unlisted) }

  rows = state.records.all_by(it => it.adjustments).under(period)
  page = rows.page<AdjustmentLine>(cursor, size, ((meter, id), record) => {
    if record.billed_in != period or not record.is_adjustment() { fail Mismatch.stray_record }
    customer = state.meters.read(meter, it => copy it.customer) else fail Mismatch.stray_record
    AdjustmentLine { meter, customer, id, reading: record.reading, used_in: record.period }
  })

  var last = after, left = unlisted
  for done, line in page.items {
    invariant left == unlisted - page.items[..done].sum(it => it.reading.quantity)
    invariant last == if done == 0 { after } else { some(page.items[done - 1].position()) }
    invariant every j in 0..done {
      follows(page.items[j].position(), after)
        and every i in 0..j { page.items[i].position() < page.items[j].position() }
    }

    if last is some(previous) and line.position() <= previous {
      fail Mismatch.repeated_or_out_of_order
    }

    last = line.position()
    left -= line.reading.quantity
  }

  if page.next is none and left != 0 { fail Mismatch.wrong_sum }
  next = page.next.map(rest => Place { section: :adjustments(rest, last), unlisted: left })
  Page { adjustments: page.items, next }
}

pub spec fn is_page_at(page: Page, state: State, period: Period, place: Place) -> Bool {
  are_true_usage(page.usage, state, period)
    and are_true_adjustments(page.adjustments, state, period)
    and match place.section {
      :usage(after) => is_usage_page(page, state, period, after, place.unlisted)
      :adjustments(_, after) => is_adjustment_page(page, after, place.unlisted)
    }
}

// It has a line for just those meters from `after` to the next page that have a total.
spec fn is_usage_page(
  page: Page,
  state: State,
  period: Period,
  after: MeterId?,
  unlisted: Int,
) -> Bool {
  next = page.next else return false
  page.adjustments.is_empty()
    and next.unlisted == unlisted + page.usage.sum(it => it.total.adjustments)
    and (every line in page.usage { follows(line.meter, after) and is_read(line.meter, next) })
    and (every id: MeterId {
      if follows(id, after) and is_read(id, next) and state.total(id, period) is not none {
        page.usage.any(it => it.meter == id)
      }
    })
    and match next.section {
      :usage(last) => last is some(id) and follows(id, after)
      :adjustments(_, last) => last is none
    }
}

// Its lines come after those before it, and the last page leaves nothing unlisted.
spec fn is_adjustment_page(page: Page, after: Position?, unlisted: Int) -> Bool {
  page.usage.is_empty()
    and (every line in page.adjustments { follows(line.position(), after) })
    and (page.next?.unlisted else 0) == unlisted - page.adjustments.sum(it => it.reading.quantity)
    and if page.next is some(next) {
      next.section is :adjustments(_, last)
        and last
          == if page.adjustments.last() is some(line) { some(line.position()) } else { after }
    }
}

pub spec fn follows<K: Exact + Ordered>(key: K, after: K?) -> Bool {
  if after is some(last) { last < key } else { true }
}

// Whether the pages before `place` have been through this meter.
pub spec fn is_read(id: MeterId, place: Place?) -> Bool {
  if place?.section is some(:usage(after)) { not follows(id, after) } else { true }
}

// Each line has its meter's customer and total, and no meter has two.
pub spec fn are_true_usage(lines: [UsageLine], state: State, period: Period) -> Bool {
  (every line in lines {
    state.total(line.meter, period) == line.total and state.customer(line.meter) == line.customer
  })
    and every j in 0..lines.size {
      every i in 0..j { lines[i].meter < lines[j].meter }
    }
}

// Each line is a stored record that's an adjustment in this period, and no record has two.
pub spec fn are_true_adjustments(lines: [AdjustmentLine], state: State, period: Period) -> Bool {
  (every line in lines {
    state.records.row((line.meter, line.id)) is some(record)
      and record.billed_in == period
      and record.period < period
      and line.reading == record.reading
      and line.used_in == record.period
      and state.customer(line.meter) == line.customer
  })
    and every j in 0..lines.size {
      every i in 0..j { lines[i].position() < lines[j].position() }
    }
}
