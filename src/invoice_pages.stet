// Reads a closed period's invoice a page at a time: each meter's usage, then each adjustment, and
// then each late correction.
import ./calendar { Period }
import ./meter { Total }
import ./names { CustomerId, MeterId, RecordId }
import ./record { Reading }
import ./state { State }

pub data UsageLine { meter: MeterId, customer: CustomerId, total: Total }

pub data AdjustmentLine {
  meter: MeterId,
  customer: CustomerId,
  id: RecordId,
  reading: Reading,
  used_in: Period,
}

// Adjustments come in this order, which is that of their index.
pub type AdjustmentPosition = (MeterId, Moment, RecordId)

pub fn AdjustmentLine.position(self) -> AdjustmentPosition { (@meter, @reading.at, @id) }

pub data CorrectionLine {
  meter: MeterId,
  customer: CustomerId,
  id: RecordId,
  number: Int,
  difference: Int,
  used_at: Moment,
  used_in: Period,
}

// Corrections come in the same order, and then by number.
pub type CorrectionPosition = (MeterId, Moment, RecordId, Int)

pub fn CorrectionLine.position(self) -> CorrectionPosition { (@meter, @used_at, @id, @number) }

pub type Section =
  | usage(after: MeterId?)
  | adjustments(cursor: Text, after: AdjustmentPosition?)
  | corrections(cursor: Text, after: CorrectionPosition?)

// Where a page starts, and what the lines still to come have to add up to. Each usage line's total
// says how much its meter has in adjustments, and in how many correction lines. Those are added
// here, and each adjustment or correction line then takes its share off, so both end at 0.
pub data Place {
  section: Section = :usage(none),
  quantity_left: Int = 0,
  corrections_left: Int = 0,
}

// `next` is none on the last page. Any page may be empty.
pub data Page {
  usage: List<UsageLine> = [],
  adjustments: List<AdjustmentLine> = [],
  corrections: List<CorrectionLine> = [],
  next: Place?,
}

// The most rows that are read for one page. Rows without a line count too.
pub type RowsPerRead = Int where 1 <= it

// How the lines that were read disagree with the stored rows or the totals. Only a bug or damaged
// data can cause one.
pub type Mismatch = stray_row | repeated_or_out_of_order | wrong_sum | wrong_count

pub fn read_page(state: State, period: Period, place: Place, size: RowsPerRead) -> Page {
  claim if succeeds { is_page_at(result, state, period, place) }

  match place.section {
    :usage(after) => usage_page(state, period, after, place, size)
    :adjustments(cursor, after) => adjustment_page(state, period, cursor, after, place, size)
    :corrections(cursor, after) => correction_page(state, period, cursor, after, place, size)
  }
}

// This pages by the meters' ids, since a proof doesn't know which rows `page` puts on which page.
fn usage_page(
  state: State,
  period: Period,
  after: MeterId?,
  place: Place,
  size: RowsPerRead,
) -> Page {
  claim are_true_usage(result.usage, state, period)
  claim is_usage_page(result, state, period, after, place)

  rows = state.meters.all().after(after).limit(size).to_list()
  prove every j in 0..rows.size {
    follows(rows[j].0, after) and every i in 0..j { rows[i].0 < rows[j].0 }
  }

  var usage = List<UsageLine>()
  for done, (id, meter) in rows {
    invariant are_true_usage(usage, state, period)
    invariant every line in usage {
      follows(line.meter, after) and done > 0 and line.meter <= rows[done - 1].0
    }

    invariant every i in 0..done {
      if rows[i].1.totals.has(period) { usage.any(it => it.meter == rows[i].0) }
    }

    total = meter.totals.get(period) else continue
    usage.push(UsageLine { meter: id, customer: meter.customer_in(period), total })
  }

  section: Section = if rows.size < size {
    :adjustments("", none)
  } else {
    :usage(rows[size - 1].0)
  }

  next = Place {
    section,
    quantity_left: place.quantity_left + usage.sum(it => it.total.adjustments),
    corrections_left: place.corrections_left + usage.sum(it => it.total.correction_lines),
  }

  Page { usage, next }
}

// A proof knows nothing of an index on disk, so this checks what it gives.
fn adjustment_page(
  state: State,
  period: Period,
  cursor: Str,
  after: AdjustmentPosition?,
  place: Place,
  size: RowsPerRead,
) -> Page {
  claim if succeeds { are_true_adjustments(result.adjustments, state, period) }
  claim if succeeds { is_adjustment_page(result, after, place) }

  rows = state.records.all_by(it => it.adjustments).under(period)
  page = rows.page<AdjustmentLine>(cursor, size, ((meter, id), record) => {
    if record.billed_in != period or not record.is_adjustment() { fail Mismatch.stray_row }
    customer = customer_of(state, meter, period)
    AdjustmentLine { meter, customer, id, reading: record.reading, used_in: record.period }
  })

  last = check_order(page.items, after, it => it.position())
  quantity_left = place.quantity_left - page.items.sum(it => it.reading.quantity)
  section: Section = if page.next is some(rest) {
    :adjustments(rest, last)
  } else {
    :corrections("", none)
  }

  Page { adjustments: page.items, next: Place { ..place, section, quantity_left } }
}

// This checks its index too, and at the end that the lines have used up the totals.
fn correction_page(
  state: State,
  period: Period,
  cursor: Str,
  after: CorrectionPosition?,
  place: Place,
  size: RowsPerRead,
) -> Page {
  claim if succeeds { are_true_corrections(result.corrections, state, period) }
  claim if succeeds { is_correction_page(result, after, place) }

  rows = state.corrections.all_by(it => it.lines).under(period)
  page = rows.page<CorrectionLine>(cursor, size, ((meter, id, number), correction) => {
    if correction.billed_in != period or not correction.has_line() { fail Mismatch.stray_row }
    CorrectionLine {
      meter,
      customer: customer_of(state, meter, period),
      id,
      number,
      difference: correction.difference,
      used_at: correction.used_at,
      used_in: correction.period,
    }
  })

  last = check_order(page.items, after, it => it.position())
  quantity_left = place.quantity_left - page.items.sum(it => it.difference)
  corrections_left = place.corrections_left - page.items.size
  if page.next is none and corrections_left != 0 { fail Mismatch.wrong_count }
  if page.next is none and quantity_left != 0 { fail Mismatch.wrong_sum }

  next = page.next.map(rest => Place {
    section: :corrections(rest, last),
    quantity_left,
    corrections_left,
  })

  Page { corrections: page.items, next }
}

fn customer_of(state: State, meter: MeterId, period: Period) -> CustomerId {
  state.meters.read(meter, it => it.customer_in(period)) else fail Mismatch.stray_row
}

// Fails unless each line comes after the one before it, and the first after `after`. Returns the
// position that the next page has to come after.
fn check_order<Line, Position: Ordered + Copy + Owned>(
  lines: [Line],
  after: Position?,
  position: pure fn(Line) -> Position,
) -> Position? {
  claim if succeeds {
    result == if lines.last() is some(line) { some(position(line)) } else { after }
  }

  claim if succeeds {
    every j in 0..lines.size {
      follows(position(lines[j]), after)
        and every i in 0..j { position(lines[i]) < position(lines[j]) }
    }
  }

  var last = after
  for line in lines {
    next = position(line)
    if last is some(previous) and next <= previous { fail Mismatch.repeated_or_out_of_order }
    last = next
  }

  last
}

pub spec fn is_page_at(page: Page, state: State, period: Period, place: Place) -> Bool {
  are_true_usage(page.usage, state, period)
    and are_true_adjustments(page.adjustments, state, period)
    and are_true_corrections(page.corrections, state, period)
    and match place.section {
      :usage(after) => is_usage_page(page, state, period, after, place)
      :adjustments(_, after) => is_adjustment_page(page, after, place)
      :corrections(_, after) => is_correction_page(page, after, place)
    }
}

// It has a line for just those meters from `after` to the next page that have a total.
spec fn is_usage_page(
  page: Page,
  state: State,
  period: Period,
  after: MeterId?,
  place: Place,
) -> Bool {
  next = page.next else return false
  page.adjustments.is_empty()
    and page.corrections.is_empty()
    and next.quantity_left == place.quantity_left + page.usage.sum(it => it.total.adjustments)
    and next.corrections_left
      == place.corrections_left + page.usage.sum(it => it.total.correction_lines)
    and (every line in page.usage { follows(line.meter, after) and is_read(line.meter, next) })
    and (every id: MeterId {
      if follows(id, after) and is_read(id, next) and state.total(id, period) is not none {
        page.usage.any(it => it.meter == id)
      }
    })
    and match next.section {
      :usage(last) => last is some(id) and follows(id, after)
      :adjustments(_, last) => last is none
      :corrections(_, _) => false
    }
}

// Its lines come after those before it.
spec fn is_adjustment_page(page: Page, after: AdjustmentPosition?, place: Place) -> Bool {
  next = page.next else return false
  page.usage.is_empty()
    and page.corrections.is_empty()
    and (every line in page.adjustments { follows(line.position(), after) })
    and next.quantity_left == place.quantity_left - page.adjustments.sum(it => it.reading.quantity)
    and next.corrections_left == place.corrections_left
    and match next.section {
      :usage(_) => false
      :adjustments(_, last) => last
        == if page.adjustments.last() is some(line) { some(line.position()) } else { after }
      :corrections(_, last) => last is none
    }
}

// Its lines come after those before it, and the last page leaves nothing still to come.
spec fn is_correction_page(page: Page, after: CorrectionPosition?, place: Place) -> Bool {
  page.usage.is_empty()
    and page.adjustments.is_empty()
    and (every line in page.corrections { follows(line.position(), after) })
    and (page.next?.quantity_left else 0)
      == place.quantity_left - page.corrections.sum(it => it.difference)
    and (page.next?.corrections_left else 0) == place.corrections_left - page.corrections.size
    and if page.next is some(next) {
      next.section is :corrections(_, last)
        and last
          == if page.corrections.last() is some(line) { some(line.position()) } else { after }
    }
}

pub spec fn follows<K: Exact + Ordered>(key: K, after: K?) -> Bool {
  if after is some(last) { last < key } else { true }
}

// Whether the pages before `place` have been through this meter.
pub spec fn is_read(id: MeterId, place: Place?) -> Bool {
  if place?.section is some(:usage(after)) { not follows(id, after) } else { true }
}

// Each line has its meter's customer and total in that period, and no meter has two.
pub spec fn are_true_usage(lines: [UsageLine], state: State, period: Period) -> Bool {
  (every line in lines {
    state.total(line.meter, period) == line.total
      and state.customer_in(line.meter, period) == line.customer
  })
    and every j in 0..lines.size {
      every i in 0..j { lines[i].meter < lines[j].meter }
    }
}

// Each line is a stored record that's an adjustment in this period, and no record has two.
pub spec fn are_true_adjustments(lines: [AdjustmentLine], state: State, period: Period) -> Bool {
  (every line in lines {
    state.records.row((line.meter, line.id)) is some(record)
      and record.billed_in == period
      and record.period < period
      and line.reading == record.reading
      and line.used_in == record.period
      and state.customer_in(line.meter, period) == line.customer
  })
    and every j in 0..lines.size {
      every i in 0..j { lines[i].position() < lines[j].position() }
    }
}

// Each line is a stored late correction that changes this period's bill, and none has two.
pub spec fn are_true_corrections(lines: [CorrectionLine], state: State, period: Period) -> Bool {
  (every line in lines {
    state.corrections.row((line.meter, line.id, line.number)) is some(correction)
      and correction.billed_in == period
      and correction.period < period
      and correction.difference != 0
      and line.difference == correction.difference
      and line.used_at == correction.used_at
      and line.used_in == correction.period
      and state.customer_in(line.meter, period) == line.customer
  })
    and every j in 0..lines.size {
      every i in 0..j { lines[i].position() < lines[j].position() }
    }
}
