// Proves that an invoice's pages make a whole, though the state changes between them. Nothing calls
// this code, and main.stet imports it so that it's proved.
import ./calendar { Period }
import ./correction { CorrectionKey }
import ./invoice_pages {
  AdjustmentLine, CorrectionLine, Page, Place, RowsPerRead, UsageLine, are_true_adjustments,
  are_true_corrections, are_true_usage, follows, is_page_at, is_read, read_page,
}
import ./names { MeterId, RecordId }
import ./state { State, is_line_of }

// Reads the pages as `invoices.download` does, each from the next of the `later` states. If it gets
// to the end, the lines are the invoice of the period as it was in `closed`.
pub fn pages_make_the_invoice(
  closed: State,
  later: [State],
  period: Period,
  size: RowsPerRead,
) -> ProofOnly<Bool> {
  claim result

  spec is_frozen = closed.adds_up()
    and every state in later { state.bills_the_same_as(closed, period) }
  var usage = List<UsageLine>(), adjustments = List<AdjustmentLine>()
  var corrections = List<CorrectionLine>(), place = Place {}
  for state in later {
    // This is what the proof is about, though the prover can find it by itself.
    invariant if is_frozen {
      is_right_so_far(closed, period, usage, adjustments, corrections, place)
    }

    page = read_page(state, period, place, size) catch _ { break }
    prove if is_frozen {
      is_right_so_far(
        closed,
        period,
        usage + page.usage,
        adjustments + page.adjustments,
        corrections + page.corrections,
        page.next,
      )
    } by {
      was_true_at_close(closed, state, period, place, page)
      add_page(closed, period, usage, adjustments, corrections, place, page)
    }

    usage.extend(page.usage)
    adjustments.extend(page.adjustments)
    corrections.extend(page.corrections)
    place = page.next else {
      _ = strike_out(closed, period, usage, adjustments, corrections)
      return proof_only(
        if is_frozen {
          is_right_so_far(closed, period, usage, adjustments, corrections, none)
            and has_every_adjustment(adjustments, closed, period)
            and has_every_correction(corrections, closed, period)
        }
      )
    }
  }

  proof_only(true)
}

// `next` is none once every page has been read.
spec fn is_right_so_far(
  state: State,
  period: Period,
  usage: [UsageLine],
  adjustments: [AdjustmentLine],
  corrections: [CorrectionLine],
  next: Place?,
) -> Bool {
  are_true_usage(usage, state, period)
    and are_true_adjustments(adjustments, state, period)
    and are_true_corrections(corrections, state, period)
    and (every id: MeterId {
      usage.any(it => it.meter == id) == (is_read(id, next) and state.total(id, period) is not none)
    })
    and usage.sum(it => it.total.adjustments)
      == adjustments.sum(it => it.reading.quantity)
        + corrections.sum(it => it.difference)
        + (next?.quantity_left else 0)
    and usage.sum(it => it.total.correction_lines)
      == corrections.size + (next?.corrections_left else 0)
    and match next?.section {
      some(:usage(_)) => adjustments.is_empty() and corrections.is_empty()
      some(:adjustments(_, after)) => corrections.is_empty()
        and every line in adjustments { not follows(line.position(), after) }
      some(:corrections(_, after)) => every line in corrections {
        not follows(line.position(), after)
      }
      none => true
    }
}

proof fn was_true_at_close(closed: State, state: State, period: Period, place: Place, page: Page) {
  require closed.records_have_meters(), closed.corrections_have_meters()
  require state.bills_the_same_as(closed, period)
  require is_page_at(page, state, period, place)

  claim is_page_at(page, closed, period, place)
}

proof fn add_page(
  state: State,
  period: Period,
  usage: [UsageLine],
  adjustments: [AdjustmentLine],
  corrections: [CorrectionLine],
  place: Place,
  page: Page,
) {
  require is_right_so_far(state, period, usage, adjustments, corrections, place),
    is_page_at(page, state, period, place)

  claim is_right_so_far(
    state,
    period,
    usage + page.usage,
    adjustments + page.adjustments,
    corrections + page.corrections,
    page.next,
  )

  prove every line in usage { is_read(line.meter, place) }
  prove are_true_usage(usage + page.usage, state, period)
}

// An adjustment of 0 bills nothing, so no sum would show that it was missing.
spec fn has_every_adjustment(lines: [AdjustmentLine], state: State, period: Period) -> Bool {
  every key: (MeterId, RecordId) {
    if state.records.row(key) is some(record)
        and record.billed_in == period
        and record.period != period
        and record.reading.quantity > 0 {
      lines.any(it => it.meter == key.0 and it.id == key.1)
    }
  }
}

spec fn has_every_correction(lines: [CorrectionLine], state: State, period: Period) -> Bool {
  every key: CorrectionKey {
    if state.corrections.row(key) is some(correction) and is_line_of(correction, period) {
      lines.any(it => it.meter == key.0 and it.id == key.1 and it.number == key.2)
    }
  }
}

// Removes each line's row from a copy of the state. No total is left then. There are as many
// correction lines as the totals count, so none of those is left, and all the lines add up to the
// totals, so no adjustment is left either.
fn strike_out(
  closed: State,
  period: Period,
  usage: [UsageLine],
  adjustments: [AdjustmentLine],
  corrections: [CorrectionLine],
) -> State {
  claim if closed.adds_up()
      and is_right_so_far(closed, period, usage, adjustments, corrections, none) {
    has_every_adjustment(adjustments, closed, period)
      and has_every_correction(corrections, closed, period)
  }

  spec is_whole =
    closed.adds_up() and is_right_so_far(closed, period, usage, adjustments, corrections, none)
  var rest = copy closed
  strike_corrections(edit rest, period, corrections)
  strike_records(edit rest, period, adjustments)
  strike_meters(edit rest, period, usage)
  prove if is_whole { has_no_totals(rest, period) }
  strike_idle_meters(edit rest, period)
  prove if is_whole {
    closed.adjustments_in_totals(period) == usage.sum(it => it.total.adjustments)
      and closed.lines_in_totals(period) == corrections.size
  }

  prove if is_whole { rest.lines_in_corrections(period) == 0 }

  prove every key: CorrectionKey {
    if rest.corrections.row(key) is some(correction) and is_line_of(correction, period) {
      1 <= rest.lines_in_corrections(period)
    }
  }

  prove if is_whole { has_every_correction([], rest, period) }
  prove if is_whole { has_every_correction(corrections, closed, period) }
  strike_idle_corrections(edit rest, period)
  prove if is_whole {
    closed.late_differences(period) == corrections.sum(it => it.difference)
  }

  prove if is_whole { rest.adjustments_in_records(period) == 0 }

  prove every key: (MeterId, RecordId) {
    if rest.records.row(key) is some(record)
        and record.billed_in == period
        and record.period != period {
      record.reading.quantity <= rest.adjustments_in_records(period)
    }
  }

  rest
}

fn strike_meters(edit state: State, period: Period, lines: [UsageLine]) {
  claim identical(state, State { ..old state, meters: state.meters })
  claim if are_true_usage(lines, old state, period) {
    state.adjustments_in_totals(period)
        == (old state).adjustments_in_totals(period) - lines.sum(it => it.total.adjustments)
      and state.lines_in_totals(period)
        == (old state).lines_in_totals(period) - lines.sum(it => it.total.correction_lines)
  }

  claim every id: MeterId {
    identical(
      state.meters.row(id),
      if lines.any(it => it.meter == id) { none } else { (old state).meters.row(id) },
    )
  }

  for done, line in lines {
    invariant every id: MeterId {
      identical(
        state.meters.row(id),
        if lines[..done].any(it => it.meter == id) { none } else { (old state).meters.row(id) },
      )
    }

    invariant if are_true_usage(lines, old state, period) {
      state.adjustments_in_totals(period)
          == (old state).adjustments_in_totals(period)
            - lines[..done].sum(it => it.total.adjustments)
        and state.lines_in_totals(period)
          == (old state).lines_in_totals(period)
            - lines[..done].sum(it => it.total.correction_lines)
    }

    state.meters.remove(line.meter)
  }
}

fn strike_records(edit state: State, period: Period, lines: [AdjustmentLine]) {
  claim identical(state, State { ..old state, records: state.records })
  claim if are_true_adjustments(lines, old state, period) {
    state.adjustments_in_records(period)
      == (old state).adjustments_in_records(period) - lines.sum(it => it.reading.quantity)
  }

  claim every key: (MeterId, RecordId) {
    lines.any(it => it.meter == key.0 and it.id == key.1)
      or identical(state.records.row(key), (old state).records.row(key))
  }

  for done, line in lines {
    invariant every key: (MeterId, RecordId) {
      lines[..done].any(it => it.meter == key.0 and it.id == key.1)
        or identical(state.records.row(key), (old state).records.row(key))
    }

    invariant if are_true_adjustments(lines, old state, period) {
      state.adjustments_in_records(period)
        == (old state).adjustments_in_records(period) - lines[..done].sum(it => it.reading.quantity)
    }

    state.records.remove((line.meter, line.id))
  }
}

fn strike_corrections(edit state: State, period: Period, lines: [CorrectionLine]) {
  claim identical(state, State { ..old state, corrections: state.corrections })
  claim if are_true_corrections(lines, old state, period) {
    state.late_differences(period)
        == (old state).late_differences(period) - lines.sum(it => it.difference)
      and state.lines_in_corrections(period)
        == (old state).lines_in_corrections(period) - lines.size
  }

  claim every key: CorrectionKey {
    lines.any(it => it.meter == key.0 and it.id == key.1 and it.number == key.2)
      or identical(state.corrections.row(key), (old state).corrections.row(key))
  }

  for done, line in lines {
    invariant every key: CorrectionKey {
      lines[..done].any(it => it.meter == key.0 and it.id == key.1 and it.number == key.2)
        or identical(state.corrections.row(key), (old state).corrections.row(key))
    }

    invariant if are_true_corrections(lines, old state, period) {
      state.late_differences(period)
          == (old state).late_differences(period) - lines[..done].sum(it => it.difference)
        and state.lines_in_corrections(period) == (old state).lines_in_corrections(period) - done
    }

    state.corrections.remove((line.meter, line.id, line.number))
  }
}

// A proof only knows that a sum is 0 once its table is empty.
fn strike_idle_meters(edit state: State, period: Period) {
  claim identical(state, State { ..old state, meters: state.meters })
  claim state.adjustments_in_totals(period) == 0
  claim if has_no_totals(old state, period) {
    (old state).adjustments_in_totals(period) == 0 and (old state).lines_in_totals(period) == 0
  }

  ids = state.meters.keys_in(:all)
  for done, id in ids {
    invariant state.meters.count_in(:all) == ids.size - done
    invariant every i in done..ids.size {
      identical(state.meters.row(ids[i]), (old state).meters.row(ids[i]))
    }

    invariant if has_no_totals(old state, period) {
      state.adjustments_in_totals(period) == (old state).adjustments_in_totals(period)
        and state.lines_in_totals(period) == (old state).lines_in_totals(period)
    }

    state.meters.remove(id)
  }
}

spec fn has_no_totals(state: State, period: Period) -> Bool {
  every id: MeterId { state.total(id, period) is none }
}

fn strike_idle_corrections(edit state: State, period: Period) {
  claim identical(state, State { ..old state, corrections: state.corrections })
  claim if has_every_correction([], old state, period) { (old state).late_differences(period) == 0 }

  keys = state.corrections.keys_in(:all)
  for done, key in keys {
    invariant state.corrections.count_in(:all) == keys.size - done
    invariant every i in done..keys.size {
      identical(state.corrections.row(keys[i]), (old state).corrections.row(keys[i]))
    }

    invariant if has_every_correction([], old state, period) {
      state.late_differences(period) == (old state).late_differences(period)
    }

    state.corrections.remove(key)
  }
}
