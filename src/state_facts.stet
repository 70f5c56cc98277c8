// What the proofs say about the stored data as a whole. Nothing here runs in the server. Some of
// it looks like the code that it checks, and has to stay apart from that code.
part of state

// Whether the meters are the same but for their totals in open periods.
pub spec fn only_moved_open_totals(before: State, after: State) -> Bool {
  every id: MeterId {
    match (before.meters.row(id), after.meters.row(id)) {
      (some(was), some(now)) => now.customer == was.customer
        and now.former_customers == was.former_customers
        and every period: Period {
          period >= before.calendar.first_open or now.totals.get(period) == was.totals.get(period)
        }
      (was, now) => was is none and now is none
    }
  }
}

// Every total is the sum of the stored records and differences that belong in it. A new server
// starts out that way, and `State.rules` proves that each change keeps it so.
pub spec fn State.adds_up(self) -> Bool {
  @records_have_meters()
    and @corrections_have_meters()
    and (every period: Period {
      @adjustments_in_totals(period) == @adjustments_in_records(period) + @late_differences(period)
        and @lines_in_totals(period) == @lines_in_corrections(period)
    })
    and every id: MeterId {
      (every period: Period { @period_adds_up(id, period) })
        // This goes for each later period too, so it's still true when one closes.
        and every first_open: Period {
          if first_open >= @calendar.first_open {
            @billed(id, first_open) == @used_before(id, first_open)
          }
        }
    }
}

pub proof fn new_state_adds_up() { claim State {}.adds_up() }

pub spec fn State.records_have_meters(self) -> Bool {
  every key: (MeterId, RecordId) {
    if @records.row(key) is some(record) {
      record.meter == key.0 and @meters.row(key.0) is not none
    }
  }
}

pub spec fn State.corrections_have_meters(self) -> Bool {
  every key: CorrectionKey {
    if @corrections.row(key) is some(correction) {
      correction.meter == key.0 and @meters.row(key.0) is not none
    }
  }
}

pub spec fn State.adjustments_in_totals(self, period: Period) -> Int {
  @meters.sum(it => it.totals.get(period)?.adjustments else 0)
}

pub spec fn State.adjustments_in_records(self, period: Period) -> Int {
  @records.sum(it => if it.billed_in == period and it.period != period {
    it.reading.quantity
  } else {
    0
  })
}

pub spec fn State.late_differences(self, period: Period) -> Int {
  @corrections.sum(it => if it.billed_in == period and it.period != period {
    it.difference
  } else {
    0
  })
}

pub spec fn State.lines_in_totals(self, period: Period) -> Int {
  @meters.sum(it => it.totals.get(period)?.correction_lines else 0)
}

pub spec fn State.lines_in_corrections(self, period: Period) -> Int {
  @corrections.sum(it => if is_line_of(it, period) { 1 } else { 0 })
}

pub spec fn is_line_of(correction: Correction, period: Period) -> Bool {
  correction.billed_in == period and correction.period != period and correction.difference != 0
}

spec fn State.period_adds_up(self, id: MeterId, period: Period) -> Bool {
  total = @total(id, period)
  (total?.usage else 0)
      == @records.sum(it => {
        if it.meter == id and it.billed_in == period and it.period == period {
          it.reading.quantity
        } else {
          0
        }
      })
        + @corrections.sum(it => {
          if it.meter == id and it.billed_in == period and it.period == period {
            it.difference
          } else {
            0
          }
        })
    and (total?.adjustments else 0)
      == @records.sum(it => {
        if it.meter == id and it.billed_in == period and it.period != period {
          it.reading.quantity
        } else {
          0
        }
      })
        + @corrections.sum(it => {
          if it.meter == id and it.billed_in == period and it.period != period {
            it.difference
          } else {
            0
          }
        })
}

spec fn State.billed(self, id: MeterId, first_open: Period) -> Int {
  if @meters.row(id) is some(meter) { meter.billed(first_open) } else { 0 }
}

// The standing quantities of a meter's records from before a period, wherever they're billed.
pub spec fn State.used_before(self, id: MeterId, period: Period) -> Int {
  @records.sum(it => if it.meter == id and it.period < period {
    it.standing?.quantity else it.reading.quantity
  } else {
    0
  })
}

// No record or correction is billed in a period that has closed without an invoice.
spec fn State.lists_billed_periods(self) -> Bool {
  @calendar.periods.row(@calendar.first_open) is not none
    and every key: (MeterId, RecordId) {
      if @records.row(key) is some(record) and record.billed_in < @calendar.first_open {
        @calendar.periods.row(record.billed_in) is some(:closed_at(_))
      }
    }
    and every key: CorrectionKey {
      if @corrections.row(key) is some(correction) and correction.billed_in < @calendar.first_open {
        @calendar.periods.row(correction.billed_in) is some(:closed_at(_))
      }
    }
}

// The server's first start makes that so, and `State.rules` proves that each change keeps it so.
pub fn first_start_lists_periods(
  edit state: State,
  grace: Duration?,
  now: Moment,
) -> ProofOnly<Bool> {
  claim result

  state = State {}
  state.calendar.set_grace(grace, now)
  proof_only(state.lists_billed_periods())
}

// Each resend is of a stored record, and is marked as a conflict just if it differs from that.
pub spec fn State.marks_conflicts(self) -> Bool {
  every key: (MeterId, RecordId, ResendKey) {
    if @resends.row(key) is some(resends) {
      @records.row((key.0, key.1)) is some(first)
        and resends.is_conflict
          == (key.2.at != first.reading.at or key.2.quantity != first.reading.quantity)
    }
  }
}

pub proof fn new_state_marks_conflicts() { claim State {}.marks_conflicts() }

// A record's corrections are numbered from 1 with no gap. Each takes it on from the one before, and
// it stands at the last.
pub spec fn State.has_whole_trail(self) -> Bool {
  (every key: CorrectionKey {
    match (@records.row((key.0, key.1)), @corrections.row(key)) {
      (some(record), some(correction)) => 1 <= key.2 <= record.corrections()
        and correction.period == record.period
        and correction.used_at == record.reading.at
        and correction.difference == correction.quantity - @quantity_after(key.0, key.1, key.2 - 1)
      (some(record), none) => not 1 <= key.2 <= record.corrections()
      (none, correction) => correction is none
    }
  })
    and every key: (MeterId, RecordId) {
      if @records.row(key) is some(record) {
        record.standing_quantity() == @quantity_after(key.0, key.1, record.corrections())
      }
    }
}

spec fn State.quantity_after(self, meter: MeterId, id: RecordId, corrections: Int) -> Int {
  if corrections <= 0 { return @records.row((meter, id))?.reading.quantity else 0 }
  @corrections.row((meter, id, corrections))?.quantity else 0
}

pub proof fn new_state_has_whole_trail() { claim State {}.has_whole_trail() }

// No open period of any meter goes to a former customer.
pub spec fn State.bills_current_customers(self) -> Bool {
  every id: MeterId {
    if @meters.row(id) is some(meter) { meter.bills_current_customer_from(@calendar.first_open) }
  }
}

pub proof fn new_state_bills_current_customers() { claim State {}.bills_current_customers() }

// Nobody is billed for an open period of a meter that's no longer theirs.
pub proof fn open_periods_go_to_current_customer(state: State, id: MeterId, period: Period) {
  require state.bills_current_customers(), not state.calendar.is_closed(period)

  claim state.customer_in(id, period) == state.meters.row(id)?.customer
}

pub spec fn State.total(self, id: MeterId, period: Period) -> Total? {
  @meters.row(id)?.totals.get(period)
}

pub spec fn State.customer_in(self, id: MeterId, period: Period) -> CustomerId? {
  @meters.row(id)?.customer_in(period)
}

// Whether nothing that's in a period's invoice has changed since `earlier`.
pub spec fn State.bills_the_same_as(self, earlier: State, period: Period) -> Bool {
  (every id: MeterId {
    @total(id, period) == earlier.total(id, period)
      and (earlier.customer_in(id, period) is none
        or @customer_in(id, period) == earlier.customer_in(id, period))
  })
    and every key: (MeterId, RecordId) {
      match (earlier.records.row(key), @records.row(key)) {
        (some(was), now) => now?.as_sent() == was.as_sent()
        (none, some(added)) => added.billed_in != period
        (none, none) => true
      }
    }
    and every key: CorrectionKey {
      match (earlier.corrections.row(key), @corrections.row(key)) {
        (some(was), now) => now == was
        (none, some(added)) => added.billed_in != period
        (none, none) => true
      }
    }
}

// `State.rules` proves that of one change to a state whose period has closed, so it's true of many.
pub proof fn closed_bills_stay(first: State, second: State, third: State, period: Period) {
  require second.bills_the_same_as(first, period), third.bills_the_same_as(second, period)

  claim third.bills_the_same_as(first, period)
}
