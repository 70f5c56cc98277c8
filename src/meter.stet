// A meter, with whose it is, and what its records and their corrections add up to in each period.
import json { Json }
import maps
import ./calendar { Period }
import ./correction { Correction }
import ./names { CustomerId }
import ./record { Record }

// `usage` came in time, and `adjustments` came late for earlier periods. Both include corrections.
// Late ones can cancel out, so they're also counted, which lets a download tell if any is missing.
pub data Total { usage: Int = 0, adjustments: Int = 0, correction_lines: Int = 0 }

// A customer who lost the meter while `until` was the earliest open period.
pub data FormerCustomer { customer: CustomerId, until: Period }

pub data Meter {
  customer: CustomerId,
  // for the periods in which a record or a difference is billed
  totals: Map<Period, Total> = Map(),

  // Closed invoices go on naming these. The oldest comes first.
  former_customers: List<FormerCustomer> = [],
}

// Whom the period's invoice names.
pub fn Meter.customer_in(self, period: Period) -> CustomerId {
  @former_customers.first_where(it => period < it.until)?.customer else @customer
}

// Whether this period and every later one go to the customer that the meter has now.
pub fn Meter.bills_current_customer_from(self, period: Period) -> Bool {
  @former_customers.all(it => it.until <= period)
}

// Gives the open periods to this customer, and leaves the closed ones with theirs.
pub fn Meter.move_to(edit self, customer: CustomerId, first_open: Period) {
  claim @customer == customer and identical(@totals, old @totals)
  claim if customer == old @customer { identical(self, old self) }
  claim if (old self).bills_current_customer_from(first_open) {
    @bills_current_customer_from(first_open)
  }

  claim every period: Period {
    if period < first_open { @customer_in(period) == (old self).customer_in(period) }
  }

  if customer == @customer { return }

  // A customer who came since the last cutoff is on no invoice, and needn't be kept.
  if @former_customers.all(it => it.until < first_open) {
    @former_customers.push(FormerCustomer { customer: @customer, until: first_open })
  }

  @customer = customer
}

pub fn Meter.add(edit self, record: Record) {
  claim every first_open: Period {
    @billed(first_open)
      == (old self).billed(first_open)
        + if record.is_adjustment() or record.period < first_open {
          record.reading.quantity
        } else {
          0
        }
  }

  var total = @totals.get(record.billed_in) else Total {}
  if record.is_adjustment() {
    total.adjustments += record.reading.quantity
  } else {
    total.usage += record.reading.quantity
  }

  @totals[record.billed_in] = total
}

pub fn Meter.correct(edit self, correction: Correction) {
  claim every first_open: Period {
    @billed(first_open)
      == (old self).billed(first_open)
        + if correction.is_late() or correction.period < first_open {
          correction.difference
        } else {
          0
        }
  }

  if correction.difference == 0 { return }

  var total = @totals.get(correction.billed_in) else Total {}
  if correction.is_late() {
    total.adjustments += correction.difference
    total.correction_lines += 1
  } else {
    total.usage += correction.difference
  }

  @totals[correction.billed_in] = total
}

// All of the meter's usage, whether or not it has been billed.
pub fn Meter.recorded(self) -> Int {
  Int(maps.sum(@totals, total => total.usage) + maps.sum(@totals, total => total.adjustments))
}

// The totals of the closed periods, plus the adjustments that are pending in open ones.
pub spec fn Meter.billed(self, first_open: Period) -> Int {
  @totals.entry_list().sum(entry => {
    entry.value.adjustments + if entry.key < first_open { entry.value.usage } else { 0 }
  })
}

pub data Balance is Json {
  lifetime_billed: Int,
  closed_total: Int,  // with the adjustments that closed periods took in
  pending_adjustments: Int,
  unbilled: Int,  // on-time usage in periods that are still open
}

pub fn Meter.balance(self, first_open: Period) -> Balance {
  claim result.closed_total == @totals.entry_list().sum(entry => {
    if entry.key < first_open { entry.value.usage + entry.value.adjustments } else { 0 }
  })

  claim result.pending_adjustments == @totals.entry_list().sum(entry => {
    if entry.key < first_open { 0 } else { entry.value.adjustments }
  })

  claim result.lifetime_billed == result.closed_total + result.pending_adjustments
  claim result.lifetime_billed == @billed(first_open)

  var closed_total = 0, pending_adjustments = 0, unbilled = 0
  entries = @totals.entry_list()
  for at, entry in entries {
    invariant closed_total + pending_adjustments + unbilled
      == entries[..at].sum(it => it.value.usage) + entries[..at].sum(it => it.value.adjustments)
    invariant closed_total + pending_adjustments == entries[..at].sum(it => {
      it.value.adjustments + if it.key < first_open { it.value.usage } else { 0 }
    })

    (period, total) = (entry.key, entry.value)
    if period < first_open {
      closed_total += total.usage + total.adjustments
    } else {
      pending_adjustments += total.adjustments
      unbilled += total.usage
    }
  }

  Balance { lifetime_billed: @recorded() - unbilled, closed_total, pending_adjustments, unbilled }
}
