// A meter, with what its records add up to in each period.
import json { Json }
import maps
import ./calendar { Period }
import ./names { CustomerId }
import ./record { Record }

// `usage` came in time, and `adjustments` came late for earlier periods.
pub data Total { usage: Int = 0, adjustments: Int = 0 }

// `totals` has the periods in which a record is billed.
pub data Meter { customer: CustomerId, totals: Map<Period, Total> = Map() }

pub fn Meter.add(edit self, record: Record) {
  var total = @totals.get(record.billed_in) else Total {}
  if record.is_adjustment() {
    total.adjustments += record.reading.quantity
  } else {
    total.usage += record.reading.quantity
  }

  @totals[record.billed_in] = total
}

// All of the meter's usage, whether or not it has been billed.
pub fn Meter.recorded(self) -> Int {
  Int(maps.sum(@totals, total => total.usage + total.adjustments))
}

pub data Balance is Json {
  lifetime_billed: Int,
  closed_total: Int,  // with the adjustments that closed periods took in
  pending_adjustments: Int,
  unbilled: Int,  // on-time usage in periods that are still open
}

pub fn Meter.balance(self, first_open: Period) -> Balance {
  var closed_total = 0, pending_adjustments = 0, unbilled = 0
  for period, total in @totals {
    if period < first_open {
      closed_total += total.usage + total.adjustments
    } else {
      pending_adjustments += total.adjustments
      unbilled += total.usage
    }
  }

  Balance { lifetime_billed: @recorded() - unbilled, closed_total, pending_adjustments, unbilled }
}
