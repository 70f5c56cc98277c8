// A meter, with what its records add up to in each period.
import maps
import ./calendar { Period }
import ./names { CustomerId }
import ./record { Record }

// `usage` came in time, and `adjustments` came late for earlier periods.
pub data Total { usage: Int = 0, adjustments: Int = 0 }

// `totals` has the periods in which a record is billed.
pub data Meter { customer: CustomerId, totals: Map<Period, Total> = Map() }

pub fn Meter.add(edit self, record: Record) {
  var total = @totals.get(record.billed_in) else Total {}
  if record.is_adjustment() {
    total.adjustments += record.reading.quantity
  } else {
    total.usage += record.reading.quantity
  }

  @totals[record.billed_in] = total
}

// All of the meter's usage, whether or not it has been billed.
pub fn Meter.recorded(self) -> Int {
  Int(maps.sum(@totals, total => total.usage + total.adjustments))
}
