// A usage record, and the period that it's billed in.
import server/store
import ./calendar { Period }
import ./names { MeterId, RecordId }

// Usage in the meter's smallest unit, such as watt-hours or liters.
pub type Quantity = Int where 0 <= it <= 1_000_000_000

// What a meter says: when the usage took place, and how much it was.
pub data Reading { at: Moment, quantity: Quantity }

// What a record's latest correction left it with.
pub data Standing { quantity: Quantity, corrections: Size }

// Nothing but `standing` ever changes.
pub data Record {
  meter: MeterId,  // This repeats part of the row's key, because a sum over rows can't see keys.
  reading: Reading,
  period: Period,  // when the usage took place
  billed_in: Period,
  received_at: Moment,
  key_id: Text,
  standing: Standing? = none,
} where period <= billed_in

pub fn Record.standing_quantity(self) -> Quantity { @standing?.quantity else @reading.quantity }

pub fn Record.corrections(self) -> Size { @standing?.corrections else 0 }

pub fn Record.as_sent(self) -> Record { Record { ..self, standing: none } }

pub fn Record.is_adjustment(self) -> Bool { @billed_in != @period }

// Adjustments are found by the period that they're billed in, and then by meter and time.
pub data RecordIndexes { adjustments: store.Index<(Period, MeterId, Moment)> }

pub RecordIndexes is store.Indexes<(MeterId, RecordId), Record> {
  fn add_keys(edit self, _key: (MeterId, RecordId), record: Record) {
    if record.is_adjustment() {
      @adjustments.add((record.billed_in, record.meter, record.reading.at))
    }
  }
}

// A record is billed in its own period if that's open, and otherwise in the earliest one that is.
pub fn billing_period(period: Period, first_open: Period) -> Period {
  if period < first_open { first_open } else { period }
}

// The times that a record's id came again with one key and one reading. A meter that's stuck
// retrying only adds to the count.
pub data Resends { times: Int, first_at: Moment, last_at: Moment, is_conflict: Bool }

pub data ResendKey is Ordered { key_id: Text, at: Moment, quantity: Int }

pub data ResendIndexes { conflicts: store.Index<Moment> }

pub ResendIndexes is store.Indexes<(MeterId, RecordId, ResendKey), Resends> {
  fn add_keys(edit self, _key: (MeterId, RecordId, ResendKey), resends: Resends) {
    claim if resends.is_conflict {
      @conflicts.has(resends.first_at)
    } else {
      identical(self, old self)
    }

    if resends.is_conflict { @conflicts.add(resends.first_at) }
  }
}
