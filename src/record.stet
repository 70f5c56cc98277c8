// A usage record, and the period that it's billed in.
import json { Json }
import server/store
import ./calendar { Period }
import ./names { MeterId, RecordId }

// Usage in the meter's smallest unit, such as watt-hours or liters.
pub type Quantity = Int where 0 <= it <= 1_000_000_000

// What a meter says: when the usage took place, and how much it was.
pub data Reading is Json { at: Moment, quantity: Quantity }

// What a record's latest correction left it with.
pub data Standing { quantity: Quantity, corrections: Size }

// Nothing but `standing` ever changes.
pub data Record {
  meter: MeterId,  // This repeats part of the row's key, because a sum over rows can't see keys.
  reading: Reading,
  period: Period,  // when the usage took place
  billed_in: Period,
  received_at: Moment,
  key_id: Text,
  standing: Standing? = none,
} where period <= billed_in

pub fn Record.standing_quantity(self) -> Quantity { @standing?.quantity else @reading.quantity }

pub fn Record.corrections(self) -> Size { @standing?.corrections else 0 }

pub fn Record.as_sent(self) -> Record { Record { ..self, standing: none } }

pub fn Record.is_adjustment(self) -> Bool { @billed_in != @period }

// Adjustments are found by the period that they're billed in, and then by meter and time.
pub data RecordIndexes { adjustments: store.Index<(Period, MeterId, Moment)> }

pub RecordIndexes is store.Indexes<(MeterId, RecordId), Record> {
  fn add_keys(edit self, _key: (MeterId, RecordId), record: Record) {
    if record.is_adjustment() {
      @adjustments.add((record.billed_in, record.meter, record.reading.at))
    }
  }
}

// A record is billed in its own period if that's open, and otherwise in the earliest one that is.
pub fn billing_period(period: Period, first_open: Period) -> Period {
  if period < first_open { first_open } else { period }
}

// The times that a record's id came again with one key and one reading. A meter that's stuck
// retrying only adds to the count.
pub data Resends {
  times: Int,
  first_at: Moment,
  last_at: Moment,
  is_conflict: Bool,
  settled_by: Int? = none,  // the number of one of the record's corrections
}

pub fn Resends.is_listed(self) -> Bool { @is_conflict and @settled_by is none }

pub data ResendKey is Ordered { key_id: Text, at: Moment, quantity: Int }

pub data ResendIndexes {
  conflicts: store.Index<Moment>,  // those that are still listed

  // A conflict has a row for each key that sent it, and they're settled together.
  readings: store.Index<(MeterId, RecordId, Moment, Int)>,
}

pub ResendIndexes is store.Indexes<(MeterId, RecordId, ResendKey), Resends> {
  fn add_keys(edit self, key: (MeterId, RecordId, ResendKey), resends: Resends) {
    claim if resends.is_conflict and resends.settled_by is none {
      @conflicts.has(resends.first_at)
    } else {
      identical(@conflicts, old @conflicts)
    }

    if resends.is_listed() { @conflicts.add(resends.first_at) }
    if resends.is_conflict { @readings.add((key.0, key.1, key.2.at, key.2.quantity)) }
  }
}
