// A change that staff made to a record's quantity.
import server/store
import ./calendar { Period }
import ./names { MeterId, RecordId }
import ./record { Quantity, Reading }

pub type Reason = Text
  where it.char_count() <= 200 and not it.is_blank(), "must be 1 to 200 characters, and not blank"

// The name is kept because a member of staff can be removed, and the id because their name can then
// go to someone else.
pub data Author { id: Text, name: Text }

// The last part is the correction's number, which is 1 for a record's first.
pub type CorrectionKey = (MeterId, RecordId, Int)

pub data Correction {
  // These three repeat the record's, because a sum over rows or an index can't look that up.
  meter: MeterId,
  used_at: Moment,
  period: Period,

  quantity: Quantity,
  difference: Int,  // from the standing quantity before
  billed_in: Period,
  settles: Reading?,
  reason: Reason,
  by: Author,
  made_at: Moment,
  serial: Int,  // how many corrections were saved before it, of any record
} where period <= billed_in

pub fn Correction.is_late(self) -> Bool { @billed_in != @period }

pub fn Correction.has_line(self) -> Bool { @is_late() and @difference != 0 }

pub data CorrectionIndexes {
  // A time wouldn't put one request's corrections in order, and the clock can be set back.
  as_saved: store.Index<Int>,

  // Invoice lines are found by the period that they're billed in, and then by meter and time.
  lines: store.Index<(Period, MeterId, Moment)>,
}

pub CorrectionIndexes is store.Indexes<CorrectionKey, Correction> {
  fn add_keys(edit self, _key: CorrectionKey, correction: Correction) {
    @as_saved.add(correction.serial)
    if correction.has_line() {
      @lines.add((correction.billed_in, correction.meter, correction.used_at))
    }
  }
}
