// What staff are told of a meter's refused uploads. It's the same size however many there were.

const max_reason = 200

type Reason = Text where it.char_count() <= max_reason

// The counts are of every sending, repeats too.
pub data Refusals {
  too_early_records: Int,
  malformed_batches: Int,
  last_at: Moment,
  last_reason: Reason,
}

pub type Kind = too_early | malformed

pub fn with_one_more(so_far: Refusals?, kind: Kind, reason: Str, now: Moment) -> Refusals {
  Refusals {
    too_early_records: (so_far?.too_early_records else 0) + if kind is :too_early { 1 } else { 0 },
    malformed_batches: (so_far?.malformed_batches else 0) + if kind is :malformed { 1 } else { 0 },
    last_at: now,
    last_reason: reason.first_chars(max_reason),
  }
}
