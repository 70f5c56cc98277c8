// What became of a record that a meter sent. The meter and staff are told it in the same words.
import ./calendar { Period }
import ./record { Record, Resends }

pub type Outcome =
  | counted(Period)   // It's new, and is billed in its own period.
  | deferred(Period)  // It's new and late, and is an adjustment in this period.
  | merged            // It had already come.
  | conflict          // Its id had already come with another reading, which stands.
  | too_early         // It's dated in the future, so it's only counted as a refusal.

pub fn Outcome.of_record(record: Record) -> Outcome {
  if record.is_adjustment() { :deferred(record.billed_in) } else { :counted(record.billed_in) }
}

pub fn Outcome.of_resend(resends: Resends) -> Outcome {
  if resends.is_conflict { :conflict } else { :merged }
}

// The word for it in a reply.
pub fn Outcome.word(self) -> Literal {
  match self {
    :counted(_) => "counted"
    :deferred(_) => "deferred"
    :merged => "merged"
    :conflict => "conflict"
    :too_early => "too_early"
  }
}

pub fn Outcome.billed_in(self) -> Period? {
  match self {
    :counted(period) | :deferred(period) => period
    :merged | :conflict | :too_early => none
  }
}
