// Corrects a meter's records. Only the difference is billed, so nothing that was billed is undone.
import json { Json }
import ./correction { Author, Correction, Reason }
import ./names { MeterId, RecordId }
import ./record { Quantity, Reading, Record, Resends, Standing, billing_period }
import ./state { State }

pub data SentCorrection is Json {
  record: RecordId,
  number: Int,
  quantity: Quantity,
  settles: Reading? = none,
}

// What the corrections of one request have in common.
pub data Occasion { meter: MeterId, by: Author, reason: Reason, now: Moment }

pub type Obstacle = no_such_record | wrong_number | no_such_conflict

pub data Rejection { record: RecordId, obstacle: Obstacle }

// Returns the corrections as they're stored, in order. If it fails, the earlier ones have been
// made, so the change has to fail too.
pub fn correct(edit state: State, occasion: Occasion, batch: [SentCorrection]) -> List<Correction> {
  require not state.calendar.is_in_doubt(occasion.now)

  // The job that closes periods can run late, and a correction mustn't slip in ahead of it.
  state.calendar.close_due(occasion.now)

  var made = List<Correction>()
  for sent in batch { made.push(correct_one(edit state, occasion, sent)) }
  made
}

fn correct_one(edit state: State, occasion: Occasion, sent: SentCorrection) -> Correction {
  key = (occasion.meter, sent.record)
  record = state.records.get(key)
    else fail Rejection { record: sent.record, obstacle: :no_such_record }
  if sent.number != record.corrections() + 1 {
    fail Rejection { record: sent.record, obstacle: :wrong_number }
  }

  if sent.settles is some(reading) { settle(edit state, occasion.meter, sent, reading) }

  correction = Correction {
    meter: occasion.meter,
    used_at: record.reading.at,
    period: record.period,
    quantity: sent.quantity,
    difference: sent.quantity - record.standing_quantity(),
    billed_in: billing_period(record.period, state.calendar.first_open),
    settles: sent.settles,
    reason: occasion.reason,
    by: occasion.by,
    made_at: occasion.now,
    serial: state.corrections.size(),
  }

  var meter = state.meters.get(occasion.meter) else panic("a record's meter is never removed")
  meter.correct(correction)
  state.meters.put(occasion.meter, meter)

  standing = Standing { quantity: sent.quantity, corrections: sent.number }
  state.records.put(key, Record { ..record, standing })
  state.corrections.insert((occasion.meter, sent.record, sent.number), correction)
  correction
}

// Takes a reading off the list of conflicts, under each key that has sent it.
fn settle(edit state: State, meter: MeterId, sent: SentCorrection, reading: Reading) {
  rows = state.conflicts_of(meter, sent.record, reading)
  if not rows.any(((_, resends)) => resends.is_listed()) {
    fail Rejection { record: sent.record, obstacle: :no_such_conflict }
  }

  for (key, resends) in rows {
    state.resends.put(key, Resends { ..resends, settled_by: sent.number })
  }
}
