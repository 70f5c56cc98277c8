// Corrects a meter's records. Only the difference is billed, so nothing that was billed is undone.
import json { Json }
import ./correction { Author, Correction, CorrectionKey, Reason }
import ./ledger
import ./names { MeterId, RecordId }
import ./record { Quantity, Reading, Record, ResendKey, Resends, Standing, billing_period }
import ./state { State, keeps_resends, only_moved_open_totals }

pub data SentCorrection is Json {
  record: RecordId,
  number: Int,
  quantity: Quantity,
  settles: Reading? = none,
}

// What the corrections of one request have in common.
pub data Occasion { meter: MeterId, by: Author, reason: Reason, now: Moment }

pub type Obstacle = no_such_record | wrong_number | no_such_conflict

pub data Rejection { record: RecordId, obstacle: Obstacle }

// Returns the corrections as they're stored, in order. If it fails, the earlier ones have been
// made, so the change has to fail too.
pub fn correct(edit state: State, occasion: Occasion, batch: [SentCorrection]) -> List<Correction> {
  require not state.calendar.is_in_doubt(occasion.now)

  // Each correction is new, and is stored as it was asked for.
  claim if succeeds {
    result.size == batch.size and every i, sent in batch {
      (old state).corrections.row((occasion.meter, sent.record, sent.number)) is none
        and is_stored(state, occasion, sent, result[i])
    }
  }

  claim if succeeds {
    leaves_the_rest_alone(old state, state, occasion.meter, batch)
  }

  // The job that closes periods can run late, and a correction mustn't slip in ahead of it.
  state.calendar.close_due(occasion.now)

  spec start = state
  var made = List<Correction>()
  for done, sent in batch {
    invariant made.size == done
    invariant every i in 0..done {
      start.corrections.row((occasion.meter, batch[i].record, batch[i].number)) is none
        and is_stored(state, occasion, batch[i], made[i])
    }

    invariant leaves_the_rest_alone(start, state, occasion.meter, batch[..done])

    // `State.rules` needs these four of the whole batch.
    invariant only_gained_corrections(start, state)
    invariant if start.adds_up() { state.adds_up() }
    invariant if start.marks_conflicts() { state.marks_conflicts() }
    invariant if start.has_whole_trail() { state.has_whole_trail() }

    made.push(correct_one(edit state, occasion, sent))
  }

  made
}

fn correct_one(edit state: State, occasion: Occasion, sent: SentCorrection) -> Correction {
  spec count = (old state).records.row((occasion.meter, sent.record))?.corrections()
  spec is_next = count is some(n) and sent.number == n + 1
  claim if succeeds { is_next } else { not is_next or sent.settles is not none }

  claim if succeeds {
    is_stored(state, occasion, sent, result)
      and (old state).corrections.row((occasion.meter, sent.record, sent.number)) is none
      and state.corrections.differs_only_at(
        (old state).corrections,
        (occasion.meter, sent.record, sent.number),
      )
      and state.records.differs_only_at((old state).records, (occasion.meter, sent.record))
      and state.meters.differs_only_at((old state).meters, occasion.meter)
  }

  claim if succeeds and result.difference == 0 {
    identical(state.meters.row(occasion.meter), (old state).meters.row(occasion.meter))
  }

  claim if succeeds { only_gained_corrections(old state, state) }
  claim if succeeds and (old state).adds_up() { state.adds_up() }
  claim if succeeds and (old state).marks_conflicts() { state.marks_conflicts() }
  claim if succeeds and (old state).has_whole_trail() { state.has_whole_trail() }

  key = (occasion.meter, sent.record)
  record = state.records.get(key)
    else fail Rejection { record: sent.record, obstacle: :no_such_record }
  if sent.number != record.corrections() + 1 {
    fail Rejection { record: sent.record, obstacle: :wrong_number }
  }

  if sent.settles is some(reading) { settle(edit state, occasion.meter, sent, reading) }

  correction = Correction {
    meter: occasion.meter,
    used_at: record.reading.at,
    period: record.period,
    quantity: sent.quantity,
    difference: sent.quantity - record.standing_quantity(),
    billed_in: billing_period(record.period, state.calendar.first_open),
    settles: sent.settles,
    reason: occasion.reason,
    by: occasion.by,
    made_at: occasion.now,
    serial: state.corrections.size(),
  }

  var meter = state.meters.get(occasion.meter) else panic("a record's meter is never removed")
  meter.correct(correction)
  state.meters.put(occasion.meter, meter)

  standing = Standing { quantity: sent.quantity, corrections: sent.number }
  state.records.put(key, Record { ..record, standing })
  state.corrections.insert((occasion.meter, sent.record, sent.number), correction)
  correction
}

// Takes a reading off the list of conflicts, under each key that has sent it.
fn settle(edit state: State, meter: MeterId, sent: SentCorrection, reading: Reading) {
  claim identical(state, State { ..old state, resends: state.resends })
  claim only_settled(old state, state)

  rows = ledger.conflicts_of(state, meter, sent.record, reading)
  if not rows.any(((_, resends)) => resends.is_listed()) {
    fail Rejection { record: sent.record, obstacle: :no_such_conflict }
  }

  for (key, _) in rows {
    invariant only_settled(old state, state)

    resends = state.resends.get(key) else panic("the index has only stored rows")
    if resends.is_listed() {
      state.resends.put(key, Resends { ..resends, settled_by: sent.number })
    }
  }
}

spec fn is_stored(
  state: State,
  occasion: Occasion,
  sent: SentCorrection,
  made: Correction,
) -> Bool {
  state.corrections.row((occasion.meter, sent.record, sent.number)) == made
    and made.quantity == sent.quantity
    and made.settles == sent.settles
    and made.reason == occasion.reason
    and made.by == occasion.by
    and made.made_at == occasion.now
}

// Whether the other meters are as they were, and the records that the batch doesn't name.
spec fn leaves_the_rest_alone(
  before: State,
  after: State,
  meter: MeterId,
  batch: [SentCorrection],
) -> Bool {
  (every id: MeterId {
    id == meter or identical(after.meters.row(id), before.meters.row(id))
  })
    and every key: (MeterId, RecordId) {
      (key.0 == meter and batch.any(it => it.record == key.1))
        or identical(after.records.row(key), before.records.row(key))
    }
}

spec fn only_settled(before: State, after: State) -> Bool {
  after.resends.has_same_origin(before.resends) and every key: (MeterId, RecordId, ResendKey) {
    keeps_resends(before.resends.row(key), after.resends.row(key))
      and (before.resends.row(key) is none) == (after.resends.row(key) is none)
  }
}

// What `State.rules` needs to know of a batch, however many corrections it has.
spec fn only_gained_corrections(before: State, after: State) -> Bool {
  first_open = before.calendar.first_open
  identical(after.calendar, before.calendar)
    and identical(after.refusals, before.refusals)
    and after.records.has_same_origin(before.records)
    and after.meters.has_same_origin(before.meters)
    and after.corrections.has_same_origin(before.corrections)
    and only_settled(before, after)
    and every key: (MeterId, RecordId) {
      after.records.row(key)?.as_sent() == before.records.row(key)?.as_sent()
    }
    and every key: CorrectionKey {
      match (before.corrections.row(key), after.corrections.row(key)) {
        (none, some(added)) => added.billed_in == max(added.period, first_open)
        (was, now) => identical(was, now)
      }
    }
    and only_moved_open_totals(before, after)
}
