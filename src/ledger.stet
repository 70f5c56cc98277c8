// Takes in a meter's records. A record is known by its meter and its id, and never by the key that
// it was sent with.
import json { Json }
import ./calendar { BillableTime, Period, period_of }
import ./names { MeterId, RecordId }
import ./outcome { Outcome }
import ./record { Quantity, Reading, Record, ResendKey, Resends, billing_period }
import ./refusal
import ./state { State, is_placed, keeps_refusals, keeps_resends, only_moved_open_totals }

pub data Sender { meter: MeterId, key_id: Text }

pub data SentRecord is Json { id: RecordId, at: BillableTime, quantity: Quantity }

// A meter's clock may be a little fast. One that's years fast would put usage in a period that
// nobody will ever invoice.
const max_clock_lead = 24h

// Returns each record's outcome, in order.
pub fn receive(
  edit state: State,
  sender: Sender,
  batch: [SentRecord],
  now: Moment,
) -> List<Outcome> {
  require not state.calendar.is_in_doubt(now)

  claim result.size == batch.size
  claim every i, sent in batch { is_true_of(state, sender.meter, sent, result[i], now) }

  // A meter's outcomes come from its own records alone, and it can't touch another's.
  claim every i, sent in batch {
    result[i]
      == outcome_due(old state, sender.meter, batch[..i], sent, state.calendar.first_open, now)
  }

  claim leaves_others_alone(old state, state, sender.meter)

  // No upload undoes a correction.
  claim identical(state.corrections, (old state).corrections)
  claim every key: (MeterId, RecordId) {
    if (old state).records.row(key) is some(record) { state.records.row(key) == record }
  }

  // Which periods are open comes from the calendar and the clock alone.
  claim state.calendar.first_open
    == max((old state).calendar.first_open, (old state).calendar.open_by_clock(now))

  // Each resend is counted for staff to see, once for each time that it came.
  claim every key: (MeterId, RecordId, ResendKey) {
    times_resent(state, key)
      == times_resent(old state, key)
        + range_list(0, batch.size).count(i => is_resend_under(key, sender, batch[i], result[i]))
  }

  // So is each record that's refused.
  claim times_too_early(state, sender.meter)
    == times_too_early(old state, sender.meter) + result.count(told => told is :too_early)

  // The job that closes periods can run late, and a record mustn't slip in ahead of it.
  state.calendar.close_due(now)

  spec start = state
  var outcomes = List<Outcome>()
  for done, sent in batch {
    invariant outcomes.size == done
    invariant leaves_others_alone(start, state, sender.meter)
    invariant every id: RecordId {
      stored_reading(state, sender.meter, id)
        == first_reading(stored_reading(start, sender.meter, id), id, batch[..done], now)
    }

    invariant every i in 0..done {
      outcomes[i]
        == outcome_due(start, sender.meter, batch[..i], batch[i], start.calendar.first_open, now)
    }

    invariant every key: (MeterId, RecordId, ResendKey) {
      times_resent(state, key)
        == times_resent(start, key)
          + range_list(0, done).count(i => is_resend_under(key, sender, batch[i], outcomes[i]))
    }

    invariant times_too_early(state, sender.meter)
      == times_too_early(start, sender.meter) + outcomes.count(told => told is :too_early)

    // `State.rules` needs these four of the whole batch.
    invariant if start.marks_conflicts() { state.marks_conflicts() }
    invariant if start.has_whole_trail() { state.has_whole_trail() }
    invariant only_gained_records(start, state)
    invariant if start.adds_up() { state.adds_up() }

    outcomes.push(receive_one(edit state, sender, sent, now))
  }

  outcomes
}

fn receive_one(edit state: State, sender: Sender, sent: SentRecord, now: Moment) -> Outcome {
  // A resend is known as one whatever its key, and only a new record adds to a bill.
  claim (result is :merged | :conflict)
    == ((old state).records.row((sender.meter, sent.id)) is not none)
  claim if result is :merged | :conflict | :too_early {
    identical(state.records, old state.records) and identical(state.meters, old state.meters)
  } else {
    state.records.differs_only_at(old state.records, (sender.meter, sent.id))
  }

  claim is_true_of(state, sender.meter, sent, result, now)
  claim result == outcome_due(old state, sender.meter, [], sent, state.calendar.first_open, now)
  claim leaves_others_alone(old state, state, sender.meter)
  claim only_gained_records(old state, state)
  claim if (old state).adds_up() { state.adds_up() }
  claim if (old state).marks_conflicts() { state.marks_conflicts() }
  claim if (old state).has_whole_trail() { state.has_whole_trail() }
  claim every key: (MeterId, RecordId, ResendKey) {
    times_resent(state, key)
      == times_resent(old state, key)
        + if is_resend_under(key, sender, sent, result) { 1 } else { 0 }
  }

  claim times_too_early(state, sender.meter)
    == times_too_early(old state, sender.meter) + if result is :too_early { 1 } else { 0 }

  reading = Reading { at: sent.at, quantity: sent.quantity }
  if state.records.get((sender.meter, sent.id)) is some(first) {
    is_conflict = first.reading != reading
    resend = ResendKey { key_id: sender.key_id, at: sent.at, quantity: sent.quantity }
    key = (sender.meter, sent.id, resend)
    so_far = state.resends.get(key) else Resends {
      times: 0,
      first_at: now,
      last_at: now,
      is_conflict,

      // A new key doesn't bring a settled conflict back.
      settled_by: if is_conflict and first.corrections() > 0 {
        conflicts_of(state, sender.meter, sent.id, reading).first()?.1.settled_by
      } else {
        none
      },
    }

    state.resends.put(key, Resends { ..so_far, times: so_far.times + 1, last_at: now })
    return if is_conflict { :conflict } else { :merged }
  }

  if reading.at > now + max_clock_lead {
    reason = "{sent.id} is dated {sent.at}, which is over 24 hours ahead"
    count_refusal(edit state, sender.meter, :too_early, reason, now)
    return :too_early
  }

  period = period_of(reading.at)
  billed_in = billing_period(period, state.calendar.first_open)
  record = Record {
    meter: sender.meter,
    reading,
    period,
    billed_in,
    received_at: now,
    key_id: sender.key_id,
  }

  var meter = state.meters.get(sender.meter) else panic("a key's meter is never removed")
  meter.add(record)
  state.meters.put(sender.meter, meter)
  state.records.insert((sender.meter, sent.id), record)
  Outcome.of_record(record)
}

// The rows of a conflicting reading, of which there's one for each key that sent it.
pub fn conflicts_of(
  state: State,
  meter: MeterId,
  id: RecordId,
  reading: Reading,
) -> List<((MeterId, RecordId, ResendKey), Resends)> {
  state.resends.all_with_key(it => it.readings, (meter, id, reading.at, reading.quantity)).to_list()
}

// Tells staff of a batch that couldn't be read, or was too large.
pub fn count_malformed(edit state: State, meter: MeterId, reason: Str, now: Moment) {
  claim times_malformed(state, meter) == times_malformed(old state, meter) + 1
  claim identical(state, State { ..old state, refusals: state.refusals })
  claim leaves_others_alone(old state, state, meter)

  count_refusal(edit state, meter, :malformed, reason, now)
}

fn count_refusal(edit state: State, meter: MeterId, kind: refusal.Kind, reason: Str, now: Moment) {
  state.refusals.put(meter, refusal.with_one_more(state.refusals.get(meter), kind, reason, now))
}

// Whether the stored records bear out what a meter is told.
spec fn is_true_of(
  state: State,
  meter: MeterId,
  sent: SentRecord,
  told: Outcome,
  now: Moment,
) -> Bool {
  if told is :too_early { return sent.at > now + 24h }
  stored = state.records.row((meter, sent.id)) else return false
  is_same = stored.reading.at == sent.at and stored.reading.quantity == sent.quantity
  match told {
    :counted(period) => is_same and stored.billed_in == period and stored.period == period
    :deferred(period) => is_same and stored.billed_in == period and stored.period < period
    :merged => is_same
    :conflict | :too_early => not is_same
  }
}

spec fn stored_reading(state: State, meter: MeterId, id: RecordId) -> Reading? {
  state.records.row((meter, id))?.reading
}

// The reading that stands for an id, once the `earlier` records of a batch have been taken in.
spec fn first_reading(
  stored: Reading?,
  id: RecordId,
  earlier: [SentRecord],
  now: Moment,
) -> Reading? {
  last = earlier.last() else return stored
  if first_reading(stored, id, earlier[..earlier.size - 1], now) is some(first) { return first }

  if last.id != id or last.at > now + 24h { return none }
  Reading { at: last.at, quantity: last.quantity }
}

spec fn outcome_due(
  state: State,
  meter: MeterId,
  earlier: [SentRecord],
  sent: SentRecord,
  first_open: Period,
  now: Moment,
) -> Outcome {
  first = first_reading(stored_reading(state, meter, sent.id), sent.id, earlier, now)
  if first is some(reading) {
    return if reading.at == sent.at and reading.quantity == sent.quantity {
      :merged
    } else {
      :conflict
    }
  }

  if sent.at > now + 24h { return :too_early }
  if period_of(sent.at) < first_open { :deferred(first_open) } else { :counted(period_of(sent.at)) }
}

spec fn leaves_others_alone(before: State, after: State, meter: MeterId) -> Bool {
  (every id: MeterId {
    id == meter
      or (identical(after.meters.row(id), before.meters.row(id))
        and identical(after.refusals.row(id), before.refusals.row(id)))
  })
    and every key: (MeterId, RecordId) {
      key.0 == meter or identical(after.records.row(key), before.records.row(key))
    }
}

spec fn times_resent(state: State, key: (MeterId, RecordId, ResendKey)) -> Int {
  state.resends.row(key)?.times else 0
}

spec fn times_too_early(state: State, meter: MeterId) -> Int {
  state.refusals.row(meter)?.too_early_records else 0
}

spec fn times_malformed(state: State, meter: MeterId) -> Int {
  state.refusals.row(meter)?.malformed_batches else 0
}

spec fn is_resend_under(
  key: (MeterId, RecordId, ResendKey),
  sender: Sender,
  sent: SentRecord,
  told: Outcome,
) -> Bool {
  (told is :merged | :conflict)
    and key.0 == sender.meter
    and key.1 == sent.id
    and key.2.key_id == sender.key_id
    and key.2.at == sent.at
    and key.2.quantity == sent.quantity
}

// What `State.rules` needs to know of a batch, however many records it has.
spec fn only_gained_records(before: State, after: State) -> Bool {
  first_open = before.calendar.first_open
  identical(after.calendar, before.calendar)
    and identical(after.corrections, before.corrections)
    and after.records.has_same_origin(before.records)
    and after.meters.has_same_origin(before.meters)
    and after.resends.has_same_origin(before.resends)
    and after.refusals.has_same_origin(before.refusals)
    and every id: MeterId {
      keeps_refusals(before.refusals.row(id), after.refusals.row(id))
    }
    and every key: (MeterId, RecordId, ResendKey) {
      keeps_resends(before.resends.row(key), after.resends.row(key))
    }
    and every key: (MeterId, RecordId) {
      match (before.records.row(key), after.records.row(key)) {
        (none, some(added)) => is_placed(key.0, added, first_open)
        (was, now) => identical(was, now)
      }
    }
    and only_moved_open_totals(before, after)
}
