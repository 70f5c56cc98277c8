// The stored data, and the rules that every change to it has to follow.
part state_facts

import server/saved_state { Tx }
import server/store
import ./access
import ./calendar { Calendar, Period, is_during, period_of }
import ./correction { Correction, CorrectionIndexes, CorrectionKey }
import ./meter { Meter, Total }
import ./names { CustomerId, MeterId, RecordId }
import ./record { Record, RecordIndexes, ResendIndexes, ResendKey, Resends }
import ./refusal { Refusals }

pub type State {
  pub calendar: Calendar = Calendar.new(),
  pub meters: store.Table<MeterId, Meter> = store.Table(),
  pub refusals: store.Table<MeterId, Refusals> = store.Table(),

  // A resend may come at any time, so records are kept for good, on disk.
  pub records: store.Table<(MeterId, RecordId), Record, store.OnDisk, RecordIndexes> =
    store.Table(),
  pub resends: store.Table<(MeterId, RecordId, ResendKey), Resends, store.OnDisk, ResendIndexes> =
    store.Table(),
  pub corrections: store.Table<CorrectionKey, Correction, store.OnDisk, CorrectionIndexes> =
    store.Table(),
}

pub State is store.Tables

pub const database = saved_state.Database<State>.new()

pub State is saved_state.Stored {
  keeps_members = true

  fn rules(before: State, after: State, edit tx: Tx) {
    // A new table won't compile until it's listed here.
    State { calendar, meters, refusals, records, resends, corrections } = after
    first_open = calendar.first_open

    stays_closed = first_open >= before.calendar.first_open
    kept_stays_closed = tx.keeps_rule("a closed period never opens again", stays_closed)
    proved require kept_stays_closed

    // A change can't bring a cutoff forward for itself, by shortening the grace time.
    closes_on_time = first_open == before.calendar.first_open
      or first_open <= min(before.calendar.open_by_clock(tx.now), calendar.open_by_clock(tx.now))
    kept_closes_on_time = tx.keeps_rule("no period closes before its cutoff", closes_on_time)
    proved require kept_closes_on_time

    // A wrong clock meets that rule too. So a period closes by itself only if it's the only one
    // that's due, which also keeps a run of changes from closing them one by one.
    is_up_to_date = first_open >= calendar.open_by_clock(tx.now)
    closes_alone = first_open == before.calendar.first_open
      or not before.calendar.has_started()
      or (before.calendar.first_open.months_until(first_open) == 1 and is_up_to_date)
      or tx.role >= access.operator_role
    kept_closes_alone = tx.keeps_rule("only an operator closes two periods at once", closes_alone)
    proved require kept_closes_alone

    // A job has no caller either, so main.stet also keeps `set_grace` away from those.
    grace_stays = calendar.grace == before.calendar.grace or tx.user_id == ""
    kept_grace_stays = tx.keeps_rule("no caller changes the grace time", grace_stays)
    proved require kept_grace_stays

    // A closed period's invoice is found by its row.
    periods_stay = calendar.keeps_rows_of(before.calendar, tx.now)
    kept_periods_stay = tx.keeps_rule("each period keeps a true row in the list", periods_stay)
    proved require kept_periods_stay

    meters_stay = meters.all_changes(before.meters, (_, was, now) => was is none or now is not none)
    kept_meters_stay = tx.keeps_rule("a meter is never removed", meters_stay)
    proved require kept_meters_stay

    by_operator = meters.all_changes(before.meters, (_, was, now) => {
      not is_moved(was, now) or tx.role >= access.operator_role
    })

    kept_by_operator = tx.keeps_rule("only an operator changes a meter's customer", by_operator)
    proved require kept_by_operator

    // A period whose cutoff has passed has to close first, so that it keeps its customer.
    moves_open_periods = meters.all_changes(before.meters, (_, was, now) => {
      not is_moved(was, now) or (is_up_to_date and moves_just_open_periods(was, now, first_open))
    })

    tx.guard_rule("a new customer gets the open periods, and no closed one", moves_open_periods)

    records_stay = records.all_changes(before.records, (_, was, now) => {
      was is none or now?.as_sent() == was?.as_sent()
    })

    kept_records_stay = tx.keeps_rule("a record stays as its meter sent it", records_stay)
    proved require kept_records_stay

    corrections_stay = corrections.all_old_rows(before.corrections, _ => false)
    kept_corrections_stay =
      tx.keeps_rule("a correction is never changed or removed", corrections_stay)
    proved require kept_corrections_stay

    resends_stay = resends.all_changes(before.resends, (_, was, now) => keeps_resends(was, now))
    kept_resends_stay = tx.keeps_rule("a resend is never forgotten", resends_stay)
    proved require kept_resends_stay

    refusals_stay = refusals.all_changes(before.refusals, (_, was, now) => keeps_refusals(was, now))
    kept_refusals_stay = tx.keeps_rule("a refusal is never forgotten", refusals_stay)
    proved require kept_refusals_stay

    placed = records.all_changes(before.records, ((meter, _), was, now) => {
      if was is none and now is some(record) {
        is_up_to_date and is_placed(meter, record, first_open)
      } else {
        true
      }
    })

    kept_placed =
      tx.keeps_rule("a record is billed in its own period, or else the earliest open one", placed)
    proved require kept_placed

    corrections_placed = corrections.all_changes(before.corrections, (_, _, now) => {
      if now is some(correction) {
        is_up_to_date and correction.billed_in == max(correction.period, first_open)
      } else {
        true
      }
    })

    kept_corrections_placed = tx.keeps_rule(
      "a correction is billed in its record's period, or else the earliest open one",
      corrections_placed,
    )
    proved require kept_corrections_placed

    is_frozen = meters.all_changes(before.meters, (_, was, now) => {
      keeps_closed_totals(was, now, first_open) and keeps_closed_totals(now, was, first_open)
    })

    kept_is_frozen = tx.keeps_rule("a closed period's total never changes", is_frozen)
    proved require kept_is_frozen

    adds_up = records.totals_match(
      before.records,
      key: record => record.meter,
      amount: record => record.standing_quantity(),
      totals: meters,
      totals_before: before.meters,
      total: meter => meter.recorded(),
    )
    tx.guard_rule("a meter's totals count each of its records once", adds_up)

    by_its_key =
      records.all_new_values(before.records, it => it.key_id, id => tx.caller_id == "key:{id}")
    tx.guard_rule("a record is added only under the key that it names", by_its_key)

    is_explained = records.all_changes(before.records, (key, was, now) => {
      now?.standing == was?.standing or after.stands_by_last_correction(key)
    })

    is_in_turn =
      corrections.all_changes(before.corrections, (key, _, _) => after.follows_its_record(key))
    tx.guard_rule("a record stands as its corrections leave it", is_explained and is_in_turn)

    is_settled_openly = resends.all_changes(before.resends, ((meter, id, sent), was, now) => {
      number = now?.settled_by else return true
      number == was?.settled_by
        or (corrections.get((meter, id, number))?.settles is some(named)
          and named.at == sent.at
          and named.quantity == sent.quantity)
    })

    tx.guard_rule("a conflict is settled only by a correction that names it", is_settled_openly)

    by_staff = corrections.all_new_values(
      before.corrections,
      it => it.by.id,
      id => { id == tx.user_id and tx.role >= access.billing_role },
    )

    tx.guard_rule("a correction is made only by the member of staff that it names", by_staff)

    if not tx.skips_proof {
      proved require if before.adds_up() { after.adds_up() }
      proved require if before.lists_billed_periods() { after.lists_billed_periods() }
      proved require if before.marks_conflicts() { after.marks_conflicts() }
      proved require if before.has_whole_trail() { after.has_whole_trail() }
      proved require if before.has_no_former_in_open() {
        after.has_no_former_in_open() and moves_open_periods
      }

      proved require every period: Period {
        if before.calendar.is_closed(period) { after.bills_the_same_as(before, period) }
      }
    }
  }
}

pub fn is_placed(meter: MeterId, record: Record, first_open: Period) -> Bool {
  record.meter == meter
    and record.period == period_of(record.reading.at)
    and is_during(record.reading.at, record.period)
    and record.billed_in == if record.period >= first_open { record.period } else { first_open }
}

fn State.stands_by_last_correction(self, key: (MeterId, RecordId)) -> Bool {
  standing = @records.get(key)?.standing else return false
  @corrections.get((key.0, key.1, standing.corrections))?.quantity == standing.quantity
    and not @corrections.has((key.0, key.1, standing.corrections + 1))
}

// Whether the record counts this correction, which takes it on from the one before.
fn State.follows_its_record(self, key: CorrectionKey) -> Bool {
  (meter, id, number) = key
  correction = @corrections.get(key) else return false
  record = @records.get((meter, id)) else return false
  if not 1 <= number <= record.corrections() { return false }

  earlier = if number == 1 {
    record.reading.quantity
  } else {
    @corrections.get((meter, id, number - 1))?.quantity else return false
  }

  correction.difference == correction.quantity - earlier
    and correction.meter == meter
    and correction.used_at == record.reading.at
    and correction.period == record.period
}

// A row of resends can only count more of them. Its first time is its place among the conflicts,
// until it's settled for good.
pub fn keeps_resends(was: Resends?, now: Resends?) -> Bool {
  earlier = was else return true
  later = now else return false
  later.times >= earlier.times
    and later.first_at == earlier.first_at
    and later.is_conflict == earlier.is_conflict
    and (earlier.settled_by is none or later.settled_by == earlier.settled_by)
}

pub fn keeps_refusals(was: Refusals?, now: Refusals?) -> Bool {
  earlier = was else return true
  later = now else return false
  later.too_early_records >= earlier.too_early_records
    and later.malformed_batches >= earlier.malformed_batches
}

fn is_moved(was: Meter?, now: Meter?) -> Bool {
  earlier = was else return false
  later = now else return false
  later.customer != earlier.customer or later.former_customers != earlier.former_customers
}

fn moves_just_open_periods(was: Meter?, now: Meter?, first_open: Period) -> Bool {
  earlier = was else return true
  later = now else return false
  later.has_no_former_in(first_open) and earlier.totals.all((period, _) => {
    period >= first_open or later.customer_in(period) == earlier.customer_in(period)
  })
}

// Whether `other` has each total that `one` has for a closed period.
fn keeps_closed_totals(one: Meter?, other: Meter?, first_open: Period) -> Bool {
  meter = one else return true
  meter.totals.all((period, total) => {
    period >= first_open or (other is some(same) and same.totals.get(period) == total)
  })
}
