// The rules that `State.rules` checks as each change is saved. A change that breaks one is refused.
//
// A rule that uses `keeps_rule` is also proved of every route and job, by the `proved require`
// after it. One that uses `guard_rule` doesn't prove as it's written. Its comment says why, or
// what's proved in its place.
part of state

fn calendar_rules(before: Calendar, after: Calendar, edit tx: Tx) {
  first_open = after.first_open

  stays_closed = first_open >= before.first_open
  kept_stays_closed = tx.keeps_rule("a closed period never opens again", stays_closed)
  proved require kept_stays_closed

  // A change can't bring a cutoff forward for itself, by shortening the grace time.
  closes_on_time = first_open == before.first_open
    or first_open <= min(before.open_by_clock(tx.now), after.open_by_clock(tx.now))
  kept_closes_on_time = tx.keeps_rule("no period closes before its cutoff", closes_on_time)
  proved require kept_closes_on_time

  // A wrong clock meets that rule too. So a period closes by itself only if it's the only one
  // that's due, which also keeps a run of changes from closing them one by one.
  closes_alone = first_open == before.first_open
    or not before.has_started()
    or (before.first_open.months_until(first_open) == 1 and has_none_due(after, tx.now))
    or tx.role >= access.operator_role
  kept_closes_alone = tx.keeps_rule("only an operator closes two periods at once", closes_alone)
  proved require kept_closes_alone

  // A job has no caller either, so main.stet also keeps `set_grace` away from those.
  grace_stays = after.grace == before.grace or tx.user_id == ""
  kept_grace_stays = tx.keeps_rule("no caller changes the grace time", grace_stays)
  proved require kept_grace_stays

  // A closed period's invoice is found by its row.
  periods_stay = after.keeps_rows_of(before, tx.now)
  kept_periods_stay = tx.keeps_rule("each period keeps a true row in the list", periods_stay)
  proved require kept_periods_stay
}

// Whether every period whose cutoff has passed has been closed.
fn has_none_due(calendar: Calendar, now: Moment) -> Bool {
  calendar.first_open >= calendar.open_by_clock(now)
}

fn meter_rules(before: State, after: State, edit tx: Tx) {
  meters_stay =
    after.meters.all_changes(before.meters, (_, was, now) => was is none or now is not none)
  kept_meters_stay = tx.keeps_rule("a meter is never removed", meters_stay)
  proved require kept_meters_stay

  by_operator = after.meters.all_changes(before.meters, (_, was, now) => {
    not changes_customer(was, now) or tx.role >= access.operator_role
  })

  kept_by_operator = tx.keeps_rule("only an operator changes a meter's customer", by_operator)
  proved require kept_by_operator

  // A period whose cutoff has passed has to close first, so that it keeps its customer.
  is_up_to_date = has_none_due(after.calendar, tx.now)
  new_customers_get_open_periods = after.meters.all_changes(before.meters, (_, was, now) => {
    not changes_customer(was, now)
      or (is_up_to_date and hands_over_at(after.calendar.first_open, was, now))
  })

  // This one's proof needs a fact about the meters that were already stored.
  tx.guard_rule(
    "a new customer gets the open periods, and no closed one",
    new_customers_get_open_periods,
  )
  if not tx.skips_proof {
    proved require if before.bills_current_customers() { new_customers_get_open_periods }
  }
}

fn changes_customer(was: Meter?, now: Meter?) -> Bool {
  earlier = was else return false
  later = now else return false
  later.customer != earlier.customer or later.former_customers != earlier.former_customers
}

// Whether the periods before this one keep their customers, and the rest go to the current one.
fn hands_over_at(first_open: Period, was: Meter?, now: Meter?) -> Bool {
  earlier = was else return true
  later = now else return false
  later.bills_current_customer_from(first_open) and earlier.totals.all((period, _) => {
    period >= first_open or later.customer_in(period) == earlier.customer_in(period)
  })
}

fn record_rules(before: State, after: State, edit tx: Tx) {
  records_stay = after.records.all_changes(before.records, (_, was, now) => {
    was is none or now?.as_sent() == was?.as_sent()
  })

  kept_records_stay = tx.keeps_rule("a record stays as its meter sent it", records_stay)
  proved require kept_records_stay

  is_up_to_date = has_none_due(after.calendar, tx.now)
  placed = after.records.all_changes(before.records, ((meter, _), was, now) => {
    if was is none and now is some(record) {
      is_up_to_date and is_placed(meter, record, after.calendar.first_open)
    } else {
      true
    }
  })

  kept_placed =
    tx.keeps_rule("a record is billed in its own period, or else the earliest open one", placed)
  proved require kept_placed

  // This isn't proved, since a proof doesn't know that a handler's caller is the change's.
  by_its_key =
    after.records.all_new_values(before.records, it => it.key_id, id => tx.caller_id == "key:{id}")
  tx.guard_rule("a record is added only under the key that it names", by_its_key)
}

pub fn is_placed(meter: MeterId, record: Record, first_open: Period) -> Bool {
  record.meter == meter
    and record.period == period_of(record.reading.at)
    and is_during(record.reading.at, record.period)
    and record.billed_in == if record.period >= first_open { record.period } else { first_open }
}

fn resend_and_refusal_rules(before: State, after: State, edit tx: Tx) {
  resends_stay = after.resends.all_changes(before.resends, (_, was, now) => keeps_resends(was, now))
  kept_resends_stay = tx.keeps_rule("a resend is never forgotten", resends_stay)
  proved require kept_resends_stay

  refusals_stay =
    after.refusals.all_changes(before.refusals, (_, was, now) => keeps_refusals(was, now))
  kept_refusals_stay = tx.keeps_rule("a refusal is never forgotten", refusals_stay)
  proved require kept_refusals_stay
}

// A row of resends can only count more of them. Its first time is its place among the conflicts,
// until it's settled for good.
pub fn keeps_resends(was: Resends?, now: Resends?) -> Bool {
  earlier = was else return true
  later = now else return false
  later.times >= earlier.times
    and later.first_at == earlier.first_at
    and later.is_conflict == earlier.is_conflict
    and (earlier.settled_by is none or later.settled_by == earlier.settled_by)
}

pub fn keeps_refusals(was: Refusals?, now: Refusals?) -> Bool {
  earlier = was else return true
  later = now else return false
  later.too_early_records >= earlier.too_early_records
    and later.malformed_batches >= earlier.malformed_batches
}

fn correction_rules(before: State, after: State, edit tx: Tx) {
  corrections_stay = after.corrections.all_old_rows(before.corrections, _ => false)
  kept_corrections_stay =
    tx.keeps_rule("a correction is never changed or removed", corrections_stay)
  proved require kept_corrections_stay

  is_up_to_date = has_none_due(after.calendar, tx.now)
  placed = after.corrections.all_changes(before.corrections, (_, _, now) => {
    if now is some(correction) {
      is_up_to_date and correction.billed_in == max(correction.period, after.calendar.first_open)
    } else {
      true
    }
  })

  kept_placed = tx.keeps_rule(
    "a correction is billed in its record's period, or else the earliest open one",
    placed,
  )
  proved require kept_placed

  // This depends on the corrections that were already stored, so `State.has_whole_trail` is proved
  // instead.
  is_explained = after.records.all_changes(before.records, (key, was, now) => {
    now?.standing == was?.standing or after.stands_by_last_correction(key)
  })

  is_in_turn =
    after.corrections.all_changes(before.corrections, (key, _, _) => after.follows_its_record(key))
  tx.guard_rule("a record stands as its corrections leave it", is_explained and is_in_turn)

  // This isn't proved, since those rows are found by an index on disk, which a proof can't see
  // into.
  is_settled_openly = after.resends.all_changes(before.resends, ((meter, id, sent), was, now) => {
    number = now?.settled_by else return true
    number == was?.settled_by
      or (after.corrections.get((meter, id, number))?.settles is some(named)
        and named.at == sent.at
        and named.quantity == sent.quantity)
  })

  tx.guard_rule("a conflict is settled only by a correction that names it", is_settled_openly)

  // This isn't proved, since a proof doesn't know who the handler's caller is.
  by_staff = after.corrections.all_new_values(
    before.corrections,
    it => it.by.id,
    id => { id == tx.user_id and tx.role >= access.billing_role },
  )

  tx.guard_rule("a correction is made only by the member of staff that it names", by_staff)
}

fn State.stands_by_last_correction(self, key: (MeterId, RecordId)) -> Bool {
  standing = @records.get(key)?.standing else return false
  @corrections.get((key.0, key.1, standing.corrections))?.quantity == standing.quantity
    and not @corrections.has((key.0, key.1, standing.corrections + 1))
}

// Whether the record counts this correction, which takes it on from the one before.
fn State.follows_its_record(self, key: CorrectionKey) -> Bool {
  (meter, id, number) = key
  correction = @corrections.get(key) else return false
  record = @records.get((meter, id)) else return false
  if not 1 <= number <= record.corrections() { return false }

  earlier = if number == 1 {
    record.reading.quantity
  } else {
    @corrections.get((meter, id, number - 1))?.quantity else return false
  }

  correction.difference == correction.quantity - earlier
    and correction.meter == meter
    and correction.used_at == record.reading.at
    and correction.period == record.period
}

fn total_rules(before: State, after: State, edit tx: Tx) {
  first_open = after.calendar.first_open
  is_frozen = after.meters.all_changes(before.meters, (_, was, now) => {
    keeps_closed_totals(was, now, first_open) and keeps_closed_totals(now, was, first_open)
  })

  kept_is_frozen = tx.keeps_rule("a closed period's total never changes", is_frozen)
  proved require kept_is_frozen

  // `State.adds_up` is proved in place of this. It goes period by period, over every stored row.
  adds_up = after.records.totals_match(
    before.records,
    key: record => record.meter,
    amount: record => record.standing_quantity(),
    totals: after.meters,
    totals_before: before.meters,
    total: meter => meter.recorded(),
  )
  tx.guard_rule("a meter's totals count each of its records once", adds_up)
}

// Whether `other` has each total that `one` has for a closed period.
fn keeps_closed_totals(one: Meter?, other: Meter?, first_open: Period) -> Bool {
  meter = one else return true
  meter.totals.all((period, total) => {
    period >= first_open or (other is some(same) and same.totals.get(period) == total)
  })
}
