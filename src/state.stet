// The stored data, and the rules that every change to it has to follow.
import server/saved_state { Tx }
import server/store
import ./access
import ./calendar { Calendar, Period, is_during, period_of }
import ./correction { Correction, CorrectionIndexes, CorrectionKey }
import ./meter { Balance, Meter, Total }
import ./names { CustomerId, MeterId, RecordId }
import ./record { Reading, Record, RecordIndexes, ResendIndexes, ResendKey, Resends }
import ./refusal { Refusals }

pub type State {
  pub calendar: Calendar = Calendar.new(),
  pub meters: store.Table<MeterId, Meter> = store.Table(),
  pub refusals: store.Table<MeterId, Refusals> = store.Table(),

  // A resend may come at any time, so records are kept for good, on disk.
  pub records: store.Table<(MeterId, RecordId), Record, store.OnDisk, RecordIndexes> =
    store.Table(),
  pub resends: store.Table<(MeterId, RecordId, ResendKey), Resends, store.OnDisk, ResendIndexes> =
    store.Table(),
  pub corrections: store.Table<CorrectionKey, Correction, store.OnDisk, CorrectionIndexes> =
    store.Table(),
}

pub State is store.Tables

pub const database = saved_state.Database<State>.new()

pub State is saved_state.Stored {
  keeps_members = true

  fn rules(before: State, after: State, edit tx: Tx) {
    // A new table won't compile until it's listed here.
    State { calendar, meters, refusals, records, resends, corrections } = after
    first_open = calendar.first_open

    stays_closed = first_open >= before.calendar.first_open
    kept_stays_closed = tx.keeps_rule("a closed period never opens again", stays_closed)
    proved require kept_stays_closed

    // A change can't bring a cutoff forward for itself, by shortening the grace time.
    closes_on_time = first_open == before.calendar.first_open
      or first_open <= min(before.calendar.open_by_clock(tx.now), calendar.open_by_clock(tx.now))
    kept_closes_on_time = tx.keeps_rule("no period closes before its cutoff", closes_on_time)
    proved require kept_closes_on_time

    // A wrong clock meets that rule too. So a period closes by itself only if it's the only one
    // that's due, which also keeps a run of changes from closing them one by one.
    is_up_to_date = first_open >= calendar.open_by_clock(tx.now)
    closes_alone = first_open == before.calendar.first_open
      or not before.calendar.has_started()
      or (before.calendar.first_open.months_until(first_open) == 1 and is_up_to_date)
      or tx.role >= access.operator_role
    kept_closes_alone = tx.keeps_rule("only an operator closes two periods at once", closes_alone)
    proved require kept_closes_alone

    // A job has no caller either, so main.stet also keeps `set_grace` away from those.
    grace_stays = calendar.grace == before.calendar.grace or tx.user_id == ""
    kept_grace_stays = tx.keeps_rule("no caller changes the grace time", grace_stays)
    proved require kept_grace_stays

    // A closed period's invoice is found by its row.
    periods_stay = calendar.keeps_rows_of(before.calendar, tx.now)
    kept_periods_stay = tx.keeps_rule("each period keeps a true row in the list", periods_stay)
    proved require kept_periods_stay

    meters_stay = meters.all_changes(before.meters, (_, was, now) => was is none or now is not none)
    kept_meters_stay = tx.keeps_rule("a meter is never removed", meters_stay)
    proved require kept_meters_stay

    by_operator = meters.all_changes(before.meters, (_, was, now) => {
      not is_moved(was, now) or tx.role >= access.operator_role
    })

    kept_by_operator = tx.keeps_rule("only an operator changes a meter's customer", by_operator)
    proved require kept_by_operator

    // A period whose cutoff has passed has to close first, so that it keeps its customer.
    moves_open_periods = meters.all_changes(before.meters, (_, was, now) => {
      not is_moved(was, now) or (is_up_to_date and moves_just_open_periods(was, now, first_open))
    })

    tx.guard_rule("a new customer gets the open periods, and no closed one", moves_open_periods)

    records_stay = records.all_changes(before.records, (_, was, now) => {
      was is none or now?.as_sent() == was?.as_sent()
    })

    kept_records_stay = tx.keeps_rule("a record stays as its meter sent it", records_stay)
    proved require kept_records_stay

    corrections_stay = corrections.all_old_rows(before.corrections, _ => false)
    kept_corrections_stay =
      tx.keeps_rule("a correction is never changed or removed", corrections_stay)
    proved require kept_corrections_stay

    resends_stay = resends.all_changes(before.resends, (_, was, now) => keeps_resends(was, now))
    kept_resends_stay = tx.keeps_rule("a resend is never forgotten", resends_stay)
    proved require kept_resends_stay

    refusals_stay = refusals.all_changes(before.refusals, (_, was, now) => keeps_refusals(was, now))
    kept_refusals_stay = tx.keeps_rule("a refusal is never forgotten", refusals_stay)
    proved require kept_refusals_stay

    placed = records.all_changes(before.records, ((meter, _), was, now) => {
      if was is none and now is some(record) {
        is_up_to_date and is_placed(meter, record, first_open)
      } else {
        true
      }
    })

    kept_placed =
      tx.keeps_rule("a record is billed in its own period, or else the earliest open one", placed)
    proved require kept_placed

    corrections_placed = corrections.all_changes(before.corrections, (_, _, now) => {
      if now is some(correction) {
        is_up_to_date and correction.billed_in == max(correction.period, first_open)
      } else {
        true
      }
    })

    kept_corrections_placed = tx.keeps_rule(
      "a correction is billed in its record's period, or else the earliest open one",
      corrections_placed,
    )
    proved require kept_corrections_placed

    is_frozen = meters.all_changes(before.meters, (_, was, now) => {
      keeps_closed_totals(was, now, first_open) and keeps_closed_totals(now, was, first_open)
    })

    kept_is_frozen = tx.keeps_rule("a closed period's total never changes", is_frozen)
    proved require kept_is_frozen

    adds_up = records.totals_match(
      before.records,
      key: record => record.meter,
      amount: record => record.standing_quantity(),
      totals: meters,
      totals_before: before.meters,
      total: meter => meter.recorded(),
    )
    tx.guard_rule("a meter's totals count each of its records once", adds_up)

    by_its_key =
      records.all_new_values(before.records, it => it.key_id, id => tx.caller_id == "key:{id}")
    tx.guard_rule("a record is added only under the key that it names", by_its_key)

    is_explained = records.all_changes(before.records, (key, was, now) => {
      now?.standing == was?.standing or after.stands_by_last_correction(key)
    })

    is_in_turn =
      corrections.all_changes(before.corrections, (key, _, _) => after.follows_its_record(key))
    tx.guard_rule("a record stands as its corrections leave it", is_explained and is_in_turn)

    is_settled_openly = resends.all_changes(before.resends, ((meter, id, sent), was, now) => {
      number = now?.settled_by else return true
      number == was?.settled_by
        or (corrections.get((meter, id, number))?.settles is some(named)
          and named.at == sent.at
          and named.quantity == sent.quantity)
    })

    tx.guard_rule("a conflict is settled only by a correction that names it", is_settled_openly)

    by_staff = corrections.all_new_values(
      before.corrections,
      it => it.by.id,
      id => { id == tx.user_id and tx.role >= access.billing_role },
    )

    tx.guard_rule("a correction is made only by the member of staff that it names", by_staff)

    if not tx.skips_proof {
      proved require if before.adds_up() { after.adds_up() }
      proved require if before.lists_billed_periods() { after.lists_billed_periods() }
      proved require if before.marks_conflicts() { after.marks_conflicts() }
      proved require if before.has_whole_trail() { after.has_whole_trail() }
      proved require if before.has_no_former_in_open() {
        after.has_no_former_in_open() and moves_open_periods
      }

      proved require every period: Period {
        if before.calendar.is_closed(period) { after.bills_the_same_as(before, period) }
      }
    }
  }
}

pub fn is_placed(meter: MeterId, record: Record, first_open: Period) -> Bool {
  record.meter == meter
    and record.period == period_of(record.reading.at)
    and is_during(record.reading.at, record.period)
    and record.billed_in == if record.period >= first_open { record.period } else { first_open }
}

fn State.stands_by_last_correction(self, key: (MeterId, RecordId)) -> Bool {
  standing = @records.get(key)?.standing else return false
  @corrections.get((key.0, key.1, standing.corrections))?.quantity == standing.quantity
    and not @corrections.has((key.0, key.1, standing.corrections + 1))
}

// Whether the record counts this correction, which takes it on from the one before.
fn State.follows_its_record(self, key: CorrectionKey) -> Bool {
  (meter, id, number) = key
  correction = @corrections.get(key) else return false
  record = @records.get((meter, id)) else return false
  if not 1 <= number <= record.corrections() { return false }

  earlier = if number == 1 {
    record.reading.quantity
  } else {
    @corrections.get((meter, id, number - 1))?.quantity else return false
  }

  correction.difference == correction.quantity - earlier
    and correction.meter == meter
    and correction.used_at == record.reading.at
    and correction.period == record.period
}

// A row of resends can only count more of them. Its first time is its place among the conflicts,
// until it's settled for good.
pub fn keeps_resends(was: Resends?, now: Resends?) -> Bool {
  earlier = was else return true
  later = now else return false
  later.times >= earlier.times
    and later.first_at == earlier.first_at
    and later.is_conflict == earlier.is_conflict
    and (earlier.settled_by is none or later.settled_by == earlier.settled_by)
}

pub fn keeps_refusals(was: Refusals?, now: Refusals?) -> Bool {
  earlier = was else return true
  later = now else return false
  later.too_early_records >= earlier.too_early_records
    and later.malformed_batches >= earlier.malformed_batches
}

fn is_moved(was: Meter?, now: Meter?) -> Bool {
  earlier = was else return false
  later = now else return false
  later.customer != earlier.customer or later.former_customers != earlier.former_customers
}

fn moves_just_open_periods(was: Meter?, now: Meter?, first_open: Period) -> Bool {
  earlier = was else return true
  later = now else return false
  later.has_no_former_in(first_open) and earlier.totals.all((period, _) => {
    period >= first_open or later.customer_in(period) == earlier.customer_in(period)
  })
}

// Whether `other` has each total that `one` has for a closed period.
fn keeps_closed_totals(one: Meter?, other: Meter?, first_open: Period) -> Bool {
  meter = one else return true
  meter.totals.all((period, total) => {
    period >= first_open or (other is some(same) and same.totals.get(period) == total)
  })
}

// Whether the meters are the same but for their totals in open periods.
pub spec fn only_moved_open_totals(before: State, after: State) -> Bool {
  every id: MeterId {
    match (before.meters.row(id), after.meters.row(id)) {
      (some(was), some(now)) => now.customer == was.customer
        and now.former_customers == was.former_customers
        and every period: Period {
          period >= before.calendar.first_open or now.totals.get(period) == was.totals.get(period)
        }
      (was, now) => was is none and now is none
    }
  }
}

// Every total is the sum of the stored records and differences that belong in it. A new server
// starts out that way, and `State.rules` proves that each change keeps it so.
pub spec fn State.adds_up(self) -> Bool {
  @records_have_meters()
    and @corrections_have_meters()
    and (every period: Period {
      @adjustments_in_totals(period) == @adjustments_in_records(period) + @late_differences(period)
        and @lines_in_totals(period) == @lines_in_corrections(period)
    })
    and every id: MeterId {
      (every period: Period { @period_adds_up(id, period) })
        // This goes for each later period too, so it's still true when one closes.
        and every first_open: Period {
          if first_open >= @calendar.first_open {
            @billed(id, first_open) == @used_before(id, first_open)
          }
        }
    }
}

pub proof fn new_state_adds_up() { claim State {}.adds_up() }

pub spec fn State.records_have_meters(self) -> Bool {
  every key: (MeterId, RecordId) {
    if @records.row(key) is some(record) {
      record.meter == key.0 and @meters.row(key.0) is not none
    }
  }
}

pub spec fn State.corrections_have_meters(self) -> Bool {
  every key: CorrectionKey {
    if @corrections.row(key) is some(correction) {
      correction.meter == key.0 and @meters.row(key.0) is not none
    }
  }
}

pub spec fn State.adjustments_in_totals(self, period: Period) -> Int {
  @meters.sum(it => it.totals.get(period)?.adjustments else 0)
}

pub spec fn State.adjustments_in_records(self, period: Period) -> Int {
  @records.sum(it => if it.billed_in == period and it.period != period {
    it.reading.quantity
  } else {
    0
  })
}

pub spec fn State.late_differences(self, period: Period) -> Int {
  @corrections.sum(it => if it.billed_in == period and it.period != period {
    it.difference
  } else {
    0
  })
}

pub spec fn State.lines_in_totals(self, period: Period) -> Int {
  @meters.sum(it => it.totals.get(period)?.correction_lines else 0)
}

pub spec fn State.lines_in_corrections(self, period: Period) -> Int {
  @corrections.sum(it => if is_line_of(it, period) { 1 } else { 0 })
}

pub spec fn is_line_of(correction: Correction, period: Period) -> Bool {
  correction.billed_in == period and correction.period != period and correction.difference != 0
}

spec fn State.period_adds_up(self, id: MeterId, period: Period) -> Bool {
  total = @total(id, period)
  (total?.usage else 0)
      == @records.sum(it => {
        if it.meter == id and it.billed_in == period and it.period == period {
          it.reading.quantity
        } else {
          0
        }
      })
        + @corrections.sum(it => {
          if it.meter == id and it.billed_in == period and it.period == period {
            it.difference
          } else {
            0
          }
        })
    and (total?.adjustments else 0)
      == @records.sum(it => {
        if it.meter == id and it.billed_in == period and it.period != period {
          it.reading.quantity
        } else {
          0
        }
      })
        + @corrections.sum(it => {
          if it.meter == id and it.billed_in == period and it.period != period {
            it.difference
          } else {
            0
          }
        })
}

spec fn State.billed(self, id: MeterId, first_open: Period) -> Int {
  if @meters.row(id) is some(meter) { meter.billed(first_open) } else { 0 }
}

// The standing quantities of a meter's records from before a period, wherever they're billed.
spec fn State.used_before(self, id: MeterId, period: Period) -> Int {
  @records.sum(it => if it.meter == id and it.period < period {
    it.standing?.quantity else it.reading.quantity
  } else {
    0
  })
}

// No record or correction is billed in a period that has closed without an invoice.
spec fn State.lists_billed_periods(self) -> Bool {
  @calendar.periods.row(@calendar.first_open) is not none
    and every key: (MeterId, RecordId) {
      if @records.row(key) is some(record) and record.billed_in < @calendar.first_open {
        @calendar.periods.row(record.billed_in) is some(:closed_at(_))
      }
    }
    and every key: CorrectionKey {
      if @corrections.row(key) is some(correction) and correction.billed_in < @calendar.first_open {
        @calendar.periods.row(correction.billed_in) is some(:closed_at(_))
      }
    }
}

// The server's first start makes that so, and `State.rules` proves that each change keeps it so.
pub fn first_start_lists_periods(
  edit state: State,
  grace: Duration?,
  now: Moment,
) -> ProofOnly<Bool> {
  claim result

  state = State {}
  state.calendar.set_grace(grace, now)
  proof_only(state.lists_billed_periods())
}

// Each resend is of a stored record, and is marked as a conflict just if it differs from that.
pub spec fn State.marks_conflicts(self) -> Bool {
  every key: (MeterId, RecordId, ResendKey) {
    if @resends.row(key) is some(resends) {
      @records.row((key.0, key.1)) is some(first)
        and resends.is_conflict
          == (key.2.at != first.reading.at or key.2.quantity != first.reading.quantity)
    }
  }
}

pub proof fn new_state_marks_conflicts() { claim State {}.marks_conflicts() }

// A record's corrections are numbered from 1 with no gap. Each takes it on from the one before, and
// it stands at the last.
pub spec fn State.has_whole_trail(self) -> Bool {
  (every key: CorrectionKey {
    match (@records.row((key.0, key.1)), @corrections.row(key)) {
      (some(record), some(correction)) => 1 <= key.2 <= record.corrections()
        and correction.period == record.period
        and correction.used_at == record.reading.at
        and correction.difference == correction.quantity - @quantity_after(key.0, key.1, key.2 - 1)
      (some(record), none) => not 1 <= key.2 <= record.corrections()
      (none, correction) => correction is none
    }
  })
    and every key: (MeterId, RecordId) {
      if @records.row(key) is some(record) {
        record.standing_quantity() == @quantity_after(key.0, key.1, record.corrections())
      }
    }
}

spec fn State.quantity_after(self, meter: MeterId, id: RecordId, corrections: Int) -> Int {
  if corrections <= 0 { return @records.row((meter, id))?.reading.quantity else 0 }
  @corrections.row((meter, id, corrections))?.quantity else 0
}

pub proof fn new_state_has_whole_trail() { claim State {}.has_whole_trail() }

pub spec fn State.has_no_former_in_open(self) -> Bool {
  every id: MeterId {
    if @meters.row(id) is some(meter) { meter.has_no_former_in(@calendar.first_open) }
  }
}

pub proof fn new_state_has_no_former_in_open() { claim State {}.has_no_former_in_open() }

// Nobody is billed for an open period of a meter that's no longer theirs.
pub proof fn open_periods_go_to_current_customer(state: State, id: MeterId, period: Period) {
  require state.has_no_former_in_open(), not state.calendar.is_closed(period)

  claim state.customer_in(id, period) == state.meters.row(id)?.customer
}

pub spec fn State.total(self, id: MeterId, period: Period) -> Total? {
  @meters.row(id)?.totals.get(period)
}

pub spec fn State.customer_in(self, id: MeterId, period: Period) -> CustomerId? {
  @meters.row(id)?.customer_in(period)
}

// Whether nothing that's in a period's invoice has changed since `earlier`.
pub spec fn State.bills_the_same_as(self, earlier: State, period: Period) -> Bool {
  (every id: MeterId {
    @total(id, period) == earlier.total(id, period)
      and (earlier.customer_in(id, period) is none
        or @customer_in(id, period) == earlier.customer_in(id, period))
  })
    and every key: (MeterId, RecordId) {
      match (earlier.records.row(key), @records.row(key)) {
        (some(was), now) => now?.as_sent() == was.as_sent()
        (none, some(added)) => added.billed_in != period
        (none, none) => true
      }
    }
    and every key: CorrectionKey {
      match (earlier.corrections.row(key), @corrections.row(key)) {
        (some(was), now) => now == was
        (none, some(added)) => added.billed_in != period
        (none, none) => true
      }
    }
}

// `State.rules` proves that of one change to a state whose period has closed, so it's true of many.
pub proof fn closed_bills_stay(first: State, second: State, third: State, period: Period) {
  require second.bills_the_same_as(first, period), third.bills_the_same_as(second, period)

  claim third.bills_the_same_as(first, period)
}

// The rows of a conflicting reading, of which there's one for each key that sent it.
pub fn State.conflicts_of(
  self,
  meter: MeterId,
  id: RecordId,
  reading: Reading,
) -> List<((MeterId, RecordId, ResendKey), Resends)> {
  @resends.all_with_key(it => it.readings, (meter, id, reading.at, reading.quantity)).to_list()
}

pub fn State.balance(self, id: MeterId) -> Balance? {
  // A meter is billed for all that it used in closed periods, once, however late it said so and
  // however often that was corrected.
  claim if @adds_up() and result is some(balance) {
    balance.lifetime_billed == @used_before(id, @calendar.first_open)
  }

  claim (result is none) == (@meters.row(id) is none)

  (try @meters.get(id)).balance(@calendar.first_open)
}
