// The stored data. state_rules.stet has the rules that every change to it has to follow, and
// state_facts.stet has what's proved of it as a whole.
part state_rules, state_facts

import server/saved_state { Tx }
import server/store
import ./access
import ./calendar { Calendar, Period, is_during, period_of }
import ./correction { Correction, CorrectionIndexes, CorrectionKey }
import ./meter { Meter, Total }
import ./names { CustomerId, MeterId, RecordId }
import ./record { Record, RecordIndexes, ResendIndexes, ResendKey, Resends }
import ./refusal { Refusals }

pub type State {
  pub calendar: Calendar = Calendar.new(),
  pub meters: store.Table<MeterId, Meter> = store.Table(),
  pub refusals: store.Table<MeterId, Refusals> = store.Table(),

  // A resend may come at any time, so records are kept for good, on disk.
  pub records: store.Table<(MeterId, RecordId), Record, store.OnDisk, RecordIndexes> =
    store.Table(),
  pub resends: store.Table<(MeterId, RecordId, ResendKey), Resends, store.OnDisk, ResendIndexes> =
    store.Table(),
  pub corrections: store.Table<CorrectionKey, Correction, store.OnDisk, CorrectionIndexes> =
    store.Table(),
}

pub State is store.Tables

pub const database = saved_state.Database<State>.new()

pub State is saved_state.Stored {
  keeps_members = true

  fn rules(before: State, after: State, edit tx: Tx) {
    // A new table won't compile until it's listed here, as a reminder to give it rules.
    State { calendar: _, meters: _, refusals: _, records: _, resends: _, corrections: _ } = after

    calendar_rules(before.calendar, after.calendar, edit tx)
    meter_rules(before, after, edit tx)
    record_rules(before, after, edit tx)
    resend_and_refusal_rules(before, after, edit tx)
    correction_rules(before, after, edit tx)
    total_rules(before, after, edit tx)

    // Every change keeps the facts in state_facts.stet true. Keep these lines here: the proofs in
    // the functions above are passed on to each route only if this one has a `proved require` too.
    if not tx.skips_proof {
      proved require if before.adds_up() { after.adds_up() }
      proved require if before.lists_billed_periods() { after.lists_billed_periods() }
      proved require if before.marks_conflicts() { after.marks_conflicts() }
      proved require if before.has_whole_trail() { after.has_whole_trail() }
      proved require if before.bills_current_customers() { after.bills_current_customers() }
      proved require every period: Period {
        if before.calendar.is_closed(period) { after.bills_the_same_as(before, period) }
      }
    }
  }
}
