// The stored data, and the rules that every change to it has to follow.
import server/saved_state { Tx }
import server/store
import ./calendar { Calendar }
import ./meter { Meter, MeterId }

pub type State {
  pub calendar: Calendar = Calendar.new(),
  pub meters: store.Table<MeterId, Meter> = store.Table(),
}

pub State is store.Tables

pub const database = saved_state.Database<State>.new()

pub State is saved_state.Stored {
  keeps_members = true

  fn rules(before: State, after: State, edit tx: Tx) {
    // A new table won't compile until it's listed here.
    State { calendar, meters } = after

    stays_closed = calendar.first_open >= before.calendar.first_open
    tx.guard_rule("a closed period never opens again", stays_closed)

    closes_on_time = calendar.first_open == before.calendar.first_open
      or calendar.first_open <= calendar.open_by_clock(tx.now)
    tx.guard_rule("no period closes before its cutoff", closes_on_time)

    meters_stay = meters.all_changes(before.meters, (_, was, now) => {
      was is none or now?.customer == was?.customer
    })

    tx.guard_rule("a meter is never removed, or moved to another customer", meters_stay)
  }
}
