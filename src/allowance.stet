// How many records each meter may send. This keeps a broken or stolen meter from quickly filling
// the disk. It's counted by meter, so a new key doesn't bring a new allowance.
import error
import system
import server/rate

// Past `max_keys`, meters would share allowances, and it needs no limit because only an operator
// can add a meter.
const daily = rate.Rate {
  name: "records",
  n: 100_000,
  per: 24h,
  burst: 100_000,
  max_keys: system.no_limit,
}

// Calls `save` on this many records of the meter's allowance, or fails with 429 if it has fewer.
pub fn spend<T>(meter: Str, records: Size, save: fn() -> T fails error.Error) -> T {
  charge =
    rate.try_charge(daily, meter, records) else fail rate.over_limit_error(daily, meter, records)
  saved = save() catch e {
    // The clock may have jumped while the change waited for its turn.
    if e.code == "clock_in_doubt" {
      rate.refund(daily, take charge)
    } else {
      rate.commit(take charge)
    }

    fail e
  }

  rate.commit(take charge)
  saved
}
