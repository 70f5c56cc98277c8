// How many records each meter may send. This keeps a broken or stolen meter from quickly filling
// the disk. It's counted by meter, so a new key doesn't bring a new allowance.
//
// server/rate won't do here. A request that panics or runs out of CPU time runs only its cleanups,
// and a cleanup can't hold that library's receipt for a refund.
import error

// A meter may send a day's records at once.
const day = 24h
const time_to_earn_record = day / 100_000

// When each meter will have earned back all that it has spent. Only an operator can add a meter, so
// this needs no limit.
type Debts { paid_off_at: Map<Text, MonotonicTime> = Map() }

locked port Allowances = Debts { charge, refund }
default Allowances = Debts {}

// If the meter hasn't that many left, this charges nothing, and returns how long until it will.
fn Debts.charge(edit self, meter: Str, records: Size) -> Duration? {
  now = Clock.monotonic()
  paid_off_at = max(@paid_off_at.get(meter) else now, now) + time_to_earn_record * records
  if paid_off_at - now > day { return paid_off_at - now - day }
  @paid_off_at[meter] = paid_off_at
  none
}

fn Debts.refund(edit self, meter: Str, records: Size) {
  if edit @paid_off_at.get(meter) is some(time) { time -= time_to_earn_record * records }
}

// It's refunded however its request ends, unless it's kept.
unique type Charge { meter: Text, records: Size } cleanup Allowances.refund(meter, records)

fn Charge.keep(take self) { @cancel_cleanup() }

// Calls `save` on this many records of the meter's allowance, or fails with 429 if it has fewer.
// They're held meanwhile, and are used up only if `save` may have saved something.
pub fn spend<T>(meter: Str, records: Size, save: fn() -> T fails error.Error) -> T {
  if Allowances.charge(meter, records) is some(wait) {
    fail error.with_retry_after(error.new(429, code: "too_many"), wait)
  }

  charge = Charge { meter, records }
  saved = save() catch e {
    if not e.had_no_effect() { charge.keep() }
    fail e
  }

  charge.keep()
  saved
}
