// Which billing periods are closed. A period is a month in UTC, and its cutoff comes a grace time
// after its end. That time is the setting CUTOFF_HOURS, and is called `grace` in the code. Periods
// close in order, so closing one only moves `first_open` on.
import time
import server/store

pub type Period = time.YearMonth

const start_of_year_0 = Moment.from_seconds(-62_167_219_200)
const start_of_year_10000 = Moment.from_seconds(253_402_300_800)

// A time that some period has. `period_of` gives the nearest period for any other.
pub type BillableTime = Moment
  where start_of_year_0 <= it < start_of_year_10000, "must be in the years 0 to 9999, in UTC"

pub fn period_of(moment: Moment) -> Period { time.date(moment).year_month() }

// Rules use this to check `period_of`, so it mustn't call that.
pub fn is_during(moment: Moment, period: Period) -> Bool {
  period.first_day().start_of_day() <= moment < period.last_day().start_of_day() + 24h
}

fn cutoff_of(period: Period, grace: Duration) -> Moment {
  period.last_day().start_of_day() + 24h + grace
}

// A period has the times from midnight on its first day until midnight on the next month's.
pub proof fn periods_are_months(moment: Moment, period: Period, next: Period) {
  require period.months_until(next) == 1

  claim (period_of(moment) >= next) == (moment >= next.first_day().start_of_day())
}

// The cutoff that staff are shown is the grace time after the month's end, and is the very instant
// from which the clock says that the period is over.
pub proof fn is_due_from_cutoff(calendar: Calendar, period: Period, next: Period, now: Moment) {
  require period.months_until(next) == 1, 0s <= calendar.grace <= 24h * 366

  claim cutoff_of(period, calendar.grace) == next.first_day().start_of_day() + calendar.grace
  claim (period < calendar.open_by_clock(now)) == (now >= cutoff_of(period, calendar.grace))
}

// The clock is in doubt just while it's at or past the cutoffs of both earliest open periods.
pub proof fn is_in_doubt_from_second_cutoff(
  calendar: Calendar,
  second: Period,
  third: Period,
  now: Moment,
) {
  require calendar.has_started(), 0s <= calendar.grace <= 24h * 366
  require calendar.first_open.months_until(second) == 1, second.months_until(third) == 1

  claim calendar.is_in_doubt(now)
    == (now >= cutoff_of(calendar.first_open, calendar.grace)
      and now >= cutoff_of(second, calendar.grace))
}

pub type Status = open_until(Moment) | closed_at(Moment)

pub type Calendar {
  // Every earlier period is closed, and every later one is open.
  pub readonly first_open: Period = Period { year: 0, month: 1 },
  pub readonly grace: Duration = 0s,  // the saved value of CUTOFF_HOURS

  // The periods from the server's first start through `first_open`.
  pub readonly periods: store.Table<Period, Status> = store.Table(),
}

pub Calendar is store.Tables

pub fn Calendar.new() -> Calendar { Calendar {} }

// This is false only until the server's first start sets the grace time.
pub fn Calendar.has_started(self) -> Bool { @periods.has(@first_open) }

pub fn Calendar.is_closed(self, period: Period) -> Bool { period < @first_open }

// The earliest period whose cutoff is still to come.
pub fn Calendar.open_by_clock(self, now: Moment) -> Period { period_of(now - @grace) }

// How many open periods' cutoffs have come.
pub fn Calendar.count_due(self, now: Moment) -> Int {
  max(@first_open.months_until(@open_by_clock(now)), 0)
}

// Two periods are never due together while the server runs on a good clock.
pub fn Calendar.is_in_doubt(self, now: Moment) -> Bool { @has_started() and @count_due(now) >= 2 }

// While the clock is in doubt, this is the latest period whose cutoff has come.
pub fn Calendar.doubted_through(self, now: Moment) -> Period? {
  if @is_in_doubt(now) { @open_by_clock(now).plus_months(-1) } else { none }
}

// Closes the earliest open period if its cutoff has come, unless the clock is in doubt.
pub fn Calendar.close_due(edit self, now: Moment) {
  claim @grace == old @grace
  claim if (old self).is_in_doubt(now) {
    identical(self, old self)
  } else {
    @first_open == max(old @first_open, @open_by_clock(now))
  }

  if not @is_in_doubt(now) { @close_all_due(now) }
}

// Ends a doubt by taking the clock to be right. Naming the latest period that's due shows that the
// operator means all that will close. Returns false if that isn't `through`, or there's no doubt.
pub fn Calendar.confirm(edit self, through: Period, now: Moment) -> Bool {
  claim result == ((old self).is_in_doubt(now) and through.months_until(@open_by_clock(now)) == 1)
  claim if result {
    through.months_until(@first_open) == 1 and not @is_in_doubt(now)
  } else {
    identical(self, old self)
  }

  if @doubted_through(now) != through { return false }
  @close_all_due(now)
  true
}

fn Calendar.close_all_due(edit self, now: Moment) {
  claim @grace == old @grace
  claim @first_open == max(old @first_open, @open_by_clock(now))

  next = @open_by_clock(now)
  if next <= @first_open { return }

  // A new server has nothing to invoice for the periods before its first start.
  if @has_started() {
    var due = @first_open
    while due < next {
      invariant @first_open <= due <= next and @periods.has_same_origin(old @periods)
      invariant every period: Period {
        @periods.row(period)
          == if @first_open <= period < due {
            some(:closed_at(now))
          } else {
            (old @periods).row(period)
          }
      }

      @periods.put(due, :closed_at(now))
      due = due.plus_months(1) else panic("a later period exists")
    }
  }

  @first_open = next
  @schedule_cutoff()
}

const new_data_grace = 48h

// A new grace time moves the cutoffs of open periods, and never opens a closed one. Only the first
// start closes any here, since the new time may be what puts the clock in doubt.
pub fn Calendar.set_grace(edit self, given: Duration?, now: Moment) {
  claim if given is some(value) { @grace == value }
  claim if given is none and (old self).has_started() { @grace == old @grace }
  claim @periods.row(@first_open) == some(:open_until(cutoff_of(@first_open, @grace)))

  grace = given else if @has_started() { @grace } else { new_data_grace }
  if not @has_started() {
    @grace = max(@grace, grace)  // A change can't bring a cutoff forward for itself.
    @close_all_due(now)
  }

  @grace = grace
  @schedule_cutoff()
}

pub fn Calendar.is_set_to(self, given: Duration?) -> Bool {
  @has_started() and (given is none or given == @grace)
}

fn Calendar.schedule_cutoff(edit self) {
  @periods.put(@first_open, :open_until(cutoff_of(@first_open, @grace)))
}

// The rule on `periods`, for a change that's made at `now`. No row is removed, a closed period's
// row is final, and every period that the change closes has one.
pub fn Calendar.keeps_rows_of(self, before: Calendar, now: Moment) -> Bool {
  is_carried_on = not before.has_started()
    or @first_open == before.first_open
    or @periods.get(before.first_open) == some(:closed_at(now))

  is_carried_on and @periods.all_changes(before.periods, (period, _, status) => {
    period >= before.first_open and match status {
      some(:open_until(cutoff)) => period == @first_open and cutoff == cutoff_of(period, @grace)
      some(:closed_at(moment)) => moment == now
        and period < @first_open
        and period.plus_months(1) is some(next)
        and @periods.has(next)
      none => false
    }
  })
}
