// Short ways to write values in tests.
import time

pub fn at(text: Str) -> Moment { time.parse(text) else panic("that isn't a time") }

pub fn month(text: Str) -> time.YearMonth {
  time.YearMonth.parse(text) else panic("that isn't a month")
}
