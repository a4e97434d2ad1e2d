// Short ways for tests to write the register's values.
import time
import ./calendar { Day, Period }

pub fn day(text: Str) -> Day {
  date = time.Date.parse(text) else panic("not a date")
  calendar.day_of(date) else panic("outside the register's years")
}

pub fn period(first: Str, last: Str) -> Period { Period { first: day(first), last: day(last) } }
