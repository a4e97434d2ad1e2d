// Days are numbers, counted from 1 January 1970, so that the rules can do sums with them.
import json { Json }
import time

// The register covers the years 1900 to 2199. A year outside those is a slip of the keyboard.
pub const earliest_day = -25_567
pub const latest_day = 84_005

pub type Day = Int where earliest_day <= it <= latest_day

// A run of days, which includes both of its ends.
pub data Period is Json { first: Day, last: Day } where first <= last

pub fn day_of(date: time.Date) -> Day? { Day.of(date.day_number()) }

pub fn date_of(day: Int) -> time.Date { time.Date.from_day_number(day) }

// Monday is 0, and Sunday is 6.
pub fn weekday(day: Int) -> Int {
  claim 0 <= result < 7

  // Day 4 is Monday, 5 January 1970.
  claim (day - result - 4) % 7 == 0

  (day.floor_mod(7) + 3) % 7
}

// The days from a date until its anniversary `count` years on, if the first February that ends in
// that time is the one in `year`.
pub spec fn days_in_years(year: Int, count: Int) -> Int {
  365 * count + leap_years_through(year + count - 1) - leap_years_through(year - 1)
}

// Every fourth year is a leap year, but of the centuries only every fourth is.
spec fn leap_years_through(year: Int) -> Int { year / 4 - year / 100 + year / 400 }

// Returns none if the days are out of order, or outside the register's years.
pub fn Period.between(first: Int, last: Int) -> Period? {
  claim (result is none) == (last < first or first < earliest_day or last > latest_day)
  claim if result is some(period) {
    period.days() == range_list(first, last + 1).size
      and every day: Int { period.has(day) == (first <= day <= last) }
  }

  if earliest_day <= first <= last <= latest_day { Period { first, last } } else { none }
}

pub fn Period.days(self) -> Int { @last - @first + 1 }

pub fn Period.has(self, day: Int) -> Bool { @first <= day <= @last }

pub fn Period.includes(self, other: Period) -> Bool {
  @first <= other.first and other.last <= @last
}

pub fn Period.overlaps(self, other: Period) -> Bool {
  claim result == any day in @first..=@last { other.has(day) }

  @has(max(@first, other.first)) and other.has(max(@first, other.first))
}

pub fn Period.shared_with(self, other: Period) -> Period? {
  Period.between(max(@first, other.first), min(@last, other.last))
}

pub fn Period.sum(self, amount_on: fn(Int) -> Int) -> Int {
  var total = 0
  for day in @first..=@last { total += amount_on(day) }
  total
}
