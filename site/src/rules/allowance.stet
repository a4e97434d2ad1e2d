// An allowance limits the light in every rolling span of so many years.
import json { Json }
import ./calendar { days_in_years }
import ./ledger { Ledger }
import ./lighting { units_per_lux_hour }

pub type LuxHours = Int
  where 1 <= it <= 1_000_000_000, "Enter a whole number from 1 to 1,000,000,000."

pub type Years = Int where 1 <= it <= 100, "Enter from 1 to 100 years."

pub data Allowance is Json { lux_hours: LuxHours, years: Years }

pub fn Allowance.limit(self) -> Int { @lux_hours * units_per_lux_hour }

// A span is as long as that many calendar years can ever be, so a leap day never escapes it.
pub fn Allowance.span_days(self) -> Int {
  claim every year in 1800..2300 { days_in_years(year, @years) <= result }

  // Nor is it any longer than they can be.
  claim result == days_in_years(2000, @years)

  @years * 365 + (@years + 3) / 4
}

// Whether the span that ends on this day has too much light.
pub spec fn Allowance.is_exceeded(self, ledger: Ledger, last: Int) -> Bool {
  ledger.total(last - @span_days() + 1, last) > @limit()
}

// This is the register's main rule. A change is forbidden if it adds light, today or later, to any
// span that ends up over the allowance. The past can't be refused, and taking light away is always
// allowed.
pub fn Allowance.forbids(self, before: Ledger, after: Ledger, today: Int) -> Bool {
  claim result == any day in today..max(before.end(), after.end()) {
    after.entry(day) > before.entry(day)
      and any last in day..day + @span_days() { @is_exceeded(after, last) }
  }

  // Neighboring days share nearly all their spans, so each span is only looked at once.
  var unchecked = today
  for day in today..max(before.end(), after.end()) {
    // The spans that this day skips were found to be within the allowance on an earlier one.
    invariant every last in day..unchecked { not @is_exceeded(after, last) }

    if after.on(day) <= before.on(day) { continue }
    for last in max(day, unchecked)..day + @span_days() {
      invariant every earlier in day..last { not @is_exceeded(after, earlier) }

      if after.between(last - @span_days() + 1, last) > @limit() { return true }
    }

    unchecked = day + @span_days()
  }

  false
}
