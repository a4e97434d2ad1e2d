import ./calendar { Day, date_of }
import ./fixtures { ledger_from }

// This allows 100 units of light in any 366 days.
const tiny = Allowance { lux_hours: 1, years: 1 }

fn two_days(early: Int, days_apart: Size, late: Int) -> Ledger {
  ledger_from(0, List.filled_by(days_apart, i => if i == 0 { early } else { 0 }) + [late])
}

test "a span holds any run of that many calendar years" (first: Day, years: Years) {
  anniversary = date_of(first).plus_months(12 * years) else panic("out of range")
  expect anniversary.day_number() - first <= Allowance { lux_hours: 1, years }.span_days()
}

test "the allowance may be used to its last unit" {
  expect not tiny.forbids(two_days(60, 5, 0), two_days(60, 5, 40), 0)
  expect tiny.forbids(two_days(60, 5, 0), two_days(60, 5, 41), 0)
}

test "old light counts until it's a whole span ago" {
  expect tiny.forbids(two_days(60, 365, 0), two_days(60, 365, 60), 100)
  expect not tiny.forbids(two_days(60, 366, 0), two_days(60, 366, 60), 100)
}

test "a later booking counts against an earlier one" {
  expect tiny.forbids(two_days(0, 365, 60), two_days(60, 365, 60), 0)
  expect not tiny.forbids(two_days(0, 366, 60), two_days(60, 366, 60), 0)
}

test "the past may be corrected, and light may be taken away, even over the allowance" {
  expect not tiny.forbids(two_days(0, 5, 60), two_days(500, 5, 60), 1)
  expect not tiny.forbids(two_days(500, 5, 60), two_days(500, 5, 59), 0)
}
