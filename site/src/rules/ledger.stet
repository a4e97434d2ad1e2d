// A ledger has an amount for each day, such as a surface's light or a place's hours. It keeps
// running totals, so the amount in any span takes one subtraction.
import ./calendar { Period }

pub type Ledger { pub readonly first: Int, totals: List<Int> }
  claim @totals.size >= 1

// The light in a run of days, which includes both of its ends.
pub data Span { first: Int, last: Int, light: Int }

// What was entered for a day. Claims use this and `total`, and code uses `on` and `between`.
pub spec fn Ledger.entry(self, day: Int) -> Int {
  at = day - @first
  if 0 <= at < @totals.size - 1 { @totals[at + 1] - @totals[at] } else { 0 }
}

pub spec fn Ledger.total(self, first: Int, last: Int) -> Int {
  range_list(first, last + 1).sum(day => @entry(day))
}

pub fn Ledger.new(first: Int) -> Ledger { Ledger { first, totals: [0] } }

pub fn Ledger.of(period: Period, amount_on: pure fn(Int) -> Int) -> Ledger {
  claim every day in period.first..=period.last { result.entry(day) == amount_on(day) }

  var ledger = Ledger(period.first)
  for day in period.first..=period.last { ledger.enter_next_day(amount_on(day)) }
  ledger
}

// The day after the last one that was entered. Every amount from then on is 0.
pub fn Ledger.end(self) -> Int { @first + @totals.size - 1 }

pub fn Ledger.enter_next_day(edit self, amount: Int) {
  claim @first == old @first and @end() == old @end() + 1
  claim every day: Int {
    @entry(day) == if day == old @end() { amount } else { (old self).entry(day) }
  }

  @totals.push(@totals[@totals.size - 1] + amount)
}

pub fn Ledger.on(self, day: Int) -> Int {
  claim result == @entry(day)

  @between(day, day)
}

pub fn Ledger.between(self, first: Int, last: Int) -> Int {
  claim result == @total(first, last)

  if last < first { return 0 }
  proof running_totals_add_up(self, first, last)
  top = @totals.size - 1
  @totals[(last + 1 - @first).clamp(0, top)] - @totals[(first - @first).clamp(0, top)]
}

spec fn Ledger.before(self, day: Int) -> Int {
  @totals[max(0, min(day - @first, @totals.size - 1))]
}

proof fn running_totals_add_up(ledger: Ledger, first: Int, last: Int) {
  require first <= last + 1
  decreases last + 1 - first
  claim ledger.total(first, last) == ledger.before(last + 1) - ledger.before(first)

  if first <= last { running_totals_add_up(ledger, first, last - 1) }
}

// The fullest of all the spans of this length that include a day between `from` and `to`. Of
// equally full ones it gives the latest, which begins on a day with light if any does.
pub fn Ledger.fullest(self, days: Int, from: Int, to: Int) -> Span {
  require days >= 1 and from <= to
  claim result.last - result.first + 1 == days and result.last >= from and result.first <= to
  claim result.light == @total(result.first, result.last)
  claim every first in from - days + 1..=to { @total(first, first + days - 1) <= result.light }

  var best = from, most = @between(from, from + days - 1)
  for first in from - days + 1..=to {
    light = @between(first, first + days - 1)
    if light >= most { (best, most) = (first, light) }
  }

  Span { first: best, last: best + days - 1, light: most }
}

// The first and last days on which two ledgers differ.
pub fn Ledger.differences(self, other: Ledger) -> (Int, Int)? {
  claim (result is none) == every day: Int { @entry(day) == other.entry(day) }
  claim if result is some((first, last)) {
    first <= last and every day: Int { first <= day <= last or @entry(day) == other.entry(day) }
  }

  var found: (Int, Int)? = none
  for day in min(@first, other.first)..max(@end(), other.end()) {
    if @on(day) != other.on(day) { found = (found?.0 else day, day) }
  }

  found
}

// Whether this runs from the first day before `end` that has an amount to the last, and adds them
// up. It's none if no day before `end` has one.
pub spec fn is_sum_before(found: Span?, end: Int, amount_on: fn(Int) -> Int) -> Bool {
  span = found else return every day: Int { day >= end or amount_on(day) == 0 }
  span.first <= span.last < end
    and amount_on(span.first) > 0
    and amount_on(span.last) > 0
    and (every day: Int {
      day >= end or span.first <= day <= span.last or amount_on(day) == 0
    })
    and span.light == range_list(span.first, span.last + 1).sum(amount_on)
}

// The light that this has and the other lacks, on the days before `end`. Days on which the other
// has more don't count against it.
pub fn Ledger.surplus_over(self, other: Ledger, end: Int) -> Span? {
  claim is_sum_before(result, end, day => max(0, @entry(day) - other.entry(day)))

  var found: Span? = none
  for day in min(@first, other.first)..min(max(@end(), other.end()), end) {
    invariant is_sum_before(found, day, it => max(0, @entry(it) - other.entry(it)))

    more = @on(day) - other.on(day)
    if more > 0 {
      found = Span { first: found?.first else day, last: day, light: (found?.light else 0) + more }
    }
  }

  found
}
