// Works out when an object can go on show again.
import ./allowance { Allowance }
import ./calendar { Day, Period }
import ./exposure { extent, ledger_of }
import ./item { Item, OpeningId }
import ./ledger { Ledger }
import ./lighting { AssumedLux, Lighting }

pub type Weeks = Int where 1 <= it <= 520, "Enter from 1 to 520 weeks."

// A showing that someone has in mind, before it has a case or a date.
pub data Trial { weeks: Weeks = 12, lux: AssumedLux = 50 }

pub fn Trial.days(self) -> Int { @weeks * 7 }

// A day on which a trial could begin. The opening is none for anything that has no openings.
pub data Start { day: Day, opening: OpeningId? }

// For a book, this is the opening that could be shown soonest, or the first in its list if several
// tie.
pub fn next_showing(lighting: Lighting, item: Item, trial: Trial, today: Day) -> Start? {
  starts = item.ways_to_show().filter_map(opening => {
    next_showing_at(lighting, item, opening, trial, today).map(day => Start { day, opening })
  })

  starts.min_by(it => it.day)
}

// The first day on which the trial could begin, without meeting a booking or putting any span over.
// It's none if no amount of rest would be enough.
pub fn next_showing_at(
  lighting: Lighting,
  item: Item,
  opening: OpeningId?,
  trial: Trial,
  today: Day,
) -> Day? {
  lit = item.surfaces().filter(surface => surface.is_lit_at(opening))
  var accounts = lit.map(surface => Account {
    allowance: surface.allowance,
    booked: ledger_of(lighting, item.showings, surface),
    worst_end: today,
  })

  longest_span = lit.map(surface => surface.allowance.span_days()).max() else 0

  // From this day the object is fully rested and the hours are settled. So once each day of the
  // week has been tried, waiting can't help.
  last_booked = extent(item.showings)?.last else today
  horizon = max(today, max(last_booked + longest_span, lighting.hours.last_change() + 1))

  // This is the light that a showing would get if it began today and never ended.
  var lamp = Ledger(today)
  for first in today..horizon + 7 {
    period = try Period.between(first, first + trial.days() - 1)
    while lamp.end() <= period.last {
      lamp.enter_next_day(trial.lux * lighting.hours.on(lamp.end()).units)
    }

    if item.showings.any(showing => showing.period.overlaps(period)) { continue }
    if all_have_room(edit accounts, lamp, period) { return period.first }
  }

  none
}

// One surface's light, and the last day of the span that ruled out the latest try.
data Account { allowance: Allowance, booked: Ledger, worst_end: Int }

fn all_have_room(edit accounts: List<Account>, lamp: Ledger, period: Period) -> Bool {
  // A span that rules out one day usually rules out the next, which saves looking at all the
  // others.
  if accounts.any(it => it.excess(lamp, period, it.worst_end) > 0) { return false }
  for edit account in accounts {
    if account.worst_span_end(lamp, period) is some(last) {
      account.worst_end = last
      return false
    }
  }

  true
}

// The end of the span that the showing would put furthest over, or none if it fits them all.
fn Account.worst_span_end(self, lamp: Ledger, period: Period) -> Int? {
  var worst: Int? = none, most = 1
  for last in period.first..period.last + @allowance.span_days() {
    excess = @excess(lamp, period, last)
    if excess >= most { (worst, most) = (last, excess) }
  }

  worst
}

// How far over a span would be, if the lamp shone for as much of the period as falls in it.
fn Account.excess(self, lamp: Ledger, period: Period, last: Int) -> Int {
  first = last - @allowance.span_days() + 1
  added = lamp.between(max(first, period.first), min(last, period.last))
  if added == 0 { 0 } else { @booked.between(first, last) + added - @allowance.limit() }
}
