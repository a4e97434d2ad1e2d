// Works out when an object can go on show again.
import ./allowance { Allowance }
import ./calendar { Day, Period }
import ./exposure { extent, ledger_of }
import ./item { Item, OpeningId }
import ./ledger { Ledger }
import ./lighting { AssumedLux, Lighting }

pub type Weeks = Int where 1 <= it <= 520, "Enter from 1 to 520 weeks."

// A showing that someone has in mind, before it has a case or a date.
pub data Trial { weeks: Weeks = 12, lux: AssumedLux = 50 }

pub fn Trial.days(self) -> Int { @weeks * 7 }

// For a book, this is the first day on which any of its openings could be shown.
pub fn next_showing(lighting: Lighting, item: Item, trial: Trial, today: Day) -> Day? {
  item.ways_to_show()
    .filter_map(opening => next_showing_at(lighting, item, opening, trial, today))
    .min()
}

// The first day on which the trial could begin, without meeting a booking or putting any span over.
// It's none if no amount of rest would be enough.
pub fn next_showing_at(
  lighting: Lighting,
  item: Item,
  opening: OpeningId?,
  trial: Trial,
  today: Day,
) -> Day? {
  lit = item.surfaces().filter(surface => surface.is_lit_at(opening))
  accounts = lit.map(surface => (surface.allowance, ledger_of(lighting, item.showings, surface)))
  longest_span = lit.map(surface => surface.allowance.span_days()).max() else 0

  // After this day the object is fully rested and the hours are settled, so waiting can't help.
  last_booked = extent(item.showings)?.last else today
  horizon = max(today, max(last_booked + longest_span, lighting.hours.last_change() + 1))

  // This is the light that a showing would get if it began today and never ended.
  var lamp = Ledger(today)
  for first in today..=horizon {
    period = try Period.between(first, first + trial.days() - 1)
    while lamp.end() <= period.last {
      lamp.enter_next_day(trial.lux * lighting.hours.on(lamp.end()).units)
    }

    if item.showings.any(showing => showing.period.overlaps(period)) { continue }
    if accounts.all(((allowance, booked)) => has_room(allowance, booked, lamp, period)) {
      return period.first
    }
  }

  none
}

// Whether each span can take the lamp's light for as much of the period as falls in it.
fn has_room(allowance: Allowance, booked: Ledger, lamp: Ledger, period: Period) -> Bool {
  (days, limit) = (allowance.span_days(), allowance.limit())
  for last in period.first..period.last + days {
    first = last - days + 1
    added = lamp.between(max(first, period.first), min(last, period.last))
    if added > 0 and booked.between(first, last) + added > limit { return false }
  }

  true
}
