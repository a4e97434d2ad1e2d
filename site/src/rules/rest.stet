// Works out when an object can go on show again.
import ./calendar { Day, Period, earliest_day, latest_day }
import ./exposure { dose_of, extent, light_between }
import ./hours { open_weeks_are_usual, weeks_repeat }
import ./item { Item, OpeningId, Showing, Surface }
import ./journeys { is_in_reach }
import ./ledger { Ledger }
import ./lighting { AssumedLux, Lighting }
import ./objections { can_add }
import ./room { Room, bears, has_room, only_its_own_days_count, the_check_agrees }

part proofs/rest

pub type Weeks = Int where 1 <= it <= 520, "Enter from 1 to 520 weeks."

// A showing at the museum that someone has in mind, before it has a case or a date.
pub data Trial { weeks: Weeks = 12, lux: AssumedLux = 50 }

pub fn Trial.days(self) -> Int { @weeks * 7 }

// A day on which a trial could begin. The opening is none for anything that has no openings.
pub data Start { day: Day, opening: OpeningId? }

// Whether the trial could begin on a day, without meeting a booking, taking a day that a journey
// needs or adding light to a span that would end up over.
pub spec fn Trial.can_begin(
  self,
  lighting: Lighting,
  item: Item,
  opening: OpeningId?,
  first: Day,
  today: Day,
) -> Bool {
  Period.between(first, first + 7 * @weeks - 1) is some(period)
    and has_room(lighting, item, opening, period, day => @dose_on(lighting, day))
    and is_in_reach(lighting, item.showings, none, period, today)
}

// A trial meets no closure, so only a day that's longer than usual differs from its week.
spec fn Trial.dose_on(self, lighting: Lighting, day: Int) -> Int {
  if day < earliest_day or day > latest_day { return 0 }
  @lux * max(lighting.hours.usual().on(day).units, lighting.hours.on(day).units)
}

// For a book, this is the opening that could be shown soonest, or the first in its list if several
// tie.
pub fn next_showing(lighting: Lighting, item: Item, trial: Trial, today: Day) -> Start? {
  claim if result is some(start) {
    start.day >= today
      and item.ways_to_show().has(start.opening)
      and trial.can_begin(lighting, item, start.opening, start.day, today)
  }

  claim every opening in item.ways_to_show() {
    every day in today..=latest_day {
      if trial.can_begin(lighting, item, opening, day, today) {
        result is some(start) and start.day <= day
      }
    }
  }

  starts = item.ways_to_show().filter_map(opening => {
    next_showing_at(lighting, item, opening, trial, today).map(day => Start { day, opening })
  })

  starts.min_by(it => it.day)
}

// The first day on which the trial could begin. It's none if no amount of rest would be enough.
pub fn next_showing_at(
  lighting: Lighting,
  item: Item,
  opening: OpeningId?,
  trial: Trial,
  today: Day,
) -> Day? {
  claim if result is some(found) {
    found >= today and trial.can_begin(lighting, item, opening, found, today)
  }

  claim every day in today..=latest_day {
    if trial.can_begin(lighting, item, opening, day, today) {
      result is some(found) and found <= day
    }
  }

  room = Room(lighting, item, opening, none, today)
  horizon = settled_from(lighting, item, opening, today)
  usual = lighting.hours.usual()

  // This is the light that a showing would get if it began today and never ended.
  var lamp = Ledger(today), worst_end: Int = today
  for first in today..horizon + 7 {
    invariant every day in today..lamp.end() { lamp.entry(day) == trial.dose_on(lighting, day) }
    invariant every day: Day {
      if today <= day < first { not trial.can_begin(lighting, item, opening, day, today) }
    }

    period = try Period.between(first, first + trial.days() - 1)
    while lamp.end() <= period.last {
      hours = max(usual.on(lamp.end()).units, lighting.hours.on(lamp.end()).units)
      lamp.enter_next_day(trial.lux * hours)
    }

    proof only_its_own_days_count(
      lighting,
      item,
      opening,
      period,
      day => lamp.entry(day),
      day => trial.dose_on(lighting, day),
    )
    if room.takes(lamp, period, edit worst_end) { return period.first }
  }

  prove every day in today..=latest_day {
    not trial.can_begin(lighting, item, opening, day, today)
  } by {
    waiting_cannot_help(lighting, item, opening, trial, horizon, day, today)
  }

  none
}

// The harm that must never happen: a closure makes a trial look gentler, and a spent object ready.
// `closed` has all the hours that `open` has, and any more special days or weeks of 0 hours.
pub proof fn no_closure_dims_a_trial(open: Lighting, closed: Lighting, trial: Trial, day: Day) {
  require closed.hours.first_week == open.hours.first_week
  require closed.hours.timetables.filter(it => it.week.any(hours => hours > 0))
    == open.hours.timetables.filter(it => it.week.any(hours => hours > 0))
  require every it in open.hours.special_days { closed.hours.special_days.has(it) }
  claim trial.dose_on(closed, day) >= trial.dose_on(open, day)

  open_weeks_are_usual(open.hours, day)
}

// Whatever the real hours are, a showing at the trial's length and lux can be booked on its date.
pub proof fn a_trial_can_be_booked(
  lighting: Lighting,
  item: Item,
  trial: Trial,
  showing: Showing,
  today: Day,
) {
  require showing.period.first >= today and showing.period.days() == 7 * trial.weeks
  require lighting.place_of(showing.case) is none
  require every day in showing.period.first..=showing.period.last {
    lighting.lux_on(showing.case, day) <= trial.lux
  }

  require trial.can_begin(lighting, item, showing.opening, showing.period.first, today)
  claim can_add(lighting, item, showing, today)

  less_light_has_room(
    lighting,
    item,
    showing.opening,
    showing.period,
    day => dose_of(lighting, showing, day),
    day => trial.dose_on(lighting, day),
  )
  the_check_agrees(lighting, item, showing, today)
}

// From this day the object is fully rested, and every week has the same hours.
spec fn is_settled(lighting: Lighting, item: Item, opening: OpeningId?, from: Int) -> Bool {
  lighting.hours.is_settled(from) and every surface in item.surfaces() {
    if surface.is_lit_at(opening) {
      every it in item.showings { it.period.last + surface.allowance.span_days() <= from }
    }
  }
}

fn settled_from(lighting: Lighting, item: Item, opening: OpeningId?, today: Day) -> Int {
  claim result >= today and is_settled(lighting, item, opening, result)

  lit = item.surfaces().filter(surface => surface.is_lit_at(opening))
  longest_span = lit.map(surface => surface.allowance.span_days()).max() else 0
  last_booked = extent(item.showings)?.last else today
  max(today, max(last_booked + longest_span, lighting.hours.last_change() + 1))
}
