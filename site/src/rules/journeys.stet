// The free days that an object needs between showings at two places.
import ./calendar { Day, Period }
import ./item { Showing }
import ./lighting { Lighting, Place }

pub fn days_to_travel(lighting: Lighting, from: Place, to: Place) -> Int {
  claim result
    == if from == to {
      0
    } else {
      [from, to].sum(place => lighting.venues.first_where(it => it.id == place)?.travel_days else 0)
    }

  if from == to { return 0 }
  Int(lighting.venue(from)?.travel_days else 0) + (lighting.venue(to)?.travel_days else 0)
}

// On this day the object is at another place, or needs the day to travel between there and here.
// Once a later showing has begun, the object has left that place, and the journey isn't judged.
pub spec fn is_out_of_reach(
  lighting: Lighting,
  showings: [Showing],
  here: Place,
  day: Int,
  today: Day,
) -> Bool {
  any other in showings {
    there = lighting.place_of(other.case)
    needed = days_to_travel(lighting, there, here)
    there != here
      and other.period.first - needed <= day <= other.period.last + needed
      and every later in showings { not (other.period.last < later.period.first < today) }
  }
}

pub spec fn is_in_reach(
  lighting: Lighting,
  showings: [Showing],
  here: Place,
  period: Period,
  today: Day,
) -> Bool {
  opaque
  every day in period.first..=period.last {
    not is_out_of_reach(lighting, showings, here, day, today)
  }
}

// A showing at another place, with the days that it takes to get there or back.
pub data Absence { showing: Showing, travel_days: Int } where travel_days >= 0

pub fn Absence.has(self, day: Int) -> Bool {
  @showing.period.first - @travel_days <= day <= @showing.period.last + @travel_days
}

pub fn Absence.meets(self, period: Period) -> Bool {
  claim result == any day in period.first..=period.last { @has(day) }

  first = max(period.first, @showing.period.first - @travel_days)
  period.has(first) and @has(first)
}

pub fn absences(lighting: Lighting, showings: [Showing], here: Place, today: Day) -> List<Absence> {
  claim every day: Int {
    (any it in result { it.has(day) }) == is_out_of_reach(lighting, showings, here, day, today)
  }

  showings
    .filter(it => lighting.place_of(it.case) != here)
    .filter(it => not showings.any(later => it.period.last < later.period.first < today))
    .map(showing => Absence {
      showing,
      travel_days: days_to_travel(lighting, lighting.place_of(showing.case), here),
    })
}

pub spec fn is_at(lighting: Lighting, showings: [Showing], here: Place, day: Int) -> Bool {
  any it in showings {
    it.period.first <= day <= it.period.last and lighting.place_of(it.case) == here
  }
}

// No day that a change adds at a place, today or later, is one that a journey needs. So the past
// can't be refused, and nor can a change that leaves a short journey no worse.
pub spec fn spares_journeys(
  lighting: Lighting,
  before: [Showing],
  after: [Showing],
  today: Day,
) -> Bool {
  every showing in after {
    here = lighting.place_of(showing.case)
    every day in max(today, showing.period.first)..=showing.period.last {
      is_at(lighting, before, here, day) or not is_out_of_reach(lighting, after, here, day, today)
    }
  }
}

pub fn takes_travel_days(
  lighting: Lighting,
  before: [Showing],
  after: [Showing],
  today: Day,
) -> Bool {
  claim result == not spares_journeys(lighting, before, after, today)

  for showing in after {
    if showing.period.last < today { continue }
    here = lighting.place_of(showing.case)
    away = absences(lighting, after, here, today)
    for day in max(today, showing.period.first)..=showing.period.last {
      if away.any(it => it.has(day))
          and not before.any(it => it.period.has(day) and lighting.place_of(it.case) == here) {
        return true
      }
    }
  }

  false
}

// From one of an object's showings to its next.
pub data Journey { from: Showing, to: Showing }

pub fn Journey.free_days(self) -> Int { @to.period.first - @from.period.last - 1 }

pub fn Journey.needed_days(self, lighting: Lighting) -> Int {
  days_to_travel(lighting, lighting.place_of(@from.case), lighting.place_of(@to.case))
}

// The journey is one that the object makes, is still judged, and has fewer days than it needs.
pub spec fn Journey.is_short(self, lighting: Lighting, showings: [Showing], today: Day) -> Bool {
  showings.has(@from)
    and showings.has(@to)
    and (every it in showings { not (@from.period.last < it.period.first < @to.period.first) })
    and @to.period.first >= today
    and @from.period.last < @to.period.first <= @from.period.last + @needed_days(lighting)
}

pub fn short_journeys(lighting: Lighting, showings: [Showing], today: Day) -> List<Journey> {
  claim every it: Journey { result.has(it) == it.is_short(lighting, showings, today) }

  var found = List<Journey>()
  for i, to in showings {
    if to.period.first < today { continue }
    for j, from in showings {
      invariant every it: Journey {
        found.has(it)
          == (it.is_short(lighting, showings, today)
            and (showings[..i].has(it.to) or (it.to == to and showings[..j].has(it.from))))
      }

      journey = Journey { from, to }
      if 0 <= journey.free_days() < journey.needed_days(lighting)
          and not showings.any(it => from.period.last < it.period.first < to.period.first) {
        found.push(journey)
      }
    }
  }

  found
}

// The harm that must never happen: a plan gives a showing a new first or last day, and its object
// can't get there, or on to its next, in time.
pub proof fn planning_never_shortens_a_journey(
  lighting: Lighting,
  before: [Showing],
  after: [Showing],
  journey: Journey,
  today: Day,
) {
  require spares_journeys(lighting, before, after, today)
  require journey.is_short(lighting, after, today)
  claim is_at(lighting, before, lighting.place_of(journey.to.case), journey.to.period.first)
  claim journey.from.period.last < today
    or is_at(lighting, before, lighting.place_of(journey.from.case), journey.from.period.last)
}
