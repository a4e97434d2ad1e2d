// Works out the light that showings give a surface.
import ./calendar { Period }
import ./item { Showing, Surface }
import ./ledger { Ledger }
import ./lighting { Lighting }

// This is what "the light that a surface gets on a day" means in every claim. A binding counts all
// of the book's showings, and an opening counts just those at which the book lay open there.
pub spec fn light_on(lighting: Lighting, showings: [Showing], surface: Surface, day: Int) -> Int {
  showings.sum(showing => share_of(lighting, showing, surface, day))
}

pub spec fn light_between(
  lighting: Lighting,
  showings: [Showing],
  surface: Surface,
  first: Int,
  last: Int,
) -> Int {
  range_list(first, last + 1).sum(day => light_on(lighting, showings, surface, day))
}

// The light that falls on a showing on a day.
pub spec fn dose_of(lighting: Lighting, showing: Showing, day: Int) -> Int {
  if showing.period.first <= day <= showing.period.last {
    lighting.dose_on(showing.case, day)
  } else {
    0
  }
}

spec fn share_of(lighting: Lighting, showing: Showing, surface: Surface, day: Int) -> Int {
  if day < showing.period.first or day > showing.period.last { return 0 }
  if surface.opening is some(opening) and showing.opening != opening { return 0 }
  lighting.dose_on(showing.case, day)
}

pub fn ledger_of(lighting: Lighting, showings: [Showing], surface: Surface) -> Ledger {
  claim every day: Int {
    result.entry(day) == light_on(lighting, showings, surface, day)
  }

  period = extent(showings) else return Ledger(0)
  var days = Ledger(period.first)
  for day in period.first..=period.last {
    invariant days.first == period.first and days.end() == day
    invariant every done: Int {
      days.entry(done) == if done < day { light_on(lighting, showings, surface, done) } else { 0 }
    }

    days.enter_next_day(dose_on(lighting, showings, surface, day))
  }

  days
}

fn dose_on(lighting: Lighting, showings: [Showing], surface: Surface, day: Int) -> Int {
  claim result == light_on(lighting, showings, surface, day)

  var dose = 0
  for showing in showings {
    if showing.period.has(day) and showing.lights(surface) {
      dose += lighting.dose_on(showing.case, day)
    }
  }

  dose
}

// From the first day of any showing to the last.
pub fn extent(showings: [Showing]) -> Period? {
  claim (result is none) == showings.is_empty()
  claim if result is some(all) {
    every it in showings { all.first <= it.period.first and it.period.last <= all.last }
  }

  var all = (try showings.first()).period
  for it in showings {
    all = Period { first: min(all.first, it.period.first), last: max(all.last, it.period.last) }
  }

  all
}
