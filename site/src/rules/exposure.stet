// Works out the light that showings give a surface.
import ./calendar { Period }
import ./item { Showing, Surface }
import ./ledger { Ledger }
import ./lighting { Lighting }

// This is what "the light that a surface gets on a day" means in every claim. A binding counts all
// of the book's showings, and an opening counts just those at which the book lay open there.
pub spec fn light_on(lighting: Lighting, showings: [Showing], surface: Surface, day: Int) -> Int {
  showings.sum(showing => share_of(lighting, showing, surface, day))
}

pub spec fn light_between(
  lighting: Lighting,
  showings: [Showing],
  surface: Surface,
  first: Int,
  last: Int,
) -> Int {
  range_list(first, last + 1).sum(day => light_on(lighting, showings, surface, day))
}

// The light that falls on a showing on a day.
pub spec fn dose_of(lighting: Lighting, showing: Showing, day: Int) -> Int {
  if showing.period.first <= day <= showing.period.last {
    lighting.dose_on(showing.case, day)
  } else {
    0
  }
}

spec fn share_of(lighting: Lighting, showing: Showing, surface: Surface, day: Int) -> Int {
  if day < showing.period.first or day > showing.period.last { return 0 }
  if surface.opening is some(opening) and showing.opening != opening { return 0 }
  lighting.dose_on(showing.case, day)
}

pub fn ledger_of(lighting: Lighting, showings: [Showing], surface: Surface) -> Ledger {
  claim every day: Int {
    result.entry(day) == light_on(lighting, showings, surface, day)
  }

  period = extent(showings) else return Ledger(0)
  var days = Ledger(period.first)
  for at, dose in doses_in(period, lighting, showings, surface) {
    invariant days.first == period.first and days.end() == period.first + at
    invariant every done: Int {
      days.entry(done)
        == if done < days.end() { light_on(lighting, showings, surface, done) } else { 0 }
    }

    days.enter_next_day(dose)
  }

  days
}

// A book can have hundreds of showings, so each one only visits its own days.
fn doses_in(
  period: Period,
  lighting: Lighting,
  showings: [Showing],
  surface: Surface,
) -> List<Int> {
  proved require every it in showings { period.includes(it.period) }
  claim result.size == period.days()
  claim every at, dose in result {
    dose == light_on(lighting, showings, surface, period.first + at)
  }

  var doses = List.filled(period.days(), 0)
  for showing in showings {
    if not showing.lights(surface) { continue }
    for day in showing.period.first..=showing.period.last {
      doses[day - period.first] += lighting.dose_on(showing.case, day)
    }
  }

  doses
}

// From the first day of any showing to the last.
pub fn extent(showings: [Showing]) -> Period? {
  claim (result is none) == showings.is_empty()
  claim if result is some(all) {
    every it in showings { all.first <= it.period.first and it.period.last <= all.last }
  }

  var all = (try showings.first()).period
  for it in showings {
    all = Period { first: min(all.first, it.period.first), last: max(all.last, it.period.last) }
  }

  all
}
