// Works out the lux that a loan agreement can give for a showing.
import ./calendar { Period }
import ./exposure { ledger_of }
import ./hours { OpeningHours }
import ./item { Item, Showing, Surface }
import ./ledger { Ledger }
import ./lighting { Lighting, Lux, most_lux }
import ./room { bears }

// Whether a showing's light would fit beside the object's others, if each of its days had this lux.
pub spec fn fits_at(lighting: Lighting, item: Item, showing: Showing, lux: Int) -> Bool {
  hours = lighting.hours_in(showing.case)
  every surface in item.surfaces() {
    if surface.opening is none or surface.opening == showing.opening {
      bears(lighting, item.showings, surface, showing.period, day => lux * lit_for(hours, day))
    }
  }
}

spec fn lit_for(hours: OpeningHours, day: Int) -> Int {
  if calendar.earliest_day <= day <= calendar.latest_day { hours.on(day).units } else { 0 }
}

// This is 0 if even 1 lux is too much, and none if the showing has no open day.
pub fn lux_to_agree(lighting: Lighting, item: Item, showing: Showing) -> Lux? {
  claim (result is none) == every day in showing.period.first..=showing.period.last {
    lighting.hours_in(showing.case).on(day) == 0
  }

  claim if result is some(agreed) {
    every lux in 1..=150_000 { fits_at(lighting, item, showing, lux) == (lux <= agreed) }
  }

  period = showing.period
  lit = hours_by_day(lighting.hours_in(showing.case), period)
  if lit.between(period.first, period.last) == 0 { return none }

  var agreed: Lux = most_lux
  for surface in item.surfaces() {
    if showing.lights(surface) {
      agreed = min(agreed, most_for(lighting, item.showings, surface, period, lit))
    }
  }

  agreed
}

fn hours_by_day(hours: OpeningHours, period: Period) -> Ledger {
  var lit = Ledger(period.first)
  for day in period.first..=period.last { lit.enter_next_day(hours.on(day).units) }
  lit
}

// Each span shares what it has left among the hours that the showing has in it.
fn most_for(
  lighting: Lighting,
  others: [Showing],
  surface: Surface,
  period: Period,
  lit: Ledger,
) -> Lux {
  booked = ledger_of(lighting, others, surface)
  span = surface.allowance.span_days()
  var most: Lux = most_lux
  for last in period.first..period.last + span {
    first = last - span + 1
    hours = lit.between(max(first, period.first), min(last, period.last))
    left = surface.allowance.limit() - booked.between(first, last)
    if hours > 0 { most = min(most, max(left, 0) / hours) }
  }

  most
}
