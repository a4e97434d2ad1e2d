// Works out the lux that a loan agreement can give for a showing.
import ./calendar { Period }
import ./exposure { ledger_of, light_between }
import ./hours { OpeningHours }
import ./item { Item, Showing, Surface }
import ./ledger { Ledger }
import ./lighting { Lighting, Lux, most_lux }
import ./room { bears }

part proofs/agreement

// Whether a showing's light would fit beside the object's others, if each of its days had this lux.
pub spec fn fits_at(lighting: Lighting, item: Item, showing: Showing, lux: Int) -> Bool {
  hours = lighting.hours_in(showing.case)
  every surface in item.surfaces() {
    if surface.opening is none or surface.opening == showing.opening {
      bears(lighting, item.showings, surface, showing.period, day => lux * lit_for(hours, day))
    }
  }
}

spec fn lit_for(hours: OpeningHours, day: Int) -> Int {
  if calendar.earliest_day <= day <= calendar.latest_day { hours.on(day).units } else { 0 }
}

// This is 0 if even 1 lux is too much, and none if the showing has no open day.
pub fn lux_to_agree(lighting: Lighting, item: Item, showing: Showing) -> Lux? {
  claim (result is none) == every day in showing.period.first..=showing.period.last {
    lighting.hours_in(showing.case).on(day) == 0
  }

  claim if result is some(agreed) {
    every lux in 1..=150_000 { fits_at(lighting, item, showing, lux) == (lux <= agreed) }
  }

  (period, hours) = (showing.period, lighting.hours_in(showing.case))
  lit = hours_by_day(hours, period)
  proof hours_add_up(hours, lit, period, period.first, period.last, 1)
  if lit.between(period.first, period.last) == 0 { return none }

  var agreed: Lux = most_lux
  for surface in item.surfaces() {
    if showing.lights(surface) {
      most = most_for(ledger_of(lighting, item.showings, surface), surface, period, lit)
      prove every lux in 1..=most_lux {
        bears(lighting, item.showings, surface, period, day => lux * lit_for(hours, day))
          == (lux <= most)
      } by {
        the_ledgers_tell(
          lighting,
          item.showings,
          surface,
          period,
          hours,
          lit,
          ledger_of(lighting, item.showings, surface),
          lux,
        )
      }

      agreed = min(agreed, most)
    }
  }

  agreed
}

fn hours_by_day(hours: OpeningHours, period: Period) -> Ledger {
  claim every day in period.first..=period.last { result.entry(day) == lit_for(hours, day) }

  Ledger.of(period, day => hours.on(day).units)
}

spec fn has_room_at(
  booked: Ledger,
  surface: Surface,
  period: Period,
  lit: Ledger,
  last: Int,
  lux: Int,
) -> Bool {
  first = last - surface.allowance.span_days() + 1
  hours = lit.total(max(first, period.first), min(last, period.last))
  hours <= 0 or booked.total(first, last) + lux * hours <= surface.allowance.limit()
}

// Each span shares what it has left among the hours that the showing has in it.
fn most_for(booked: Ledger, surface: Surface, period: Period, lit: Ledger) -> Lux {
  claim every lux in 1..=most_lux {
    (lux <= result) == every last in period.first..period.last + surface.allowance.span_days() {
      has_room_at(booked, surface, period, lit, last, lux)
    }
  }

  var most: Lux = most_lux
  for last in period.first..period.last + surface.allowance.span_days() {
    most = min(most, most_in_span(booked, surface, period, lit, last))
  }

  most
}

fn most_in_span(booked: Ledger, surface: Surface, period: Period, lit: Ledger, last: Int) -> Lux {
  claim every lux in 1..=most_lux {
    (lux <= result) == has_room_at(booked, surface, period, lit, last, lux)
  }

  first = last - surface.allowance.span_days() + 1
  hours = lit.between(max(first, period.first), min(last, period.last))
  if hours <= 0 { return most_lux }
  left = surface.allowance.limit() - booked.between(first, last)
  min(max(left, 0) / hours, most_lux)
}
