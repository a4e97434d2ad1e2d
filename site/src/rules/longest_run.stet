// Finds as much of a showing as an object can take.
import ./calendar { Day, Period }
import ./exposure { ledger_of }
import ./hours { OpeningHours }
import ./item { Item, Showing }
import ./ledger { Ledger }
import ./lighting { Lighting }
import ./room { Room }

// Of the runs of `wanted` that fit and include all of `held`, this is the one with the most open
// days, or the earliest if several tie. A part in which the museum never opens is no use by itself.
pub fn longest_run(lighting: Lighting, item: Item, wanted: Showing, held: Period?) -> Period? {
  whole = wanted.period
  room = Room(lighting, item, wanted.opening)
  lamp = ledger_of(lighting, [wanted], item.whole())
  var worst_end: Int = whole.first
  if room.takes(lamp, whole, edit worst_end) { return whole }

  open = open_days_in(lighting.hours, whole)
  var best: Period? = none, most = if held is none { 0 } else { -1 }
  var last: Int = held?.last else whole.first
  for first in whole.first..=(held?.first else whole.last) {
    // Only a run that would beat the best is worth trying.
    while last <= whole.last and open.between(first, last) <= most { last += 1 }
    if last > whole.last or not room.takes(lamp, Period { first, last }, edit worst_end) {
      continue
    }

    last = last_that_fits(room, lamp, Period { first, last }, whole.last)
    (best, most) = (Period { first, last }, open.between(first, last))
  }

  best
}

// How far a run that fits can go on. Fewer days never give more light, so this searches by halves.
fn last_that_fits(room: Room, lamp: Ledger, run: Period, limit: Day) -> Day {
  var fitting: Int = run.last, too_late = limit + 1, worst_end: Int = run.first
  while too_late - fitting > 1 {
    last = fitting + (too_late - fitting) / 2
    if room.takes(lamp, Period { ..run, last }, edit worst_end) {
      fitting = last
    } else {
      too_late = last
    }
  }

  fitting
}

// Has 1 for each day on which the museum opens.
fn open_days_in(hours: OpeningHours, period: Period) -> Ledger {
  var open = Ledger(period.first)
  for day in period.first..=period.last {
    open.enter_next_day(if hours.on(day) > 0 { 1 } else { 0 })
  }

  open
}
