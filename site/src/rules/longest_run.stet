// Finds as much of a showing as an object can take.
import ./calendar { Day, Period, earliest_day, latest_day }
import ./exposure { dose_of, ledger_of, light_on }
import ./hours { OpeningHours }
import ./item { Item, Showing, Surface }
import ./journeys { is_in_reach, spares_journeys }
import ./ledger { Ledger }
import ./lighting { Lighting }
import ./objections { can_add, is_within, spares }
import ./room { Room, has_room, only_its_own_days_count, the_check_agrees }

part proofs/longest_run

// Whether this much of a showing would pass the check.
pub spec fn can_run(
  lighting: Lighting,
  item: Item,
  wanted: Showing,
  run: Period,
  today: Day,
) -> Bool {
  opaque
  can_add(lighting, item, wanted.during(run), today)
}

pub spec fn open_days(hours: OpeningHours, first: Int, last: Int) -> Int {
  opaque
  range_list(first, last + 1)
    .sum(day => if earliest_day <= day <= latest_day and hours.on(day) > 0 { 1 } else { 0 })
}

fn is_choice(run: Period, whole: Period, held: Period?) -> Bool {
  whole.includes(run) and if held is some(days) { run.includes(days) } else { true }
}

// The room and the lamp are those of this showing, which hasn't begun.
spec fn are_for(room: Room, lamp: Ledger, wanted: Showing) -> Bool {
  room.opening == wanted.opening
    and room.place == room.lighting.place_of(wanted.case)
    and room.today <= wanted.period.first
    and every day: Int { lamp.entry(day) == dose_of(room.lighting, wanted, day) }
}

// Of the runs of `wanted` that fit and include all of `held`, this is the one with the most open
// days, or the earliest if several tie. A part in which its place never opens is no use by itself.
pub fn longest_run(
  lighting: Lighting,
  item: Item,
  wanted: Showing,
  held: Period?,
  today: Day,
) -> Period? {
  require wanted.period.first >= today and is_choice(wanted.period, wanted.period, held)
  spec hours = lighting.hours_in(wanted.case)
  claim if result is some(run) {
    is_choice(run, wanted.period, held) and can_run(lighting, item, wanted, run, today)
  }

  claim if can_run(lighting, item, wanted, wanted.period, today) { result == wanted.period }
  claim every run: Period {
    if is_choice(run, wanted.period, held) and can_run(lighting, item, wanted, run, today) {
      open_days(hours, run.first, run.last)
        <= if result is some(best) { open_days(hours, best.first, best.last) } else { 0 }
    }
  }

  whole = wanted.period
  room = Room(lighting, item, wanted.opening, lighting.place_of(wanted.case), today)
  lamp = ledger_of(lighting, [wanted], item.whole())
  var worst_end: Int = whole.first
  if run_fits(room, lamp, wanted, whole, edit worst_end) { return whole }

  open = open_days_in(lighting.hours_in(wanted.case), whole)
  var best: Period? = none, most = if held is none { 0 } else { -1 }
  var last: Int = held?.last else whole.first
  for first in whole.first..=(held?.first else whole.last) {
    invariant (held?.last else whole.first) <= last <= whole.last + 1
    invariant if best is some(run) {
      is_choice(run, whole, held)
        and can_run(lighting, item, wanted, run, today)
        and most == open_days(hours, run.first, run.last)
    } else {
      most <= 0
    }

    invariant every run: Period {
      if is_choice(run, whole, held)
          and can_run(lighting, item, wanted, run, today)
          and (run.first < first or run.last < last) {
        open_days(hours, run.first, run.last) <= most
      }
    }

    // Only a run that would beat the best is worth trying.
    spec skipped = last
    while last <= whole.last and open.between(first, last) <= most {
      invariant every run: Period {
        if first <= run.first and skipped <= run.last < last {
          open_days(hours, run.first, run.last) <= most
        }
      }

      proof shorter_runs_open_less(hours, first, last)
      last += 1
    }

    if last > whole.last
        or not run_fits(room, lamp, wanted, Period { first, last }, edit worst_end) {
      continue
    }

    shortest = Period { first, last }
    last = last_that_fits(room, lamp, wanted, shortest)

    // The run that was tried beat the best, so this one does too.
    proof shorter_runs_open_less(hours, first, last)
    prove most < open_days(hours, shortest.first, shortest.last) <= open_days(hours, first, last)
    (best, most) = (Period { first, last }, open.between(first, last))
  }

  best
}

fn run_fits(room: Room, lamp: Ledger, wanted: Showing, run: Period, edit worst_end: Int) -> Bool {
  proved require are_for(room, lamp, wanted)
  proved require wanted.period.includes(run)
  claim result == can_run(room.lighting, room.item, wanted, run, room.today)
  claim result or every longer: Period {
    not (wanted.period.includes(longer)
      and longer.includes(run)
      and can_run(room.lighting, room.item, wanted, longer, room.today))
  }

  proof the_room_tells(room, lamp, wanted, run)
  if room.takes(lamp, run, edit worst_end) { return true }
  proof longer_runs_fail(room.lighting, room.item, wanted, run, room.today)
  false
}

// How far a run that fits can go on. Fewer days never give more light, so this searches by halves.
fn last_that_fits(room: Room, lamp: Ledger, wanted: Showing, run: Period) -> Day {
  proved require are_for(room, lamp, wanted)
  proved require wanted.period.includes(run)
    and can_run(room.lighting, room.item, wanted, run, room.today)
  claim run.last <= result <= wanted.period.last
    and can_run(room.lighting, room.item, wanted, Period { ..run, last: result }, room.today)
  claim every longer: Period {
    if longer.first == run.first and result < longer.last <= wanted.period.last {
      not can_run(room.lighting, room.item, wanted, longer, room.today)
    }
  }

  var fitting = run, too_late = wanted.period.last + 1, worst_end: Int = run.first
  while too_late - fitting.last > 1 {
    invariant fitting.first == run.first
      and run.last <= fitting.last < too_late <= wanted.period.last + 1

    half = Period { ..run, last: fitting.last + (too_late - fitting.last) / 2 }
    if run_fits(room, lamp, wanted, half, edit worst_end) {
      fitting = half
    } else {
      too_late = half.last
    }
  }

  fitting.last
}

// Has 1 for each day on which a place opens.
fn open_days_in(hours: OpeningHours, period: Period) -> Ledger {
  claim every first in period.first..=period.last {
    every last in period.first..=period.last {
      result.total(first, last) == open_days(hours, first, last)
    }
  }

  Ledger.of(period, day => if hours.on(day) > 0 { 1 } else { 0 })
}
