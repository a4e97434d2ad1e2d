// Cuts an object's plans back until they fit. Days that have passed are never cut.
import ./calendar { Day, Period }
import ./item { Item, Showing }
import ./lighting { Lighting }
import ./longest_run { longest_run }
import ./objections { allows }

// Which days may be cut: any that are still to come, or only those that a change adds.
pub type Cuts = coming_days | new_days

// A showing, and the run of its days from today on that it has been given so far.
data Plan { wanted: Showing, granted: Period? = none }

spec fn Plan.is_sound(self, today: Day) -> Bool {
  if @granted is some(run) { run.first >= today and @wanted.period.includes(run) } else { true }
}

spec fn Plan.keeps_promise(self, settled: [Showing], today: Day) -> Bool {
  every booked in settled {
    if carries_on(@wanted, booked, settled) and booked.period.last >= today {
      @granted is some(run)
        and run.first <= max(booked.period.first, today)
        and booked.period.last <= run.last
    }
  }
}

// The past is as it was, and each day on show is one that was asked for.
pub spec fn is_cut_from(cut: Item, asked: Item, today: Day) -> Bool {
  cut.has_same_past(asked, today) and every like: Showing {
    every day: Int { asked.is_shown(like, day) or not cut.is_shown(like, day) }
  }
}

// `wanted` has all of `booked`, and no day of another settled showing in its exhibition.
pub spec fn carries_on(wanted: Showing, booked: Showing, settled: [Showing]) -> Bool {
  booked.during(wanted.period) == wanted
    and wanted.period.includes(booked.period)
    and every other in settled {
      other == booked
        or other.exhibition != booked.exhibition
        or not other.period.overlaps(wanted.period)
    }
}

// Each settled showing that was to be left alone or lengthened still has all its days.
pub spec fn keeps_booked_days(cut: Item, asked: Item, settled: [Showing]) -> Bool {
  every booked in settled {
    if any wanted in asked.showings { carries_on(wanted, booked, settled) } {
      every day in booked.period.first..=booked.period.last { cut.is_shown(booked, day) }
    }
  }
}

// A showing's case is in use on the day, or the object was already booked there for it.
spec fn is_usable(lighting: Lighting, like: Showing, settled: [Showing], day: Int) -> Bool {
  lighting.is_in_use(like.case, day) or any it in settled {
    it.exhibition == like.exhibition and it.case == like.case and it.period.has(day)
  }
}

spec fn is_usable_run(lighting: Lighting, like: Showing, settled: [Showing], run: Period?) -> Bool {
  days = run else return true
  every day in days.first..=days.last { is_usable(lighting, like, settled, day) }
}

// No new day, today or later, comes after its case's last.
pub spec fn keeps_to_its_cases(
  lighting: Lighting,
  cut: Item,
  settled: [Showing],
  today: Day,
) -> Bool {
  every like: Showing {
    every day: Int {
      day < today or not cut.is_shown(like, day) or is_usable(lighting, like, settled, day)
    }
  }
}

// This starts from the past alone, and gives days back for as long as they fit. So no showing is
// cut to make room for days that another then loses. The days that the `settled` showings had come
// first, so an extension never takes light that was promised. After that, earlier showings come
// first. If only new days may be cut, the settled ones are given back whether or not they fit.
pub fn shortened(
  lighting: Lighting,
  item: Item,
  settled: [Showing],
  today: Day,
  cuts: Cuts = :coming_days,
) -> Item {
  claim identical(result, Item { ..item, showings: result.showings })
  claim is_cut_from(result, item, today)
  claim if cuts == :new_days { keeps_booked_days(result, item, settled) }
  claim result == item or keeps_to_its_cases(lighting, result, settled, today)

  // Running past a case's last day is no reason to cut an object that fits.
  if allows(lighting, if cuts == :new_days { settled } else { [] }, item, today) { return item }

  var plans = item.showings
    .sorted_by(it => (promised_part(it, settled) else it).period.first)
    .map(wanted => Plan { wanted })
  spec asked = plans
  for at in 0..plans.size {
    invariant cuts == :coming_days or every i in 0..at { plans[i].keeps_promise(settled, today) }
    invariant every it in plans { is_usable_run(lighting, it.wanted, settled, it.granted) }

    if promised_part(plans[at].wanted, settled) is some(promised) {
      plans[at].granted = match cuts {
        :coming_days => widened(lighting, item, settled, plans, at, promised, today)
        :new_days => promised.since(today)?.period
      }
    }
  }

  for at in 0..plans.size {
    invariant plans.size == asked.size
      and every i, it in plans { it.wanted == asked[i].wanted and it.is_sound(today) }
    invariant cuts == :coming_days or every it in plans { it.keeps_promise(settled, today) }
    invariant every it in plans { is_usable_run(lighting, it.wanted, settled, it.granted) }

    if not settled.has(plans[at].wanted) {
      plans[at].granted = widened(lighting, item, settled, plans, at, plans[at].wanted, today)
    }
  }

  prove every it in item.showings {
    any plan in plans { plan.wanted == it }
  }

  as_planned(item, plans, today)
}

fn as_planned(item: Item, plans: [Plan], today: Day) -> Item {
  claim identical(result, Item { ..item, showings: result.showings })
  claim if every it in plans { it.is_sound(today) } {
    every like: Showing {
      every day: Int {
        result.is_shown(like, day) == any it in plans { it.keeps(like, day, today) }
      }
    }
  }

  Item { ..item, showings: plans.flat_map(it => it.kept(today)).sorted_by(it => it.period.first) }
}

// The days that a showing already had. One that has moved as a whole starts afresh.
fn promised_part(wanted: Showing, settled: [Showing]) -> Showing? {
  claim if result is some(part) {
    part == wanted.during(part.period)
      and wanted.period.includes(part.period)
      and any it in settled {
        it.during(part.period) == part and it.period.includes(part.period)
      }
  }

  claim every booked in settled { not carries_on(wanted, booked, settled) or result == booked }

  earlier = try settled.first_where(
    it => it.during(wanted.period) == wanted and it.period.overlaps(wanted.period)
  )
  if earlier != wanted and earlier.period.days() == wanted.period.days() { return none }
  wanted.during(try earlier.period.shared_with(wanted.period))
}

// As much of `part` as one plan can have beside the others. It keeps the days that it has been
// given, and a showing that's under way doesn't come off show only to go back on.
fn widened(
  lighting: Lighting,
  item: Item,
  settled: [Showing],
  plans: [Plan],
  at: Int,
  part: Showing,
  today: Day,
) -> Period? {
  proved require 0 <= at < plans.size
    and plans[at].is_sound(today)
    and plans[at].wanted.period.includes(part.period)
  claim Plan { ..plans[at], granted: result }.is_sound(today)
  claim if plans[at].granted is some(had) { result is some(run) and run.includes(had) }
  claim result == plans[at].granted or is_usable_run(lighting, part, settled, result)

  granted = plans[at].granted
  coming = usable_part(lighting, part, settled, today) else return granted
  held = if granted is none and part.is_under_way(today) {
    Period.between(today, today)
  } else {
    granted
  }

  if held is some(days) and not coming.period.includes(days) { return granted }

  var others: List<Plan> = copy plans
  others[at].granted = none
  rest = as_planned(item, others, today)
  if longest_run(lighting, rest, coming, held, today) is some(run) { return run }

  // Booked days that stay although they don't fit may have room beside them.
  booked = try granted
  sooner = lengthened(lighting, rest, booked, coming.before(booked.first), today)
  lengthened(lighting, rest, sooner, coming.since(booked.last + 1), today)
}

// A showing's coming days, up to its case's last. Booked days may go on from there, but new ones
// can't, even to join up with them.
fn usable_part(lighting: Lighting, wanted: Showing, settled: [Showing], today: Day) -> Showing? {
  claim if result is some(part) {
    part == wanted.during(part.period)
      and part.period.first >= today
      and wanted.period.includes(part.period)
      and is_usable_run(lighting, wanted, settled, part.period)
  }

  coming = (try wanted.since(today)).period
  earlier = settled.first_where(
    it => it.exhibition == wanted.exhibition
      and it.case == wanted.case
      and it.period.overlaps(coming)
  )
  booked = earlier?.period.shared_with(coming)
  in_use = lighting.days_in_use(wanted.case, coming) else return wanted.during(try booked)
  if booked is some(days) and days.first <= in_use.last + 1 <= days.last {
    wanted.during(Period { ..in_use, last: days.last })
  } else {
    wanted.during(in_use)
  }
}

// Adds as many of the days at one end of a run as fit. Only those days are judged.
fn lengthened(lighting: Lighting, rest: Item, run: Period, beside: Showing?, today: Day) -> Period {
  new_days = beside else return run
  nearest = run.first.clamp(new_days.period.first, new_days.period.last)
  with_run = Item { ..rest, showings: rest.showings + [new_days.during(run)] }
  more = longest_run(lighting, with_run, new_days, Period { first: nearest, last: nearest }, today)
    else return run
  Period { first: min(run.first, more.first), last: max(run.last, more.last) }
}

spec fn Plan.keeps(self, like: Showing, day: Int, today: Day) -> Bool {
  @wanted.shows(like, day) and (day < today or (@granted is some(run) and run.has(day)))
}

// The past days and the granted ones are a single showing, unless there's a break between them.
fn Plan.kept(self, today: Day) -> List<Showing> {
  claim if @is_sound(today) {
    every like: Showing {
      every day: Int {
        (any it in result { it.shows(like, day) }) == @keeps(like, day, today)
      }
    }
  }

  match (@wanted.before(today), @granted) {
    (none, none) => []
    (some(past), none) => [past]
    (none, some(run)) => [@wanted.during(run)]
    (some(past), some(run)) if run.first == today => [
      past.during(Period { ..run, first: past.period.first }),
    ]
    (some(past), some(run)) => [past, @wanted.during(run)]
  }
}
