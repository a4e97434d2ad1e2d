// Cuts an object's plans back until they fit. Days that have passed are never cut.
import ./booked_days { booked_part, carries_on, is_usable, is_usable_run, usable_part }
import ./calendar { Day, Period }
import ./item { Item, Showing }
import ./lighting { Lighting }
import ./longest_run { longest_run }
import ./objections { allows }

// Which days may be cut: any that are still to come, or only those that a change adds.
pub type Cuts = coming_days | new_days

// The past is as it was, and each day on show is one that was asked for.
pub spec fn is_cut_from(cut: Item, asked: Item, today: Day) -> Bool {
  cut.has_same_past(asked, today) and every like: Showing {
    every day: Int { asked.is_shown(like, day) or not cut.is_shown(like, day) }
  }
}

// Each booked showing that was to be left alone or lengthened still has all its days.
pub spec fn keeps_booked_days(cut: Item, asked: Item, booked: [Showing]) -> Bool {
  every had in booked {
    if any wanted in asked.showings { carries_on(wanted, had, booked) } {
      every day in had.period.first..=had.period.last { cut.is_shown(had, day) }
    }
  }
}

// No new day, today or later, comes after its case's last.
pub spec fn keeps_to_its_cases(
  lighting: Lighting,
  cut: Item,
  booked: [Showing],
  today: Day,
) -> Bool {
  every like: Showing {
    every day: Int {
      day < today or not cut.is_shown(like, day) or is_usable(lighting, like, booked, day)
    }
  }
}

// This starts from the past alone, and grants days for as long as they fit. So no showing is cut to
// make room for days that another then loses. Booked days come first, so new ones never take their
// light.
pub fn shortened(
  lighting: Lighting,
  item: Item,
  booked: [Showing],
  today: Day,
  cuts: Cuts = :coming_days,
) -> Item {
  claim identical(result, Item { ..item, showings: result.showings })
  claim is_cut_from(result, item, today)
  claim if cuts == :new_days { keeps_booked_days(result, item, booked) }
  claim result == item or keeps_to_its_cases(lighting, result, booked, today)

  // Running past a case's last day is no reason to cut an object that fits.
  if allows(lighting, if cuts == :new_days { booked } else { [] }, item, today) { return item }

  var planner = Planner(lighting, item, booked, today)
  match cuts {
    :coming_days => planner.grant_booked_days_that_fit()
    :new_days => planner.grant_all_booked_days()
  }

  planner.grant_new_days_that_fit()
  as_planned(item, planner.plans, today)
}

// Has a plan for each of an object's showings, in the order in which they take their turns.
type Planner {
  lighting: read Lighting,
  item: read Item,
  booked: [Showing],
  today: Day,
  plans: List<Plan>,
}
  claim every it in @item.showings {
    any plan in @plans { plan.wanted == it }
  }
  claim every it in @plans { @item.showings.has(it.wanted) and it.is_sound(@today) }
  claim every it in @plans { is_usable_run(@lighting, it.wanted, @booked, it.granted) }

// Earlier showings come first. That goes by their booked days, so opening sooner jumps no queue.
fn Planner.new(lighting: Lighting, item: Item, booked: [Showing], today: Day) -> Planner {
  plans = item.showings
    .sorted_by(it => (booked_part(it, booked) else it).period.first)
    .map(wanted => Plan { wanted })
  Planner { lighting, item, booked, today, plans }
}

fn Planner.grant_all_booked_days(edit self) {
  claim every it in @plans { it.has_its_booked_days(@booked, @today) }

  for at in 0..@plans.size {
    @plans[at].granted = booked_part(@plans[at].wanted, @booked)?.since(@today)?.period
  }
}

fn Planner.grant_booked_days_that_fit(edit self) {
  for at in 0..@plans.size {
    if booked_part(@plans[at].wanted, @booked) is some(part) {
      @plans[at].granted = @widened(at, part)
    }
  }
}

fn Planner.grant_new_days_that_fit(edit self) {
  claim if every it in old @plans { it.has_its_booked_days(@booked, @today) } {
    every it in @plans { it.has_its_booked_days(@booked, @today) }
  }

  for at in 0..@plans.size {
    if not @booked.has(@plans[at].wanted) { @plans[at].granted = @widened(at, @plans[at].wanted) }
  }
}

// As much of `part` as one plan can have beside the others. It keeps the days that it has been
// granted, and a showing that's under way doesn't come off show only to go back on.
fn Planner.widened(self, at: Int, part: Showing) -> Period? {
  proved require 0 <= at < @plans.size and @plans[at].wanted.period.includes(part.period)
  claim Plan { ..@plans[at], granted: result }.is_sound(@today)
  claim if @plans[at].granted is some(had) { result is some(run) and run.includes(had) }
  claim result == @plans[at].granted or is_usable_run(@lighting, part, @booked, result)

  granted = @plans[at].granted
  coming = usable_part(@lighting, part, @booked, @today) else return granted
  held = if granted is none and part.is_under_way(@today) {
    Period.between(@today, @today)
  } else {
    granted
  }

  if held is some(days) and not coming.period.includes(days) { return granted }

  var others: List<Plan> = copy @plans
  others[at].granted = none
  rest = as_planned(@item, others, @today)
  if longest_run(@lighting, rest, coming, held, @today) is some(run) { return run }

  // Booked days that stay although they don't fit may have room beside them.
  had = try granted
  sooner = lengthened(@lighting, rest, had, coming.before(had.first), @today)
  lengthened(@lighting, rest, sooner, coming.since(had.last + 1), @today)
}

// Adds as many of the days at one end of a run as fit. Only those days are judged.
fn lengthened(lighting: Lighting, rest: Item, run: Period, beside: Showing?, today: Day) -> Period {
  new_days = beside else return run
  nearest = run.first.clamp(new_days.period.first, new_days.period.last)
  with_run = Item { ..rest, showings: rest.showings + [new_days.during(run)] }
  more = longest_run(lighting, with_run, new_days, Period { first: nearest, last: nearest }, today)
    else return run
  Period { first: min(run.first, more.first), last: max(run.last, more.last) }
}

// A showing, and the run of its days from today on that it has been granted so far.
data Plan { wanted: Showing, granted: Period? = none }

spec fn Plan.is_sound(self, today: Day) -> Bool {
  if @granted is some(run) { run.first >= today and @wanted.period.includes(run) } else { true }
}

spec fn Plan.has_its_booked_days(self, booked: [Showing], today: Day) -> Bool {
  every had in booked {
    if carries_on(@wanted, had, booked) and had.period.last >= today {
      @granted is some(run)
        and run.first <= max(had.period.first, today)
        and had.period.last <= run.last
    }
  }
}

spec fn Plan.keeps(self, like: Showing, day: Int, today: Day) -> Bool {
  @wanted.shows(like, day) and (day < today or (@granted is some(run) and run.has(day)))
}

// The past days and the granted ones are a single showing, unless there's a break between them.
fn Plan.kept(self, today: Day) -> List<Showing> {
  claim if @is_sound(today) {
    every like: Showing {
      every day: Int {
        (any it in result { it.shows(like, day) }) == @keeps(like, day, today)
      }
    }
  }

  match (@wanted.before(today), @granted) {
    (none, none) => []
    (some(past), none) => [past]
    (none, some(run)) => [@wanted.during(run)]
    (some(past), some(run)) if run.first == today => [
      past.during(Period { ..run, first: past.period.first }),
    ]
    (some(past), some(run)) => [past, @wanted.during(run)]
  }
}

fn as_planned(item: Item, plans: [Plan], today: Day) -> Item {
  claim identical(result, Item { ..item, showings: result.showings })
  claim if every it in plans { it.is_sound(today) } {
    every like: Showing {
      every day: Int {
        result.is_shown(like, day) == any it in plans { it.keeps(like, day, today) }
      }
    }
  }

  Item { ..item, showings: plans.flat_map(it => it.kept(today)).sorted_by(it => it.period.first) }
}
