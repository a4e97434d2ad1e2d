// Cuts an object's plans back until they fit. Days that have passed are never cut.
import ./calendar { Day, Period }
import ./item { Item, Showing }
import ./lighting { Lighting }
import ./longest_run { longest_run }

// A showing, and the run of its days from today on that it has been given so far.
data Plan { wanted: Showing, granted: Period? = none }

spec fn Plan.is_sound(self, today: Day) -> Bool {
  if @granted is some(run) { run.first >= today and @wanted.period.includes(run) } else { true }
}

// The past is as it was, and each day on show is one that was asked for.
pub spec fn is_cut_from(cut: Item, asked: Item, today: Day) -> Bool {
  cut.has_same_past(asked, today) and every like: Showing {
    every day: Int { asked.is_shown(like, day) or not cut.is_shown(like, day) }
  }
}

// This starts from the past alone, and gives days back for as long as they fit. So no showing is
// cut to make room for days that another then loses. The days that the `settled` showings had come
// first, so an extension never takes light that was promised. After that, earlier showings come
// first.
pub fn shortened(lighting: Lighting, item: Item, settled: [Showing], today: Day) -> Item {
  claim identical(result, Item { ..item, showings: result.showings })
  claim is_cut_from(result, item, today)

  var plans = item.showings
    .sorted_by(it => (promised_part(it, settled) else it).period.first)
    .map(wanted => Plan { wanted })
  spec asked = plans
  for at in 0..plans.size {
    invariant plans.size == asked.size
      and every i, it in plans { it.wanted == asked[i].wanted and it.is_sound(today) }

    if promised_part(plans[at].wanted, settled) is some(promised) {
      plans[at].granted = widened(lighting, item, plans, at, promised, today)
    }
  }

  for at in 0..plans.size {
    invariant plans.size == asked.size
      and every i, it in plans { it.wanted == asked[i].wanted and it.is_sound(today) }

    if not settled.has(plans[at].wanted) {
      plans[at].granted = widened(lighting, item, plans, at, plans[at].wanted, today)
    }
  }

  prove every it in item.showings {
    any plan in plans { plan.wanted == it }
  }

  as_planned(item, plans, today)
}

fn as_planned(item: Item, plans: [Plan], today: Day) -> Item {
  claim identical(result, Item { ..item, showings: result.showings })
  claim if every it in plans { it.is_sound(today) } {
    every like: Showing {
      every day: Int {
        result.is_shown(like, day) == any it in plans { it.keeps(like, day, today) }
      }
    }
  }

  Item { ..item, showings: plans.flat_map(it => it.kept(today)).sorted_by(it => it.period.first) }
}

// The days that a showing already had. One that has moved as a whole starts afresh.
fn promised_part(wanted: Showing, settled: [Showing]) -> Showing? {
  claim if result is some(part) { wanted.period.includes(part.period) }

  earlier = try settled.first_where(
    it => it.during(wanted.period) == wanted and it.period.overlaps(wanted.period)
  )
  if earlier != wanted and earlier.period.days() == wanted.period.days() { return none }
  wanted.during(try earlier.period.shared_with(wanted.period))
}

// As much of `part` as one plan can have beside the others. It keeps the days that it has been
// given, and a showing that's under way doesn't come off show only to go back on.
fn widened(
  lighting: Lighting,
  item: Item,
  plans: [Plan],
  at: Int,
  part: Showing,
  today: Day,
) -> Period? {
  proved require 0 <= at < plans.size
    and plans[at].is_sound(today)
    and plans[at].wanted.period.includes(part.period)
  claim Plan { ..plans[at], granted: result }.is_sound(today)

  granted = plans[at].granted
  coming = part.since(today) else return granted
  var others: List<Plan> = copy plans
  others[at].granted = none
  held = if granted is none and part.is_under_way(today) {
    Period.between(today, today)
  } else {
    granted
  }

  longest_run(lighting, as_planned(item, others, today), coming, held) else granted
}

spec fn Plan.keeps(self, like: Showing, day: Int, today: Day) -> Bool {
  @wanted.shows(like, day) and (day < today or (@granted is some(run) and run.has(day)))
}

// The past days and the granted ones are a single showing, unless there's a break between them.
fn Plan.kept(self, today: Day) -> List<Showing> {
  claim if @is_sound(today) {
    every like: Showing {
      every day: Int {
        (any it in result { it.shows(like, day) }) == @keeps(like, day, today)
      }
    }
  }

  match (@wanted.before(today), @granted) {
    (none, none) => []
    (some(past), none) => [past]
    (none, some(run)) => [@wanted.during(run)]
    (some(past), some(run)) if run.first == today => [
      past.during(Period { ..run, first: past.period.first }),
    ]
    (some(past), some(run)) => [past, @wanted.during(run)]
  }
}
