// Cuts an object's plans back until they fit. Days that have passed are never cut.
import ./calendar { Day, Period }
import ./item { Item, Showing }
import ./lighting { Lighting }
import ./longest_run { longest_run }

// A showing, and the run of its days from today on that it has been given so far.
data Plan { wanted: Showing, granted: Period? = none }

// This starts from the past alone, and gives days back for as long as they fit. So no showing is
// cut to make room for days that another then loses. The days that the `settled` showings had come
// first, so an extension never takes light that was promised. After that, earlier showings come
// first.
pub fn shortened(lighting: Lighting, item: Item, settled: [Showing], today: Day) -> Item {
  var plans = item.showings
    .sorted_by(it => (promised_part(it, settled) else it).period.first)
    .map(wanted => Plan { wanted })
  for at in 0..plans.size {
    if promised_part(plans[at].wanted, settled) is some(promised) {
      plans[at].granted = widened(lighting, item, plans, at, promised, today)
    }
  }

  for at in 0..plans.size {
    if not settled.has(plans[at].wanted) {
      plans[at].granted = widened(lighting, item, plans, at, plans[at].wanted, today)
    }
  }

  Item { ..item, showings: plans.flat_map(it => it.kept(today)).sorted_by(it => it.period.first) }
}

// The days that a showing already had. One that has moved as a whole starts afresh.
fn promised_part(wanted: Showing, settled: [Showing]) -> Showing? {
  earlier = try settled.first_where(
    it => it.during(wanted.period) == wanted and it.period.overlaps(wanted.period)
  )
  if earlier != wanted and earlier.period.days() == wanted.period.days() { return none }
  wanted.during(try earlier.period.shared_with(wanted.period))
}

// As much of `part` as one plan can have beside the others. It keeps the days that it has been
// given, and a showing that's under way doesn't come off show only to go back on.
fn widened(
  lighting: Lighting,
  item: Item,
  plans: [Plan],
  at: Int,
  part: Showing,
  today: Day,
) -> Period? {
  granted = plans[at].granted
  coming = part.since(today) else return granted
  var others: List<Plan> = copy plans
  others[at].granted = none
  rest = Item { ..item, showings: others.flat_map(it => it.kept(today)) }
  held = if granted is none and part.is_under_way(today) {
    Period.between(today, today)
  } else {
    granted
  }

  longest_run(lighting, rest, coming, held) else granted
}

// The past days and the granted ones are a single showing, unless there's a break between them.
fn Plan.kept(self, today: Day) -> List<Showing> {
  match (@wanted.before(today), @granted) {
    (none, none) => []
    (some(past), none) => [past]
    (none, some(run)) => [@wanted.during(run)]
    (some(past), some(run)) if run.first == today => [
      past.during(Period { ..run, first: past.period.first }),
    ]
    (some(past), some(run)) => [past, @wanted.during(run)]
  }
}
