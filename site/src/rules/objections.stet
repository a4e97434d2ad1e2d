// Decides whether an object's showings may be changed.
import ./calendar { Day }
import ./exposure { ledger_of, light_between, light_on }
import ./item { Item, Showing, Surface }
import ./journeys { spares_journeys, takes_travel_days }
import ./lighting { Lighting }

// Whether the span that ends on this day is within the surface's allowance.
pub spec fn is_within(
  lighting: Lighting,
  showings: [Showing],
  surface: Surface,
  last: Int,
) -> Bool {
  first = last - surface.allowance.span_days() + 1
  light_between(lighting, showings, surface, first, last) <= surface.allowance.lux_hours * 100
}

// Whether every span that gains light, today or later, ends up within the allowance.
pub spec fn spares(
  lighting: Lighting,
  before: [Showing],
  after: [Showing],
  surface: Surface,
  today: Day,
) -> Bool {
  every day: Int {
    if day >= today
        and light_on(lighting, after, surface, day) > light_on(lighting, before, surface, day) {
      every last in day..day + surface.allowance.span_days() {
        is_within(lighting, after, surface, last)
      }
    }
  }
}

pub spec fn are_apart(showings: [Showing]) -> Bool {
  every later in 0..showings.size {
    every earlier in 0..later {
      not showings[earlier].period.overlaps(showings[later].period)
    }
  }
}

pub spec fn is_acceptable(lighting: Lighting, before: [Showing], item: Item, today: Day) -> Bool {
  are_apart(item.showings)
    and spares_journeys(lighting, before, item.showings, today)
    and every surface in item.surfaces() { spares(lighting, before, item.showings, surface, today) }
}

// Whether one more showing would keep clear of an object's others, its journeys and all its
// allowances.
pub spec fn can_add(lighting: Lighting, item: Item, showing: Showing, today: Day) -> Bool {
  (every other in item.showings { not other.period.overlaps(showing.period) })
    and every surface in item.surfaces() {
      spares(lighting, item.showings, item.showings + [showing], surface, today)
    }
    and spares_journeys(lighting, item.showings, item.showings + [showing], today)
}

// Whether an object whose showings were `before` may have those that `item` has.
pub fn allows(lighting: Lighting, before: [Showing], item: Item, today: Day) -> Bool {
  claim result == is_acceptable(lighting, before, item, today)

  clash(item.showings) is none
    and not takes_travel_days(lighting, before, item.showings, today)
    and not item.surfaces()
      .any(surface => overexposes(lighting, before, item.showings, surface, today))
}

pub fn overexposes(
  lighting: Lighting,
  before: [Showing],
  after: [Showing],
  surface: Surface,
  today: Day,
) -> Bool {
  claim result == not spares(lighting, before, after, surface, today)

  // A change to a book leaves most of its openings alone, and their light needn't be added up.
  booked = coming(before, surface, today)
  if booked == coming(after, surface, today) { return false }

  was = ledger_of(lighting, booked, surface)
  now = ledger_of(lighting, after, surface)
  prove every last: Int {
    surface.allowance.is_exceeded(now, last) == not is_within(lighting, after, surface, last)
  }

  surface.allowance.forbids(was, now, today)
}

// The showings that light a surface today or later.
fn coming(showings: [Showing], surface: Surface, today: Day) -> List<Showing> {
  claim every lighting: Lighting {
    every day: Int {
      day < today
        or light_on(lighting, result, surface, day) == light_on(lighting, showings, surface, day)
    }
  }

  showings.filter(it => it.lights(surface) and it.period.last >= today)
}

// Two showings that would put an object in two places at once.
pub fn clash(showings: [Showing]) -> (Showing, Showing)? {
  claim (result is none) == are_apart(showings)

  for later in 0..showings.size {
    for earlier in 0..later {
      if showings[earlier].period.overlaps(showings[later].period) {
        return (showings[earlier], showings[later])
      }
    }
  }

  none
}

// The harm that must never happen: a surface was within its allowance, and a plan put it over.
pub proof fn planning_never_breaks_an_allowance(
  lighting: Lighting,
  before: [Showing],
  after: [Showing],
  surface: Surface,
  today: Day,
  last: Int,
) {
  require spares(lighting, before, after, surface, today)
  require every day: Int {
    if day < today {
      light_on(lighting, after, surface, day) == light_on(lighting, before, surface, day)
    }
  }

  require is_within(lighting, before, surface, last)
  claim is_within(lighting, after, surface, last)
}
