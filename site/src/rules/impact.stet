// Finds every object that a change would affect, whatever kind of change it is.
import ./calendar { Day }
import ./exposure { ledger_of, light_on }
import ./item { Item, Showing, Surface }
import ./journeys { Journey, short_journeys, spares_journeys, takes_travel_days }
import ./ledger { Ledger, Span, is_sum_before }
import ./lighting { Lighting, Place }
import ./objections { clash, is_within }
import ./register { Register }
import ./standing { Standing, standing_in }

part proofs/impact

// How a change leaves the fullest of the spans that it touches.
pub data Effect {
  after: Standing,
  // The light in the fullest of those spans before the change.
  light_before: Int,
  // The light that past days would lose, with the first and last of those days.
  lost: Span?,
}

pub data Impact {
  item: Item,
  effects: List<Effect>,
  dropped: List<Showing>,
  added: List<Showing>,
  // The journeys that the change leaves short.
  journeys: List<Journey>,
}

pub fn Impact.is_over(self) -> Bool { @effects.any(effect => effect.after.is_over()) }

pub fn Impact.is_troubled(self) -> Bool {
  @is_over() or clash(@item.showings) is not none or not @journeys.is_empty()
}

pub fn impacts(before: Register, after: Register, today: Day) -> List<Impact> {
  claim result.map(it => it.item)
    == after.items.filter(item => is_affected(before, after, item, today))
  claim every it in result { it.is_over() or stays_within(before, after, it.item) }
  claim every it in result { it.tells_of_losses(before, after, today) }
  claim every it in result {
    it.journeys == journeys_left_short(before, after, it.item, today)
  }

  after.items
    .filter(item => is_affected(before, after, item, today))
    .map(item => impact_on(before, after, item, today))
}

// This is what a review says when it reports no excess.
spec fn stays_within(before: Register, after: Register, item: Item) -> Bool {
  every surface in item.surfaces() { changed_spans_are_within(before, after, item, surface) }
}

spec fn changed_spans_are_within(
  before: Register,
  after: Register,
  item: Item,
  surface: Surface,
) -> Bool {
  every day: Day {
    if has_new_allowance(before, item, surface)
        or light_on(before.lighting, before.showings_of(item.id), surface, day)
          != light_on(after.lighting, item.showings, surface, day) {
      every last in day..day + surface.allowance.span_days() {
        is_within(after.lighting, item.showings, surface, last)
      }
    }
  }
}

// Each surface that would lose light on any past day has an effect that says how much, and no
// effect tells of a loss that there isn't.
spec fn Impact.tells_of_losses(self, before: Register, after: Register, today: Day) -> Bool {
  (every it in @effects {
    is_loss(it.lost, before, after, @item, it.after.surface, today)
  })
    and every surface in @item.surfaces() {
      is_loss(none, before, after, @item, surface, today)
        or any it in @effects { it.after.surface == surface }
    }
}

// Whether this is all the light that a surface's past days lose, from the first such day to the
// last.
spec fn is_loss(
  lost: Span?,
  before: Register,
  after: Register,
  item: Item,
  surface: Surface,
  today: Day,
) -> Bool {
  is_sum_before(lost, today, day => lost_on(before, after, item, surface, day))
}

// A day that gains light makes up for none that another loses.
spec fn lost_on(before: Register, after: Register, item: Item, surface: Surface, day: Int) -> Int {
  had = light_on(before.lighting, before.showings_of(item.id), surface, day)
  max(0, had - light_on(after.lighting, item.showings, surface, day))
}

spec fn is_lit_alike(before: Register, after: Register, item: Item, surface: Surface) -> Bool {
  every day: Int {
    light_on(before.lighting, before.showings_of(item.id), surface, day)
      == light_on(after.lighting, item.showings, surface, day)
  }
}

// Answers about a book's first openings are reviewed even if they all say that it was closed.
fn is_affected(before: Register, after: Register, item: Item, today: Day) -> Bool {
  claim result
    == (before.needs_answers(item)
      or item.showings != before.showings_of(item.id)
      or not journeys_left_short(before, after, item, today).is_empty()
      or any surface in item.surfaces() {
        has_new_allowance(before, item, surface) or not is_lit_alike(before, after, item, surface)
      })

  before.needs_answers(item)
    or item.showings != before.showings_of(item.id)
    or not journeys_left_short(before, after, item, today).is_empty()
    or item.surfaces().any(surface => {
      has_new_allowance(before, item, surface)
        or changed_days(before, after, item, surface) is not none
    })
}

// A journey that was already short in just the same way isn't brought up again, unless the change
// takes a day that a journey needs.
fn journeys_left_short(before: Register, after: Register, item: Item, today: Day) -> List<Journey> {
  spec had = before.showings_of(item.id)
  claim every it: Journey {
    result.has(it)
      == (it.is_short(after.lighting, item.showings, today)
        and (not spares_journeys(after.lighting, had, item.showings, today) or every was: Journey {
          not was.is_short(before.lighting, had, today)
            or outline(was, before.lighting) != outline(it, after.lighting)
        }))
  }

  short = short_journeys(after.lighting, item.showings, today)
  if short.is_empty() { return short }
  earlier = before.showings_of(item.id)
  if takes_travel_days(after.lighting, earlier, item.showings, today) { return short }
  known = short_journeys(before.lighting, earlier, today)
  short.filter(it => known.all(was => outline(was, before.lighting) != outline(it, after.lighting)))
}

// What a journey is, apart from the other ends of its showings.
data Outline { from: Place, to: Place, leaves: Day, arrives: Day, needed_days: Int }

fn outline(journey: Journey, lighting: Lighting) -> Outline {
  Outline {
    from: lighting.place_of(journey.from.case),
    to: lighting.place_of(journey.to.case),
    leaves: journey.from.period.last,
    arrives: journey.to.period.first,
    needed_days: journey.needed_days(lighting),
  }
}

// The allowance of a surface that has no showings affects nothing.
fn has_new_allowance(before: Register, item: Item, surface: Surface) -> Bool {
  claim result
    == (before.items.first_where(it => it.id == item.id) is some(earlier)
      and if surface.opening is some(id) {
        (any it in item.showings { it.opening == id })
          and every it in earlier.openings { it.id != id or it.allowance != surface.allowance }
      } else {
        not item.showings.is_empty() and earlier.allowance != surface.allowance
      })

  earlier = before.item(item.id) else return false
  item.showings.any(showing => showing.lights(surface)) and not earlier.surfaces().has(surface)
}

pub fn gains_past_light(before: Register, after: Register, item: Item, today: Day) -> Bool {
  claim result == any surface in item.surfaces() {
    any day: Int {
      day < today
        and light_on(after.lighting, item.showings, surface, day)
          > light_on(before.lighting, before.showings_of(item.id), surface, day)
    }
  }

  item.surfaces().any(surface => {
    was = ledger_of(before.lighting, before.showings_of(item.id), surface)
    ledger_of(after.lighting, item.showings, surface).surplus_over(was, today) is not none
  })
}

// The first and last days on which a surface's light would change.
fn changed_days(before: Register, after: Register, item: Item, surface: Surface) -> (Int, Int)? {
  claim (result is none) == is_lit_alike(before, after, item, surface)

  was = ledger_of(before.lighting, before.showings_of(item.id), surface)
  was.differences(ledger_of(after.lighting, item.showings, surface))
}

fn impact_on(before: Register, after: Register, item: Item, today: Day) -> Impact {
  claim result.item == item and result.tells_of_losses(before, after, today)
  claim result.is_over() or stays_within(before, after, item)
  claim result.journeys == journeys_left_short(before, after, item, today)

  earlier = before.showings_of(item.id)
  Impact {
    item,
    effects: item.surfaces().filter_map(surface => effect_on(before, after, item, surface, today)),
    dropped: earlier.filter(showing => not item.showings.has(showing)),
    added: item.showings.filter(showing => not earlier.has(showing)),
    journeys: journeys_left_short(before, after, item, today),
  }
}

fn effect_on(
  before: Register,
  after: Register,
  item: Item,
  surface: Surface,
  today: Day,
) -> Effect? {
  claim is_loss(result?.lost, before, after, item, surface, today)
  claim if result is some(effect) { effect.after.surface == surface }
  claim (result is some(effect) and effect.after.is_over())
    or changed_spans_are_within(before, after, item, surface)

  was = ledger_of(before.lighting, before.showings_of(item.id), surface)
  now = ledger_of(after.lighting, item.showings, surface)
  (from, to) = if has_new_allowance(before, item, surface) {
    (min(was.first, now.first), now.end())
  } else {
    try was.differences(now)
  }

  proof other_spans_are_unchanged(before, after, item, surface, now, from, to)
  Effect {
    after: standing_in(now, surface, from, to, today),
    light_before: standing_in(was, surface, from, to, today).span.light,
    lost: was.surplus_over(now, today),
  }
}
