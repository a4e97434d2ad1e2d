// Where each object stands today.
import ./calendar { Day }
import ./exposure { ledger_of, light_between }
import ./item { Item, Showing, Surface }
import ./ledger { Ledger, Span }
import ./lighting { Lighting }
import ./objections { is_within }

// The light in a surface's fullest span. Today's light counts as planned, since it can still be
// stopped.
pub data Standing { surface: Surface, span: Span, received: Int }

pub fn Standing.planned(self) -> Int { @span.light - @received }

// This is negative if the span is over the allowance.
pub fn Standing.left(self) -> Int { @surface.allowance.limit() - @span.light }

pub fn Standing.is_over(self) -> Bool { @left() < 0 }

// This is rounded up, so it's over 100 exactly when the span is over the allowance.
pub fn Standing.percent(self) -> Int {
  claim (result > 100) == @is_over()

  (@span.light * 100).ceil_div(@surface.allowance.limit())
}

// The fullest of the spans that include a day from `from` to `to`.
pub fn standing_in(ledger: Ledger, surface: Surface, from: Int, to: Int, today: Day) -> Standing {
  claim result.surface == surface
  claim result.span.last - result.span.first + 1 == surface.allowance.span_days()
  claim result.span.last >= from and result.span.first <= to
  claim result.span.light == ledger.total(result.span.first, result.span.last)
  claim result.received == ledger.total(result.span.first, min(result.span.last, today - 1))
  claim result.is_over() == any last in from..to + surface.allowance.span_days() {
    surface.allowance.is_exceeded(ledger, last)
  }

  span = ledger.fullest(surface.allowance.span_days(), from, to)
  Standing { surface, span, received: ledger.between(span.first, min(span.last, today - 1)) }
}

// The fullest of the spans that haven't ended yet, however far ahead they reach.
pub fn standing_now(
  lighting: Lighting,
  showings: [Showing],
  surface: Surface,
  today: Day,
) -> Standing {
  claim result.span.last >= today
  claim result.span.last - result.span.first + 1 == surface.allowance.span_days()
  claim result.span.light
    == light_between(lighting, showings, surface, result.span.first, result.span.last)
  claim if not result.is_over() {
    every last: Int { last < today or is_within(lighting, showings, surface, last) }
  }

  days = ledger_of(lighting, showings, surface)
  standing_in(days, surface, today, max(today, days.end()), today)
}

// Some part of the object has too much light in a span that hasn't ended.
pub spec fn has_excess(lighting: Lighting, item: Item, today: Day) -> Bool {
  any surface in item.surfaces() {
    any last: Int {
      last >= today and not is_within(lighting, item.showings, surface, last)
    }
  }
}

// The standing of whichever of an object's surfaces is nearest its limit.
pub fn tightest_now(lighting: Lighting, item: Item, today: Day) -> Standing {
  claim result.is_over() == has_excess(lighting, item, today)

  tightest(item.surfaces().map(surface => standing_now(lighting, item.showings, surface, today)))
}

// The fullest span that one of an object's showings is part of, for each surface that it lights.
pub fn standings_around(
  lighting: Lighting,
  item: Item,
  showing: Showing,
  today: Day,
) -> List<Standing> {
  item.surfaces().filter(surface => showing.lights(surface)).map(surface => {
    days = ledger_of(lighting, item.showings, surface)
    standing_in(days, surface, showing.period.first, showing.period.last, today)
  })
}

pub fn tightest(standings: [Standing]) -> Standing {
  claim standings.has(result)
  claim result.is_over() == any it in standings { it.is_over() }

  standings.max_by(it => it.percent()) else panic("every object has a surface")
}

// The worst of the spans that have ended, if it was over the allowance.
pub fn past_excess(ledger: Ledger, surface: Surface, today: Day) -> Standing? {
  latest_start = today - surface.allowance.span_days()
  worst = standing_in(ledger, surface, min(ledger.first, latest_start), latest_start, today)
  if worst.is_over() { worst } else { none }
}
