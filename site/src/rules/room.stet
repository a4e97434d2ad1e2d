// The room that an object has for one more showing at a place. Its light is added up once, so that
// a search can try many runs of days.
import ./allowance { Allowance }
import ./calendar { Day, Period }
import ./exposure { dose_of, ledger_of, light_between, light_on }
import ./item { Item, OpeningId, Showing, Surface }
import ./journeys { Absence, absences, is_in_reach, is_out_of_reach, spares_journeys }
import ./ledger { Ledger }
import ./lighting { Lighting, Place }
import ./objections { can_add, spares }

part proofs/room

// Whether an object is free for a period, and could have `dose` on each of its days.
pub spec fn has_room(
  lighting: Lighting,
  item: Item,
  opening: OpeningId?,
  period: Period,
  dose: fn(Int) -> Int,
) -> Bool {
  (every it in item.showings { not it.period.overlaps(period) })
    and every surface in item.surfaces() {
      if surface.opening is none or surface.opening == opening {
        bears(lighting, item.showings, surface, period, dose)
      }
    }
}

// Whether each span that would gain any of that light would be within the allowance.
pub spec fn bears(
  lighting: Lighting,
  showings: [Showing],
  surface: Surface,
  period: Period,
  dose: fn(Int) -> Int,
) -> Bool {
  every last in period.first..period.last + surface.allowance.span_days() {
    first = last - surface.allowance.span_days() + 1
    added = range_list(max(first, period.first), min(last, period.last) + 1).sum(dose)
    added == 0
      or light_between(lighting, showings, surface, first, last) + added
        <= surface.allowance.lux_hours * 100
  }
}

data Account { surface: Surface, booked: Ledger }

pub type Room {
  pub readonly lighting: read Lighting,
  pub readonly item: read Item,
  pub readonly opening: OpeningId?,
  pub readonly place: Place,
  pub readonly today: Day,
  accounts: List<Account>,
  away: List<Absence>,
}
  claim @accounts.map(it => it.surface) == @item.surfaces().filter(it => it.is_lit_at(@opening))
  claim every it in @accounts { it.records(@lighting, @item.showings) }
  claim every day: Int {
    (any it in @away { it.has(day) })
      == is_out_of_reach(@lighting, @item.showings, @place, day, @today)
  }

spec fn Account.records(self, lighting: Lighting, showings: [Showing]) -> Bool {
  every day: Int {
    @booked.entry(day) == light_on(lighting, showings, @surface, day)
  }
}

pub fn Room.new(
  lighting: Lighting,
  item: Item,
  opening: OpeningId?,
  place: Place,
  today: Day,
) -> Room {
  accounts = item.surfaces()
    .filter(it => it.is_lit_at(opening))
    .map(surface => Account { surface, booked: ledger_of(lighting, item.showings, surface) })
  away = absences(lighting, item.showings, place, today)
  Room { lighting, item, opening, place, today, accounts, away }
}

// `lamp` has the light that each day on show would give. A span that rules out one try usually
// rules out the next, so the caller keeps its last day in `worst_end`, and it's looked at first.
pub fn Room.takes(self, lamp: Ledger, period: Period, edit worst_end: Int) -> Bool {
  claim result
    == (has_room(@lighting, @item, @opening, period, day => lamp.entry(day))
      and is_in_reach(@lighting, @item.showings, @place, period, @today))

  proof the_accounts_tell(self, lamp, period)
  if @accounts.any(it => it.excess(lamp, period, worst_end) > 0) { return false }
  if @item.showings.any(it => it.period.overlaps(period)) { return false }
  if @away.any(it => it.meets(period)) { return false }
  for account in @accounts {
    if account.worst_span_end(lamp, period) is some(last) {
      worst_end = last
      return false
    }
  }

  true
}

// The end of the span that the showing would put furthest over, or none if it fits them all.
fn Account.worst_span_end(self, lamp: Ledger, period: Period) -> Int? {
  claim (result is none) == @has_room(lamp, period)

  var worst: Int? = none, most = 1
  for last in period.first..period.last + @surface.allowance.span_days() {
    invariant if worst is none { most == 1 } else { most >= 1 }

    excess = @excess(lamp, period, last)
    if excess >= most { (worst, most) = (last, excess) }
  }

  worst
}

spec fn Account.has_room(self, lamp: Ledger, period: Period) -> Bool {
  every last in period.first..period.last + @surface.allowance.span_days() {
    not @goes_over(lamp, period, last)
  }
}

spec fn Account.goes_over(self, lamp: Ledger, period: Period, last: Int) -> Bool {
  first = last - @surface.allowance.span_days() + 1
  added = lamp.total(max(first, period.first), min(last, period.last))
  added != 0 and @booked.total(first, last) + added > @surface.allowance.limit()
}

// How far over a span would be, if the lamp shone for as much of the period as falls in it.
fn Account.excess(self, lamp: Ledger, period: Period, last: Int) -> Int {
  claim (result > 0) == @goes_over(lamp, period, last)

  first = last - @surface.allowance.span_days() + 1
  added = lamp.between(max(first, period.first), min(last, period.last))
  if added == 0 {
    0
  } else {
    @booked.between(first, last) + added - @surface.allowance.limit()
  }
}

// Having room is just what the check on a booking asks for, so a search and a form can't disagree.
pub proof fn the_check_agrees(lighting: Lighting, item: Item, showing: Showing, today: Day) {
  require showing.period.first >= today
  claim (has_room(
    lighting,
    item,
    showing.opening,
    showing.period,
    day => dose_of(lighting, showing, day),
  )
      and is_in_reach(
        lighting,
        item.showings,
        lighting.place_of(showing.case),
        showing.period,
        today,
      ))
    == can_add(lighting, item, showing, today)

  prove every surface in item.surfaces() {
    spares(lighting, item.showings, item.showings + [showing], surface, today)
      == (not showing.lights(surface)
        or bears(
          lighting,
          item.showings,
          surface,
          showing.period,
          day => dose_of(lighting, showing, day),
        ))
  } by {
    bearing_is_sparing(lighting, item.showings, showing, surface, today)
  }
}
