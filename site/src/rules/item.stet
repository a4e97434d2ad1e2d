// The objects in the collection, and their showings. The page says "object", and the code "item".
import json { Json }
import ./allowance { Allowance }
import ./calendar { Period }
import ./lighting { CaseId }

pub type ItemId = distinct Int
pub type OpeningId = distinct Int
pub type ExhibitionId = distinct Int

// A medium's allowance is only where the form starts. The curator decides each object's own.
pub table Medium | label: Str   | usual_allowance: Allowance {
  watercolor     | "Watercolor" | Allowance { lux_hours: 60_000, years: 4 }
  textile        | "Textile"    | Allowance { lux_hours: 75_000, years: 5 }
  print          | "Print"      | Allowance { lux_hours: 45_000, years: 3 }
  photograph     | "Photograph" | Allowance { lux_hours: 36_000, years: 3 }
  book           | "Book"       | Allowance { lux_hours: 150_000, years: 5 }
  other          | "Other"      | Allowance { lux_hours: 75_000, years: 5 }
}

pub data Opening is Json { key id: OpeningId, label: Text, allowance: Allowance }

pub data Showing is Json {
  exhibition: ExhibitionId,
  case: CaseId,
  period: Period,
  // This is none for a book that's shown closed, and for anything that isn't a book.
  opening: OpeningId? = none,
}

pub data Item is Json {
  key id: ItemId,
  title: Text,
  maker: Text = "",
  number: Text = "",
  medium: Medium,
  // For a book, this is the allowance of its binding.
  allowance: Allowance,
  // Objects in the same set can stand in for each other.
  companion_set: Text = "",
  openings: List<Opening> = [],
  showings: List<Showing> = [],
}

// A part of an object that has its own allowance. With no opening, it's the whole object, or a
// book's binding.
pub data Surface { opening: OpeningId?, allowance: Allowance }

pub fn Item.whole(self) -> Surface { Surface { opening: none, allowance: @allowance } }

pub fn Opening.surface(self) -> Surface { Surface { opening: @id, allowance: @allowance } }

pub fn Item.surfaces(self) -> List<Surface> {
  claim result.size == @openings.size + 1
  claim result[0] == Surface { opening: none, allowance: @allowance }
  claim every i, it in @openings {
    result[i + 1] == Surface { opening: it.id, allowance: it.allowance }
  }

  [@whole()] + @openings.map(opening => opening.surface())
}

pub fn Surface.is_lit_at(self, opening: OpeningId?) -> Bool {
  @opening is none or @opening == opening
}

pub fn Showing.lights(self, surface: Surface) -> Bool { surface.is_lit_at(@opening) }

pub fn Item.opening(self, id: OpeningId) -> read Opening? {
  @openings.first_where(it => it.id == id)
}

// Whether an object that has showings would be getting its first openings, if it had this many. The
// record doesn't say where it lay open in those showings, so the curator has to.
pub fn Item.needs_answers(self, opening_count: Int) -> Bool {
  not @showings.is_empty() and @openings.is_empty() and opening_count > 0
}

// Whether this has its object on show on a day in the same exhibition and case as `like`, and at
// the same opening.
pub spec fn Showing.shows(self, like: Showing, day: Int) -> Bool {
  @period.first <= day <= @period.last
    and @exhibition == like.exhibition
    and @case == like.case
    and @opening == like.opening
}

pub spec fn Item.is_shown(self, like: Showing, day: Int) -> Bool {
  any it in @showings { it.shows(like, day) }
}

// Both records say the same of each day before this one, however those are split into showings.
pub spec fn Item.has_same_past(self, other: Item, today: Int) -> Bool {
  every like: Showing {
    every day: Int {
      day >= today or @is_shown(like, day) == other.is_shown(like, day)
    }
  }
}

// A showing that carries straight on from another just like it is joined to that one.
pub fn Item.add(edit self, showing: Showing) {
  claim identical(self, Item { ..old self, showings: @showings })
  claim every like: Showing {
    every day: Int {
      @is_shown(like, day) == ((old self).is_shown(like, day) or showing.shows(like, day))
    }
  }

  for edit earlier in @showings {
    if earlier.period.last + 1 == showing.period.first
        and earlier.during(showing.period) == showing {
      earlier.period.last = showing.period.last
      return
    }
  }

  @showings.push(showing)
  @showings.sort_by(it => it.period.first)
}

pub fn Item.without(self, showing: Showing) -> Item {
  Item { ..self, showings: @showings.filter(it => it != showing) }
}

pub fn Showing.during(self, period: Period) -> Showing { Showing { ..self, period } }

pub fn Showing.is_under_way(self, today: Int) -> Bool { @period.first < today <= @period.last }

// The part of a showing that's over when this day begins.
pub fn Showing.before(self, day: Int) -> Showing? {
  @during(try Period.between(@period.first, min(@period.last, day - 1)))
}

// The part of a showing that's still to come when this day begins.
pub fn Showing.since(self, day: Int) -> Showing? {
  @during(try Period.between(max(@period.first, day), @period.last))
}

// A book is shown at one of its openings, and anything else is shown whole.
pub fn Item.ways_to_show(self) -> List<OpeningId?> {
  if @openings.is_empty() { [none] } else { @openings.map(opening => some(opening.id)) }
}
