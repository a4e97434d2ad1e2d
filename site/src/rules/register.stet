// The whole register. A change is made to a copy, which a SavedRegister then takes or refuses.
import json { Json }
import ./calendar { Day, Period }
import ./item { ExhibitionId, Item, ItemId, Showing }
import ./lighting { CaseId, Lighting, Place }
import ./objections { allows, are_apart, is_acceptable }

pub data Exhibition is Json { key id: ExhibitionId, title: Text, period: Period }

pub data Register is Json { items: List<Item>, exhibitions: List<Exhibition>, lighting: Lighting }

pub data Booking { item: ItemId, showing: Showing }

// Why a change wasn't made, in words for the curator.
pub data Refusal { reason: Text }

pub const changed_elsewhere = Refusal {
  reason: "The register has changed in another tab. Look again before you save.",
}

pub fn Register.new() -> Register {
  Register { items: [], exhibitions: [], lighting: Lighting {} }
}

pub fn Register.item(self, id: ItemId) -> edit Item? {
  @items[try @items.find_where(it => it.id == id)]
}

pub fn Register.exhibition(self, id: ExhibitionId) -> read Exhibition? {
  @exhibitions.first_where(it => it.id == id)
}

pub fn Register.exhibition_title(self, id: ExhibitionId) -> Text { @exhibition(id)?.title else "" }

// A case that's away is named with its venue.
pub fn Register.case_name(self, id: CaseId) -> Text {
  case = @lighting.case(id) else return ""
  if @lighting.venue(case.place) is some(venue) { "{case.name} at {venue.name}" } else { case.name }
}

// This is empty for the museum.
pub fn Register.venue_name(self, place: Place) -> Text { @lighting.venue(place)?.name else "" }

pub fn Register.place_name(self, place: Place) -> Text {
  @lighting.venue(place)?.name else "the museum"
}

pub fn Register.showings_of(self, id: ItemId) -> List<Showing> {
  claim any it in @items { it.id == id and it.showings == result }
    or (result.is_empty() and every it in @items { it.id != id })

  @items.first_where(it => it.id == id)?.showings else []
}

pub fn Register.needs_answers(self, edited: Item) -> Bool {
  saved = @item(edited.id) else return false
  saved.needs_answers(edited.openings.size)
}

// Every showing of every object, by its first day.
pub fn Register.bookings(self) -> List<Booking> {
  @items
    .flat_map(it => it.showings.map(showing => Booking { item: it.id, showing }))
    .sorted_by(it => it.showing.period.first)
}

// The old showings and the new are both judged by the proposed readings, hours and allowances. So
// correcting one of those facts is never refused, even if it shows that an object is overexposed.
pub fn Register.permits(self, proposed: Register, today: Day) -> Bool {
  claim result == every it in proposed.items {
    it.showings == @showings_of(it.id)
      or is_acceptable(proposed.lighting, @showings_of(it.id), it, today)
  }

  proposed.items.all(it => {
    before = @showings_of(it.id)
    it.showings == before or allows(proposed.lighting, before, it, today)
  })
}

// No object's record of the days before this one differs, and nor does their light.
pub spec fn Register.has_same_past(self, other: Register, today: Day) -> Bool {
  @lighting == other.lighting and @items.size == other.items.size and every i, it in @items {
    it.id == other.items[i].id and it.has_same_past(other.items[i], today)
  }
}

pub fn Register.book(edit self, booking: Booking) {
  claim @has_same_past(old self, booking.showing.period.first)

  // No day of the showing goes unrecorded.
  claim if succeeds {
    @item(booking.item) is some(it)
      and every day in booking.showing.period.first..=booking.showing.period.last {
        it.is_shown(booking.showing, day)
      }
  }

  // A booking may be saved with no review, so it must cost no object a day that it had.
  claim every i, it in (old self).items {
    every like: Showing {
      every day: Int { @items[i].is_shown(like, day) or not it.is_shown(like, day) }
    }
  }

  showing = booking.showing
  run = @exhibition(showing.exhibition)?.period else fail changed_elsewhere
  if not run.includes(showing.period) {
    fail Refusal { reason: "A showing has to be within its exhibition's dates." }
  }

  if @lighting.case(showing.case) is none { fail changed_elsewhere }
  edit booked = @item(booking.item) else fail changed_elsewhere
  if showing.opening is some(id) and booked.opening(id) is none { fail changed_elsewhere }
  booked.add(showing)
}

// Gives up a booking's days, beginning with `from`.
pub fn Register.release(edit self, booking: Booking, from: Day) {
  claim @has_same_past(old self, from)
  claim every i, it in (old self).items {
    every other in it.showings {
      @items[i].showings.has(other) or Booking { item: it.id, showing: other } == booking
    }
  }

  // The object is then free on those days.
  claim if succeeds and (old self).item(booking.item) is some(was) and are_apart(was.showings) {
    @item(booking.item) is some(it) and every left in it.showings {
      every day in max(from, booking.showing.period.first)..=booking.showing.period.last {
        not left.period.has(day)
      }
    }
  }

  edit booked = @item(booking.item) else fail changed_elsewhere
  at = booked.showings.find(booking.showing) else fail changed_elsewhere
  if booking.showing.before(from) is some(kept) {
    booked.showings[at] = kept
  } else {
    _ = booked.showings.remove(at)
  }
}
