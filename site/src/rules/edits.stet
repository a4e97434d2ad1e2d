// The changes that a curator makes to the register's records. Each is made to a copy, so one that
// fails partway does no harm.
import ./calendar { Day }
import ./hours { OpeningHours, SpecialDays, Timetable }
import ./item { Item, ItemId, OpeningId, Showing }
import ./lighting { Case, CaseId, Place, Reading, Venue, VenueId }
import ./register { Refusal, Register, changed_elsewhere }

// Where a book lay open in each showing that has been answered for, or none if it was closed.
pub type Answers = Map<Showing, OpeningId?>

// An object keeps the showings that the register has for it, which may be newer than the form's.
pub fn save_item(edit draft: Register, details: Item, answers: Answers) {
  spec had = (old draft).showings_of(details.id)
  spec is_asked = (old draft).needs_answers(details)
  claim fails == any it in had {
    if is_asked {
      as_answered(it, details, answers) is none
    } else {
      it.opening is some(id) and every kept in details.openings { kept.id != id }
    }
  }

  claim every i, it in (old draft).items {
    draft.items[i].id == it.id
      and (draft.items[i].showings == it.showings or (is_asked and it.id == details.id))
  }

  // No showing comes to count as closed unless the curator has said so.
  claim if succeeds and is_asked {
    draft.item(details.id) is some(book)
      and book.openings == details.openings
      and book.showings.size == had.size
      and every i, it in book.showings {
        answers.get(had[i]) == some(it.opening) and it == Showing { ..had[i], opening: it.opening }
      }
  }

  var saved = Item { ..details, showings: draft.showings_of(details.id) }
  if draft.needs_answers(details) {
    saved.showings = saved.showings.map(it => as_answered(it, details, answers) else fail Refusal {
      reason: "Choose where it lay open, or that it was closed, for each showing.",
    })
  }

  if saved.showings.any(it => it.opening is some(id) and saved.opening(id) is none) {
    fail Refusal {
      reason: "An opening that has showings can't be removed, since its light would be lost.",
    }
  }

  put(edit draft.items, saved, it => it.id == details.id)
}

// An opening that has since been taken out of the form is no answer.
fn as_answered(showing: Showing, book: Item, answers: Answers) -> Showing? {
  claim (result is not none)
    == (answers.get(showing) is some(answer)
      and (answer is none or any it in book.openings { it.id == answer }))

  opening = try answers.get(showing)
  if opening is some(id) and book.opening(id) is none { return none }
  Showing { ..showing, opening }
}

pub fn remove_item(edit draft: Register, id: ItemId) { draft.items.retain(it => it.id != id) }

fn put<T>(edit list: List<T>, take value: T, is_replaced: fn(T) -> Bool) {
  if list.find_where(is_replaced) is some(at) { list[at] = value } else { list.push(value) }
}

pub fn save_case(
  edit draft: Register,
  id: CaseId,
  name: Str,
  gallery: Str,
  place: Place,
  last_day: Day?,
) {
  claim every i, it in (old draft).lighting.cases {
    draft.lighting.cases[i].id == it.id and draft.lighting.cases[i].readings == it.readings
  }

  claim if succeeds {
    draft.lighting.case(id) is some(case) and case.last_day == last_day
  }

  // The harm that must never happen: retiring a case takes light off an object's record.
  claim draft.items == (old draft).items
  claim if (old draft).lighting.case(id) is some(was) and was.place == place {
    every lit: CaseId {
      every day: Int {
        draft.lighting.dose_on(lit, day) == (old draft).lighting.dose_on(lit, day)
      }
    }
  }

  if not draft.lighting.has_place(place) { fail changed_elsewhere }
  readings = copy (draft.lighting.case(id)?.readings else [])
  put(
    edit draft.lighting.cases,
    Case { id, name, gallery, readings, place, last_day },
    it => it.id == id,
  )
}

pub fn remove_case(edit draft: Register, id: CaseId) {
  claim fails == any object in (old draft).items {
    any it in object.showings { it.case == id }
  }

  claim every it in (old draft).lighting.cases {
    draft.lighting.cases.has(it) == (fails or it.id != id)
  }

  if draft.bookings().any(it => it.showing.case == id) {
    fail Refusal {
      reason: "A case that has showings can't be deleted, since their light depends on it.",
    }
  }

  draft.lighting.cases.retain(it => it.id != id)
}

pub fn save_reading(edit draft: Register, case: CaseId, reading: Reading) {
  at = draft.lighting.cases.find_where(it => it.id == case) else fail changed_elsewhere
  put(edit draft.lighting.cases[at].readings, reading, it => it.id == reading.id)
}

pub fn remove_reading(edit draft: Register, case: CaseId, id: Int) {
  at = draft.lighting.cases.find_where(it => it.id == case) else fail changed_elsewhere
  draft.lighting.cases[at].readings.retain(it => it.id != id)
}

// A venue keeps the hours that the register has for it, which may be newer than the form's.
pub fn save_venue(edit draft: Register, details: Venue) {
  claim every i, it in (old draft).lighting.venues {
    draft.lighting.venues[i].id == it.id and draft.lighting.venues[i].hours == it.hours
  }

  hours = copy (draft.lighting.venue(details.id)?.hours else details.hours)
  put(edit draft.lighting.venues, Venue { ..details, hours }, it => it.id == details.id)
}

pub fn remove_venue(edit draft: Register, id: VenueId) {
  claim fails == any it in (old draft).lighting.cases { it.place == id }
  claim every it in (old draft).lighting.venues {
    draft.lighting.venues.has(it) == (fails or it.id != id)
  }

  if draft.lighting.cases.any(it => it.place == id) {
    fail Refusal { reason: "A venue that has cases can't be deleted." }
  }

  draft.lighting.venues.retain(it => it.id != id)
}

pub fn change_hours(
  edit draft: Register,
  place: Place,
  change: fn(edit OpeningHours) fails Refusal,
) {
  // No other place's hours change.
  claim place is none or draft.lighting.hours == (old draft).lighting.hours
  claim every i, it in (old draft).lighting.venues {
    it.id == place or draft.lighting.venues[i] == it
  }

  if place is none { return change(edit draft.lighting.hours) }
  at = draft.lighting.venues.find_where(it => it.id == place) else fail changed_elsewhere
  change(edit draft.lighting.venues[at].hours)
}

// `replaced` is the day on which the timetable began, if it's being changed.
pub fn save_timetable(edit hours: OpeningHours, saved: Timetable, replaced: Day?) {
  claim every day: Day {
    if day < saved.from and day < (replaced else saved.from) {
      hours.on(day) == (old hours).on(day)
    }
  }

  hours.timetables.retain(it => it.from != replaced)
  if hours.timetables.any(it => it.from == saved.from) {
    fail Refusal { reason: "Other hours already begin on that day." }
  }

  hours.timetables.push(saved)
}

pub fn save_special_days(edit hours: OpeningHours, saved: SpecialDays) {
  put(edit hours.special_days, saved, it => it.id == saved.id)
}
