// The changes that a curator makes to the register's records. Each is made to a copy, so one that
// fails partway does no harm.
import ./calendar { Day }
import ./hours { SpecialDays, Timetable }
import ./item { Item, ItemId, OpeningId, Showing }
import ./lighting { Case, CaseId, Reading }
import ./register { Refusal, Register, changed_elsewhere }

// Where a book lay open in each showing that has been answered for, or none if it was closed.
pub type Answers = Map<Showing, OpeningId?>

// An object keeps the showings that the register has for it, which may be newer than the form's.
pub fn save_item(edit draft: Register, details: Item, answers: Answers) {
  spec had = (old draft).showings_of(details.id)
  spec is_asked = (old draft).needs_answers(details)
  claim fails == any it in had {
    if is_asked {
      as_answered(it, details, answers) is none
    } else {
      it.opening is some(id) and every kept in details.openings { kept.id != id }
    }
  }

  claim every i, it in (old draft).items {
    draft.items[i].id == it.id
      and (draft.items[i].showings == it.showings or (is_asked and it.id == details.id))
  }

  // No showing comes to count as closed unless the curator has said so.
  claim if succeeds and is_asked {
    draft.item(details.id) is some(book)
      and book.openings == details.openings
      and book.showings.size == had.size
      and every i, it in book.showings {
        answers.get(had[i]) == some(it.opening) and it == Showing { ..had[i], opening: it.opening }
      }
  }

  var saved = Item { ..details, showings: draft.showings_of(details.id) }
  if draft.needs_answers(details) {
    saved.showings = saved.showings.map(it => as_answered(it, details, answers) else fail Refusal {
      reason: "Choose where it lay open, or that it was closed, for each showing.",
    })
  }

  if saved.showings.any(it => it.opening is some(id) and saved.opening(id) is none) {
    fail Refusal {
      reason: "An opening that has showings can't be removed, since its light would be lost.",
    }
  }

  put(edit draft.items, saved, it => it.id == details.id)
}

// An opening that has since been taken out of the form is no answer.
fn as_answered(showing: Showing, book: Item, answers: Answers) -> Showing? {
  claim (result is not none)
    == (answers.get(showing) is some(answer)
      and (answer is none or any it in book.openings { it.id == answer }))

  opening = try answers.get(showing)
  if opening is some(id) and book.opening(id) is none { return none }
  Showing { ..showing, opening }
}

pub fn remove_item(edit draft: Register, id: ItemId) { draft.items.retain(it => it.id != id) }

fn put<T>(edit list: List<T>, take value: T, is_replaced: fn(T) -> Bool) {
  if list.find_where(is_replaced) is some(at) { list[at] = value } else { list.push(value) }
}

pub fn save_case(edit draft: Register, id: CaseId, name: Str, gallery: Str) {
  claim every i, it in (old draft).lighting.cases {
    draft.lighting.cases[i].id == it.id and draft.lighting.cases[i].readings == it.readings
  }

  readings = copy (draft.lighting.case(id)?.readings else [])
  place = draft.lighting.place_of(id)
  put(edit draft.lighting.cases, Case { id, name, gallery, readings, place }, it => it.id == id)
}

pub fn remove_case(edit draft: Register, id: CaseId) {
  claim fails == any object in (old draft).items {
    any it in object.showings { it.case == id }
  }

  claim every it in (old draft).lighting.cases {
    draft.lighting.cases.has(it) == (fails or it.id != id)
  }

  if draft.bookings().any(it => it.showing.case == id) {
    fail Refusal {
      reason: "A case that has showings can't be deleted, since their light depends on it.",
    }
  }

  draft.lighting.cases.retain(it => it.id != id)
}

pub fn save_reading(edit draft: Register, case: CaseId, reading: Reading) {
  at = draft.lighting.cases.find_where(it => it.id == case) else fail changed_elsewhere
  put(edit draft.lighting.cases[at].readings, reading, it => it.id == reading.id)
}

pub fn remove_reading(edit draft: Register, case: CaseId, id: Int) {
  at = draft.lighting.cases.find_where(it => it.id == case) else fail changed_elsewhere
  draft.lighting.cases[at].readings.retain(it => it.id != id)
}

// `replaced` is the day on which the timetable began, if it's being changed.
pub fn save_timetable(edit draft: Register, saved: Timetable, replaced: Day?) {
  claim every day: Day {
    if day < saved.from and day < (replaced else saved.from) {
      draft.lighting.hours.on(day) == (old draft).lighting.hours.on(day)
    }
  }

  edit timetables = draft.lighting.hours.timetables
  timetables.retain(it => it.from != replaced)
  if timetables.any(it => it.from == saved.from) {
    fail Refusal { reason: "Other hours already begin on that day." }
  }

  timetables.push(saved)
}

pub fn save_special_days(edit draft: Register, saved: SpecialDays) {
  put(edit draft.lighting.hours.special_days, saved, it => it.id == saved.id)
}
