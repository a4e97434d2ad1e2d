// Changes to exhibitions, and how their showings follow.
import ./calendar { Day, Period }
import ./item { ExhibitionId, ItemId, Showing }
import ./objections { are_apart }
import ./register { Exhibition, Refusal, Register }
import ./shortening { carries_on }

// No id is shared, and each showing is within its exhibition and apart from the others.
spec fn is_in_order(register: Register) -> Bool {
  (every it in register.exhibitions { register.exhibition(it.id) == it })
    and every it in register.items {
      register.showings_of(it.id) == it.showings
        and are_apart(it.showings)
        and every showing in it.showings {
          register.exhibition(showing.exhibition) is some(run)
            and run.period.includes(showing.period)
        }
    }
}

// Every showing is still there, as it was or longer.
pub spec fn carries_all_on(after: Register, before: Register) -> Bool {
  after.items.size == before.items.size and every i, it in before.items {
    before.showings_of(after.items[i].id) == it.showings and every booked in it.showings {
      any wanted in after.items[i].showings { carries_on(wanted, booked, it.showings) }
    }
  }
}

pub fn save_exhibition(edit draft: Register, saved: Exhibition) {
  claim if is_in_order(old draft)
      and (old draft).exhibition(saved.id) is some(was)
      and saved.period.includes(was.period) {
    carries_all_on(draft, old draft)
      and (saved.period == was.period
        or redating(old draft, draft)
          == Redating { exhibition: saved.id, was: was.period, now: saved.period })
  }

  at = draft.exhibitions.find_where(it => it.id == saved.id)
    else return draft.exhibitions.push(saved)
  was = replace(edit draft.exhibitions[at], saved).period
  for edit object in draft.items {
    object.showings = all_following(object.showings, saved.id, was, saved.period)
  }
}

fn all_following(showings: [Showing], id: ExhibitionId, was: Period, now: Period) -> List<Showing> {
  claim if now.includes(was)
      and are_apart(showings)
      and every it in showings { it.exhibition != id or was.includes(it.period) } {
    every booked in showings {
      any wanted in result { carries_on(wanted, booked, showings) }
    }
  }

  showings
    .filter_map(it => if it.exhibition == id { following(it, was, now) } else { some(it) })
    .sorted_by(it => it.period.first)
}

// If an exhibition moves as a whole, so do its showings. Otherwise a showing follows whichever ends
// it shared with the exhibition, and loses any days that fall outside the new dates.
fn following(showing: Showing, was: Period, now: Period) -> Showing? {
  claim if result is some(moved) {
    now.first <= moved.period.first and moved.period.last <= now.last
  }

  claim if was == now and was.first <= showing.period.first and showing.period.last <= was.last {
    result == showing
  }

  shift = if was.days() == now.days() { now.first - was.first } else { 0 }
  first = if showing.period.first == was.first { now.first } else { showing.period.first + shift }
  last = if showing.period.last == was.last { now.last } else { showing.period.last + shift }
  showing.during(try Period.between(max(first, now.first), min(last, now.last)))
}

pub fn can_remove(register: Register, id: ExhibitionId, today: Day) -> Bool {
  register.items.all(
    object => object.showings.all(it => it.exhibition != id or it.period.first >= today)
  )
}

pub fn remove_exhibition(edit draft: Register, id: ExhibitionId, today: Day) {
  claim fails == any object in (old draft).items {
    any it in object.showings { it.exhibition == id and it.period.first < today }
  }

  claim draft.has_same_past(old draft, today)

  if not can_remove(draft, id, today) {
    fail Refusal { reason: "Objects have had light in this exhibition, so it stays on the record." }
  }

  draft.exhibitions.retain(it => it.id != id)
  for edit object in draft.items { object.showings.retain(it => it.exhibition != id) }
}

// An exhibition's dates, before a change and after it.
pub data Redating { exhibition: ExhibitionId, was: Period, now: Period }

// No change gives more than one exhibition new dates.
pub fn redating(before: Register, after: Register) -> Redating? {
  for now in after.exhibitions {
    if before.exhibition(now.id) is some(was) and was.period != now.period {
      return Redating { exhibition: now.id, was: was.period, now: now.period }
    }
  }

  none
}

pub fn Redating.only_adds_coming_days(self, today: Day) -> Bool {
  claim result
    == (@now.includes(@was)
      and every day in @now.first..=@now.last { day >= today or @was.has(day) })

  @now.includes(@was)
    and (@now.first == @was.first or @now.first >= today)
    and (@now.last == @was.last or @was.last + 1 >= today)
}

// The showings that an object had before a change, but for those whose exhibition moves as a whole.
pub fn settled_showings(before: Register, after: Register, id: ItemId) -> List<Showing> {
  booked = before.showings_of(id)
  if redating(before, after) is some(dates) and dates.was.days() == dates.now.days() {
    booked.filter(it => it.exhibition != dates.exhibition)
  } else {
    booked
  }
}
