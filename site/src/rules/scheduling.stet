// Changes to exhibitions, and how their showings follow.
import ./booked_days { carries_on }
import ./calendar { Day, Period }
import ./item { ExhibitionId, Showing }
import ./objections { are_apart }
import ./register { Exhibition, Refusal, Register }

// No id is shared, and each showing is within its exhibition and apart from the others.
spec fn is_in_order(register: Register) -> Bool {
  (every it in register.exhibitions { register.exhibition(it.id) == it })
    and every it in register.items {
      register.showings_of(it.id) == it.showings
        and are_apart(it.showings)
        and every showing in it.showings {
          register.exhibition(showing.exhibition) is some(run)
            and run.period.includes(showing.period)
        }
    }
}

// Every showing is still there, as it was or longer.
pub spec fn carries_all_on(after: Register, before: Register) -> Bool {
  after.items.size == before.items.size and every i, it in before.items {
    before.showings_of(after.items[i].id) == it.showings and every booked in it.showings {
      any wanted in after.items[i].showings { carries_on(wanted, booked, it.showings) }
    }
  }
}

pub fn save_exhibition(edit draft: Register, saved: Exhibition, today: Day) {
  claim if is_in_order(old draft)
      and (old draft).exhibition(saved.id) is some(was)
      and saved.period.includes(was.period) {
    carries_all_on(draft, old draft)
      and (saved.period == was.period
        or redating(old draft, draft)
          == Redating { exhibition: saved.id, was: was.period, now: saved.period })
  }

  // The harm that must never happen: a move cancels a showing that the new dates have room for.
  claim if (old draft).exhibition(saved.id) is some(was) {
    move = Redating { exhibition: saved.id, was: was.period, now: saved.period }
    not move.moves_showings(today) or every i, it in (old draft).items {
      every booked in it.showings {
        begins = move.now.first + booked.period.first - move.was.first
        if booked.exhibition == saved.id and move.was.includes(booked.period) {
          begins > move.now.last or draft.items[i].is_shown(booked, begins)
        }
      }
    }
  }

  at = draft.exhibitions.find_where(it => it.id == saved.id)
    else return draft.exhibitions.push(saved)
  was = replace(edit draft.exhibitions[at], saved).period
  dates = Redating { exhibition: saved.id, was, now: saved.period }
  for edit object in draft.items {
    object.showings = all_following(object.showings, dates, today)
  }
}

fn all_following(showings: [Showing], dates: Redating, today: Day) -> List<Showing> {
  claim if dates.now.includes(dates.was) and are_apart(showings) and every it in showings {
    it.exhibition != dates.exhibition or dates.was.includes(it.period)
  } {
    every booked in showings {
      any wanted in result { carries_on(wanted, booked, showings) }
    }
  }

  claim every it in showings {
    if it.exhibition == dates.exhibition and following(it, dates, today) is some(moved) {
      result.has(moved)
    }
  }

  showings
    .filter_map(it => if it.exhibition == dates.exhibition {
      following(it, dates, today)
    } else {
      some(it)
    })
    .sorted_by(it => it.period.first)
}

// If an exhibition moves, its showings go as far as its opening day does. Either way a showing
// follows whichever ends it shared with the exhibition, and loses any days outside the new dates.
fn following(showing: Showing, dates: Redating, today: Day) -> Showing? {
  claim if result is some(moved) { dates.now.includes(moved.period) }
  claim if dates.was == dates.now and dates.was.includes(showing.period) { result == showing }
  claim if dates.moves_showings(today) and dates.was.includes(showing.period) {
    every day: Int {
      before = min(day - dates.now.first + dates.was.first, dates.was.last)
      (result is some(moved) and moved.shows(showing, day))
        == (dates.now.has(day) and showing.period.has(before))
    }
  }

  Redating { was, now, .. } = dates
  shift = if dates.moves_showings(today) { now.first - was.first } else { 0 }
  first = if showing.period.first == was.first { now.first } else { showing.period.first + shift }
  last = if showing.period.last == was.last { now.last } else { showing.period.last + shift }
  showing.during(try Period.between(max(first, now.first), min(last, now.last)))
}

pub fn can_remove(register: Register, id: ExhibitionId, today: Day) -> Bool {
  register.items.all(
    object => object.showings.all(it => it.exhibition != id or it.period.first >= today)
  )
}

pub fn remove_exhibition(edit draft: Register, id: ExhibitionId, today: Day) {
  claim fails == any object in (old draft).items {
    any it in object.showings { it.exhibition == id and it.period.first < today }
  }

  claim draft.has_same_past(old draft, today)

  if not can_remove(draft, id, today) {
    fail Refusal { reason: "Objects have had light in this exhibition, so it stays on the record." }
  }

  draft.exhibitions.retain(it => it.id != id)
  for edit object in draft.items { object.showings.retain(it => it.exhibition != id) }
}

// An exhibition's dates, before a change and after it.
pub data Redating { exhibition: ExhibitionId, was: Period, now: Period }

// No change gives more than one exhibition new dates.
pub fn redating(before: Register, after: Register) -> Redating? {
  for now in after.exhibitions {
    if before.exhibition(now.id) is some(was) and was.period != now.period {
      return Redating { exhibition: now.id, was: was.period, now: now.period }
    }
  }

  none
}

// An exhibition moves if its length stays the same, or if it has yet to open and both its dates go
// the same way.
pub fn Redating.moves_showings(self, today: Day) -> Bool {
  is_later = @now.first > @was.first and @now.last > @was.last
  is_earlier = @now.first < @was.first and @now.last < @was.last
  @now.days() == @was.days() or (@was.first >= today and (is_later or is_earlier))
}

pub fn Redating.only_adds_coming_days(self, today: Day) -> Bool {
  claim result
    == (@now.includes(@was)
      and every day in @now.first..=@now.last { day >= today or @was.has(day) })

  @now.includes(@was)
    and (@now.first == @was.first or @now.first >= today)
    and (@now.last == @was.last or @was.last + 1 >= today)
}
