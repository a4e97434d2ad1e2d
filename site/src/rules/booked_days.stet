// Tells an object's booked days, which it had before a change, from the new ones that the change
// adds. Booked days come first when its plans are cut.
//
// A showing that has moved counts as new, and it can move in two ways:
// - With its exhibition. It may then change length, or land on another showing's old days, so only
//   the exhibition's dates can tell. `booked_showings` leaves it out altogether.
// - By itself, as when its dates are corrected. Then it has other dates and the same length, which
//   `booked_part` looks for. It loses its turn, but `usable_part` still lets it have its old days.
import ./calendar { Day, Period }
import ./item { ItemId, Showing }
import ./lighting { Lighting }
import ./register { Register }
import ./scheduling { redating }

// The showings that an object had before a change, but for those that move with their exhibition.
pub fn booked_showings(before: Register, after: Register, id: ItemId, today: Day) -> List<Showing> {
  showings = before.showings_of(id)
  if redating(before, after) is some(dates) and dates.moves_showings(today) {
    showings.filter(it => it.exhibition != dates.exhibition)
  } else {
    showings
  }
}

// `wanted` has all of `had`, and no day of another booked showing in its exhibition.
pub spec fn carries_on(wanted: Showing, had: Showing, booked: [Showing]) -> Bool {
  had.during(wanted.period) == wanted
    and wanted.period.includes(had.period)
    and every other in booked {
      other == had or other.exhibition != had.exhibition or not other.period.overlaps(wanted.period)
    }
}

// Whether two showings have a day together in one exhibition and case, at any opening.
fn share_days(one: Showing, other: Showing) -> Bool {
  one.exhibition == other.exhibition
    and one.case == other.case
    and one.period.overlaps(other.period)
}

// The days of a showing that come before any new ones. They have to have been booked at the same
// opening, since their light is new to any other.
pub fn booked_part(wanted: Showing, booked: [Showing]) -> Showing? {
  claim if result is some(part) {
    part == wanted.during(part.period)
      and wanted.period.includes(part.period)
      and any it in booked {
        it.during(part.period) == part and it.period.includes(part.period)
      }
  }

  claim every had in booked { not carries_on(wanted, had, booked) or result == had }

  had = try booked.first_where(it => share_days(it, wanted) and it.opening == wanted.opening)
  has_moved_by_itself = had != wanted and had.period.days() == wanted.period.days()
  if has_moved_by_itself { return none }
  wanted.during(try had.period.shared_with(wanted.period))
}

// A showing's case is in use on the day, or the object was already booked there for it.
pub spec fn is_usable(lighting: Lighting, like: Showing, booked: [Showing], day: Int) -> Bool {
  lighting.is_in_use(like.case, day) or any it in booked {
    it.exhibition == like.exhibition and it.case == like.case and it.period.has(day)
  }
}

pub spec fn is_usable_run(
  lighting: Lighting,
  like: Showing,
  booked: [Showing],
  run: Period?,
) -> Bool {
  days = run else return true
  every day in days.first..=days.last { is_usable(lighting, like, booked, day) }
}

// A showing's coming days, up to its case's last. Booked days may go on from there, but new ones
// can't, even to join up with them. The opening doesn't matter here, since saying where a book lies
// open keeps it in its case no longer than before.
pub fn usable_part(lighting: Lighting, wanted: Showing, booked: [Showing], today: Day) -> Showing? {
  claim if result is some(part) {
    part == wanted.during(part.period)
      and part.period.first >= today
      and wanted.period.includes(part.period)
      and is_usable_run(lighting, wanted, booked, part.period)
  }

  coming = try wanted.since(today)
  had = booked.first_where(it => share_days(it, coming))?.period.shared_with(coming.period)
  in_use = lighting.days_in_use(wanted.case, coming.period) else return wanted.during(try had)
  if had is some(days) and days.first <= in_use.last + 1 <= days.last {
    wanted.during(Period { ..in_use, last: days.last })
  } else {
    wanted.during(in_use)
  }
}
