import test_tabs
import ../rules/allowance { Allowance }
import ../rules/fixtures {
  bright, day, dim, herbal, heron, museum, period, roses, separate_shows, showing, with_new_show,
}
import ../rules/hours { Hours, SpecialDays, Timetable }
import ../rules/item { ExhibitionId, Item, ItemId }
import ../rules/register { Exhibition, Register }
import ../visits { begin_booking, open_with, texts }

with test_tabs

const collection = museum([
  herbal([showing(dim, "2027-04-01", "2027-04-08", opening: roses)]),
  heron([showing(bright, "2027-01-01", "2027-01-30")]),
])

test "each object has its state, its share of its allowance and the day it can be shown" {
  tab = open_with(collection, "/objects")
  expect texts(tab, "tbody a") == ["Heron", "Herbal"]
  expect texts(tab, "tbody .badge") == ["Resting", "Booked"]
  expect texts(tab, ".percent") == ["100%", "10%"]
  expect texts(tab, ".next") == ["Only shorter or dimmer", "Only shorter or dimmer"]
  tab.type("Weeks on show", "2")
  tab.press("enter")
  expect texts(tab, ".next") == ["2 Jan 2028", "Today"]
}

test "an empty collection says so" {
  expect open_with(museum([]), "/objects").is_visible("There are no objects yet.")
}

fn special(id: Int, first: Str, last: Str, hours: Hours) -> SpecialDays {
  SpecialDays { id, reason: "Special", period: period(first, last), hours }
}

// Each may have 60 days in the bright case in four years, and has had 80, 60, 59 or none.
fn four_birds() -> Register {
  var birds = List<Item>()
  for id, title in ["Egret", "Heron", "Tern", "Plover"] {
    allowance = Allowance { lux_hours: 60_000, years: 4 }
    birds.push(Item { ..heron(), id: ItemId(id), title, allowance })
  }

  for at, last in ["2026-12-19", "2026-11-29", "2026-11-28"] {
    birds[at].add(showing(bright, "2026-10-01", last))
  }

  separate_shows(birds)
}

type Closure = no_closure | from_today | from_april | by_the_week

test "a closure changes no object's date or state" {
  var saved = four_birds()
  edit hours = saved.lighting.hours
  match each(Closure.all) {
    :no_closure => {}
    :from_today => hours.special_days = [special(1, "2027-03-01", "2027-05-31", 0)]
    :from_april => hours.special_days = [special(1, "2027-04-01", "2027-06-30", 0)]
    :by_the_week => hours.timetables = [
      Timetable { from: day("2027-03-01"), week: [0, 0, 0, 0, 0, 0, 0] },
      Timetable { from: day("2027-06-01"), week: [10, 10, 10, 10, 10, 10, 10] },
    ]
  }

  tab = open_with(saved, "/objects")
  expect texts(tab, "tbody a") == ["Egret", "Heron", "Tern", "Plover"]
  expect texts(tab, ".next") == ["21 Oct 2030", "1 Oct 2030", "29 Sep 2030", "Today"]
  expect texts(tab, "tbody .badge") == ["Over allowance", "Resting", "Resting", "Available"]
}

test "a booking keeps the real hours, so it may fit sooner than the date that's listed" {
  var saved = four_birds()
  saved.lighting.hours.special_days = [special(1, "2027-04-01", "2027-06-30", 0)]
  tab = open_with(with_new_show(saved, "2027-03-31", "2027-04-30"), "/objects/2")
  expect texts(tab, ".next") == ["29 Sep 2030"]
  begin_booking(tab, "New", "Bright · 100 lux")
  tab.click("Book it")
  expect texts(tab, ".dose") == ["59,000 lx·h", "1,000 lx·h"]
}

test "a late night puts the date off, and a closed day doesn't bring it back" {
  (late, closed) =
    (special(1, "2027-03-05", "2027-03-05", 12), special(2, "2027-03-08", "2027-03-08", 0))
  (special_days, date): (List<SpecialDays>, Str) =
    each(([], "Today"), ([late], "6 Mar 2027"), ([late, closed], "6 Mar 2027"))
  var saved = museum([heron()])
  saved.items[0].allowance.lux_hours = 42_000
  saved.lighting.hours.special_days = special_days
  expect texts(open_with(saved, "/objects"), ".next") == [date]
}
