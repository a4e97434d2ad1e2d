// Each form is opened on a saved record, and another tab saves while it's open.
import json
import test_tabs { BrowserTab }
import ../rules/fixtures { day, dim, herbal, heron, museum, period, showing }
import ../rules/hours { OpeningHours }
import ../rules/lighting { VenueId }
import ../rules/register { Register }
import ../visits { open_with, texts }

with test_tabs

table Form     | address: Str     | clicks: List<Text> {
  item         | "/objects/2"     | ["Edit"]
  case         | "/cases/1"       | ["Edit"]
  reading      | "/cases/1"       | ["Options for the reading of 1 Jan 2020", "Correct"]
  assumption   | "/cases"         | ["Change this"]
  first_week   | "/hours"         | ["Options for From the beginning", "Correct"]
  timetable    | "/hours"         | ["Options for From 1 Jun 2027", "Correct"]
  special_days | "/hours"         | ["Options for Gala", "Correct"]
  venue        | "/venues/1"      | ["Edit"]
  venue_week   | "/venues/2"      | ["Options for From the beginning", "Correct"]
  exhibition   | "/exhibitions/1" | ["Extend or edit"]
  booking      | "/objects/1"     | ["Options for Heron from 1 Apr 2027", "Change"]
}

fn one_of_each() -> Register {
  var saved = museum([heron([showing(dim, "2027-04-01", "2027-04-10")]), herbal()])
  saved.lighting.hours.timetables = [Timetable { from: day("2027-06-01"), week: List.filled(7, 8) }]
  saved.lighting.hours.special_days = [
    SpecialDays { id: 1, reason: "Gala", period: period("2027-07-01", "2027-07-01"), hours: 14 },
  ]
  saved.lighting.venues = [1, 2].map(number => Venue {
    id: VenueId(number),
    name: "Venue {number}",
    travel_days: 1,
    hours: OpeningHours.daily(10),
  })

  saved
}

fn Form.change_its_record(self, edit saved: Register) {
  edit lighting = saved.lighting
  match self {
    :item => saved.items[1].openings[1].allowance.lux_hours = 5_000
    :case => lighting.cases[0].gallery = "Long Gallery"
    :reading => lighting.cases[0].readings[0].lux = 300
    :assumption => lighting.least_assumed_lux = 400
    :first_week => lighting.hours.first_week[4] = 14
    :timetable => lighting.hours.timetables[0].week[4] = 14
    :special_days => lighting.hours.special_days[0].hours = 18
    :venue => lighting.venues[0].travel_days = 4
    :venue_week => for edit it in lighting.venues { it.hours.first_week[4] = 14 }
    :exhibition => saved.exhibitions[0].period.last += 7
    :booking => saved.items[0].showings[0].period.last -= 3
  }
}

// There's always an assumed brightness and a first week, so those are changed instead.
fn Form.delete_its_record(self, edit saved: Register) {
  match self {
    :item => saved.items.truncate(1)
    :case => _ = saved.lighting.cases.remove(0)
    :reading => saved.lighting.cases[0].readings.clear()
    :assumption | :first_week => @change_its_record(edit saved)
    :timetable => saved.lighting.hours.timetables.clear()
    :special_days => saved.lighting.hours.special_days.clear()
    :venue | :venue_week => saved.lighting.venues.clear()
    :exhibition => (saved.exhibitions, saved.items[0].showings) = ([], [])
    :booking => saved.items[0].showings.clear()
  }
}

// Saves the form just as it opened, and agrees to any review.
fn Form.save_after(self, other_tabs: Register) -> BrowserTab {
  tab = open_with(one_of_each(), @address)
  for target in @clicks { tab.click(target) }
  tab.store(:unsent, "register", json.encode(other_tabs))
  if not tab.is_disabled("Save") { tab.click("Save") }
  if tab.is_visible("Confirm") { tab.click("Confirm") }
  tab
}

fn stored_in(tab: BrowserTab) -> Register? { json.try_decode(try tab.stored(:unsent, "register")) }

test "no form undoes what another tab has done to its record" {
  set_time_limit(120s)
  form = each(Form.all)
  var other_tabs = one_of_each()
  if each(false, true) {
    form.delete_its_record(edit other_tabs)
  } else {
    form.change_its_record(edit other_tabs)
  }

  tab = form.save_after(other_tabs)
  expect stored_in(tab) == other_tabs
  expect texts(tab, "dialog").any(it => it.contains("in another tab"))
}

test "a form saves, and keeps another tab's work on everything else" {
  set_time_limit(120s)
  form = each(Form.all)
  var other_tabs = one_of_each()
  for other in Form.all {
    if other != form { other.change_its_record(edit other_tabs) }
  }

  other_tabs.items[1].add(showing(dim, "2027-04-20", "2027-04-22"))
  tab = form.save_after(other_tabs)
  expect stored_in(tab) == other_tabs
  expect texts(tab, "dialog").is_empty()
}
