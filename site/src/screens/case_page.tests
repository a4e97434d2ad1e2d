import test_tabs { BrowserTab, css, open_tab }
import ../rules/backup { write_backup }
import ../rules/fixtures { bright, heron, museum, reading, retired, showing, unmeasured }
import ../rules/item { Showing }
import ../rules/register { Register }
import ../visits { begin_booking, correct_reading, open_with, restore_backup, texts }

with test_tabs

const april = showing(bright, "2027-04-01", "2027-04-20")

// The case's newer reading lapses on 10 April, years before the end date of its older one.
fn measured_twice(take showings: List<Showing>) -> Register {
  var saved = museum([heron(showings)])
  saved.lighting.cases[0].readings = [
    reading(1, "2026-01-01", "2029-12-31", 50),
    reading(2, "2027-03-01", "2027-04-10", 120),
  ]
  saved
}

fn add_reading(tab: BrowserTab, lux: Str, first: Str, last: Str) {
  tab.click("Add a reading")
  tab.type("Brightness in lux", lux)
  tab.type("Measured on", first)
  tab.type("Holds until", last)
  tab.click("Save")
}

// Each showing's light, any days that are assumed, and its share of the allowance.
fn figures(tab: BrowserTab) -> List<Text> { texts(tab, ".dose, .dose + .warning, td .percent") }

// Each reading's end date, from the newest, and then any note that it was replaced.
fn endings(tab: BrowserTab) -> List<Text> { texts(tab, ".readings .lines > *") }

test "a routine reading in the sample shows up a booking that lies beyond it" {
  tab = open_tab("/cases/0")
  tab.click("Add a reading")
  tab.type("Brightness in lux", "120")
  tab.click("Save")
  expect texts(tab, ".review li strong")
    == ["Heron at Low Tide", "Orchard in May", "Snow at the Ferry", "Moon over the Pass"]
  tab.click("Save, and resolve later")
  expect endings(tab)
    == ["28 Feb 2028", "17 Dec 2028", "Replaced on 1 Mar 2027", "20 Dec 2026", "17 Aug 2025"]
  tab.click("Overview")
  expect texts(tab, ".attention .grave a").has("Orchard in May")
  expect tab.is_visible(
    "North wall has no reading for 111 days of its showing, so that light is assumed."
  )
  tab.visit("/objects/3")
  expect figures(tab)[2..] == ["147,200 lx·h", "111 days assumed", "278%"]
}

test "a replaced reading doesn't come back in a saved register" {
  tab = open_with(measured_twice([april]), "/cases/1")
  expect figures(tab) == ["32,000 lx·h", "10 days assumed", "107%"]
  expect texts(tab, ".stretch.assumed") == ["200"] and tab.count(css(".stretch")) == 3
}

test "a replaced reading doesn't come back in a restored backup" {
  tab = open_tab("/backups")
  restore_backup(tab, write_backup(measured_twice([april])))
  tab.visit("/objects/1")
  expect figures(tab) == ["32,000 lx·h", "10 days assumed", "107%"]
}

test "a booking that only fits by a replaced reading is refused" {
  tab = open_with(measured_twice([]), "/objects/1")
  begin_booking(tab, "Spring", "{Int(bright)}")
  tab.type("Last day", "2027-04-20")
  expect tab.is_disabled("Book it")
  expect texts(tab, ".what").first() == "Take it off early: 1 Apr – 19 Apr 2027 (19 days)"
}

test "removing the later reading gives the earlier one its days back" {
  tab = open_with(measured_twice([april]), "/cases/1")
  expect endings(tab) == ["10 Apr 2027", "31 Dec 2029", "Replaced on 1 Mar 2027"]
  tab.click("Options for the reading of 1 Mar 2027")
  tab.click("Remove")
  expect texts(tab, ".review li strong") == ["Heron"]
  expect texts(tab, ".change") == ["Fullest span: 32,000 lx·h → 10,000 lx·h"]
  tab.click("Confirm")
  expect figures(tab) == ["10,000 lx·h", "34%"]
  expect endings(tab) == ["31 Dec 2029"]
}

test "redating the later reading gives the earlier one the days before it" {
  tab = open_with(measured_twice([april]), "/cases/1")
  tab.click("Options for the reading of 1 Mar 2027")
  tab.click("Correct")
  tab.type("Measured on", "2027-04-06")
  tab.click("Save")
  tab.click("Confirm")

  // That's 5 days at 50 lux, 5 at 120 and 10 at 200.
  expect figures(tab) == ["28,500 lx·h", "10 days assumed", "95%"]
  expect endings(tab) == ["10 Apr 2027", "31 Dec 2029", "Replaced on 6 Apr 2027"]
}

test "the days between a lapsed reading and the next are a gap" {
  tab = open_with(measured_twice([april]), "/cases/1")
  add_reading(tab, "40", "2027-04-16", "2027-12-31")
  tab.click("Confirm")
  expect figures(tab) == ["24,000 lx·h", "5 days assumed", "80%"]
  expect endings(tab) == ["31 Dec 2027", "10 Apr 2027", "31 Dec 2029", "Replaced on 1 Mar 2027"]
}

test "readings from the same day don't end each other" {
  tab = open_with(measured_twice([april]), "/cases/1")
  add_reading(tab, "80", "2027-03-01", "2027-04-15")
  tab.click("Confirm")
  expect figures(tab) == ["26,000 lx·h", "5 days assumed", "87%"]
  expect endings(tab) == ["10 Apr 2027", "15 Apr 2027", "31 Dec 2029", "Replaced on 1 Mar 2027"]
}

test "a replaced reading can still be its case's highest" {
  tab = open_with(measured_twice([april]), "/cases/1")
  correct_reading(tab, "1 Jan 2026", "300")
  tab.click("Save, and resolve later")
  expect figures(tab) == ["42,000 lx·h", "10 days assumed", "140%"]
  expect tab.is_visible("Hatched days have no reading, and count as 300 lux.")
  expect endings(tab) == ["10 Apr 2027", "31 Dec 2029", "Replaced on 1 Mar 2027"]
}

test "a list that gets shorter keeps its pages while it has more than one" {
  var saved = museum([])
  saved.lighting.cases[0].readings =
    List.filled_by(26, i => reading(i, "2026-01-{(i + 1).zero_pad(2)}", "2026-12-31", 50))
  tab = open_with(saved, "/cases/1")
  tab.type("Rows per page", "10")
  tab.click("Options for the reading of 26 Jan 2026")
  tab.click("Remove")
  expect tab.count(css(".readings tbody tr")) == 10
  expect tab.has_text(css(".readings"), "1–10 of 25")
}

test "a case's chart draws nothing after its last day" {
  (case, last_day, drawn): (CaseId, Str, List<Text>) = each(
    (bright, "2027-01-31", ["100 lux, 1 Jan 2020 – 31 Jan 2027"]),
    (bright, "2019-12-31", []),
    (unmeasured, "2027-02-28", []),
    (unmeasured, "2027-03-01", ["200 lux assumed, 1 Mar 2027"]),
    (unmeasured, "2199-12-31", ["200 lux assumed, 1 Mar – 30 May 2027"]),
  )
  tab = open_with(retired(museum([]), case, last_day), "/cases/{Int(case)}")
  expect tab.count(css(".stretch")) == drawn.size
  for tip in drawn { expect tab.attribute(css(".stretch"), "data-tip") == tip }
}
