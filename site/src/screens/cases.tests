import json
import test_tabs
import ../rules/fixtures {
  bright, dim, herbal, heron, museum, reading, roses, separate_shows, showing, unmeasured,
  with_venues,
}
import ../visits { add_a_case, correct_reading, open_with, texts }

with test_tabs

const january = museum([
  heron([showing(bright, "2027-01-01", "2027-01-10")]),
  herbal([
    showing(bright, "2027-01-01", "2027-01-20", opening: roses),
    showing(dim, "2027-03-01", "2027-03-04"),
  ]),
])

test "cases are listed from the dimmest, and one with no reading says so" {
  tab = open_with(january, "/cases")
  expect texts(tab, "tbody td:nth-child(3)") == ["25 lux", "100 lux", "200 lux assumed"]
  expect texts(tab, "tbody td:nth-child(4)") == ["31 Dec 2039", "31 Dec 2039", "No reading"]
  expect texts(tab, "tbody td:nth-child(5)") == ["1", "0", "0"]
}

test "today's reading is only said to hold until its case is next measured" {
  var saved = museum([])
  saved.lighting.cases[0].readings.push(reading(3, "2027-06-01", "2027-06-30", 120))
  tab = open_with(saved, "/cases")
  expect texts(tab, "tbody td:nth-child(4)") == ["31 Dec 2039", "31 May 2027", "No reading"]
}

test "correcting a reading lists every object that was in the case" {
  tab = open_with(january, "/cases/1")
  correct_reading(tab, "1 Jan 2020", "110")
  expect texts(tab, ".review li strong") == ["Herbal", "Heron"]
  expect texts(tab, ".change") == [
    "Binding · Fullest span: 21,000 lx·h → 23,000 lx·h",
    "Roses · Fullest span: 20,000 lx·h → 22,000 lx·h",
    "Fullest span: 10,000 lx·h → 11,000 lx·h",
  ]
  tab.click("Confirm")
  expect texts(tab, ".dose") == ["11,000 lx·h", "22,000 lx·h"]
}

test "removing a reading adds light, and doesn't take it away" {
  tab = open_with(january, "/cases/1")
  tab.click("Options for the reading of 1 Jan 2020")
  tab.click("Remove")
  expect texts(tab, ".change").has("Fullest span: 10,000 lx·h → 20,000 lx·h")
}

test "a new case is assumed to be bright until it's measured, and again once that reading lapses" {
  tab = open_with(museum([]), "/cases")
  add_a_case(tab, "Drawer")
  tab.click("Drawer")
  expect tab.is_visible("200 lux assumed today")
  tab.click("Add a reading")
  tab.click("Save")
  expect tab.is_visible("Enter the brightness.")
  tab.type("Brightness in lux", "15")
  tab.type("Holds until", "2027-02-01")
  tab.click("Save")
  expect tab.is_visible("The last day can't be before the first.")
  tab.type("Holds until", "2027-06-01")
  tab.click("Save")
  expect texts(tab, ".stretch") == ["15", "200"] and texts(tab, ".stretch.assumed") == ["200"]
  tab.click("Delete")
  tab.click("Delete it")
  expect texts(tab, "tbody a") == ["Dim", "Bright", "Unmeasured"]
}

test "the assumed brightness can be lowered, but not to darkness" {
  tab = open_with(museum([heron([showing(unmeasured, "2027-01-01", "2027-01-10")])]), "/cases")
  tab.click("Change this")
  tab.type("Least lux to assume", "0")
  tab.click("Save")
  expect texts(tab, ".review").is_empty() and texts(tab, ".card strong") == ["200 lux"]
  tab.type("Least lux to assume", "150")
  tab.click("Save")
  expect tab.is_visible(
    "This takes 5,000 lx·h of past light off its record, on 1 Jan – 10 Jan 2027."
  )
}

test "a case's chart is as high as it's bright" {
  tab = open_with(january, "/cases/2")
  heights = tab.bounding_boxes(test_tabs.css(".stretch")).map(it => it.height)
  expect heights.size == 2 and (heights[0] * 200.0 / heights[1]).round() == 25.0
}

test "a case is added at a venue, and names it" {
  tab = open_with(with_venues(museum([])), "/cases")
  tab.click("Add a case")
  tab.type("Name", "Attic")
  tab.type("Place", "Uplands")
  tab.type("Gallery", "East wing")
  tab.click("Save")
  expect texts(tab, "tbody td:nth-child(2)").filter(it => not it.is_empty()).sorted()
    == ["Harbor", "Harbor", "Harbor", "Uplands", "Uplands · East wing"]
  tab.click("Attic")
  expect texts(tab, "hgroup p") == ["Uplands · East wing · 200 lux assumed today"]
  tab.click("Edit")
  tab.click("Save")
  expect texts(tab, "hgroup p") == ["Uplands · East wing · 200 lux assumed today"]
}

test "moving a case corrects its past days too, in one step of Undo" {
  (place, dose, warnings): (Str, Str, List<Text>) = each(
    (
      "Uplands",
      "10,000 lx·h",
      ["This takes 10,000 lx·h of past light off its record, on 1 Jan – 20 Jan 2027."],
    ),
    ("Harbor", "24,000 lx·h", []),
  )
  saved = with_venues(separate_shows([heron([showing(bright, "2027-01-01", "2027-01-20")])]))
  tab = open_with(saved, "/cases/1")
  tab.click("Edit")
  tab.type("Place", place)
  tab.click("Save")
  expect texts(tab, ".review .warning") == warnings
  tab.click("Confirm")
  expect texts(tab, ".dose") == [dose]
  tab.click("Undo")
  expect texts(tab, ".dose") == ["20,000 lx·h"]
}

test "a case isn't put at a venue that another tab has deleted" {
  tab = open_with(with_venues(museum([])), "/cases/1")
  tab.click("Edit")
  tab.type("Place", "Harbor")
  tab.store(:unsent, "register", json.encode(museum([])))
  tab.click("Save")
  expect tab.stored(:unsent, "register") == json.encode(museum([]))
  expect texts(tab, "dialog .alert")[0].contains("in another tab")
}
