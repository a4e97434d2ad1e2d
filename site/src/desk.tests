import test_tabs { BrowserTab, css, wait }
import ./rules/fixtures { heron, museum, period }
import ./visits { open_with, texts }

with test_tabs

fn rename_the_case(tab: BrowserTab, name: Str) {
  tab.click("Cases")
  tab.click(css("tbody tr:first-child a"))
  tab.click("Edit")
  tab.type("Name", name)
  tab.click("Save")
}

test "Undo doesn't erase a showing that has begun since it was booked" {
  var march = museum([heron()])
  march.exhibitions[0].period = period("2027-03-01", "2027-03-20")
  tab = open_with(march, "/objects/1")
  tab.click("Book a showing")
  tab.type("In exhibition", "Spring")
  tab.type("Display case", "Bright · 100 lux")
  tab.click("Book it")
  expect tab.is_enabled("Undo")
  wait(72h)
  expect tab.is_disabled("Undo") and tab.is_disabled("Redo")
  expect texts(tab, ".dose") == ["20,000 lx·h"]
  rename_the_case(tab, "Alcove")
  expect texts(tab, "h1") == ["Alcove"]
  tab.click("Undo")
  expect texts(tab, "h1") == ["Bright"] and tab.is_disabled("Undo")
  expect texts(tab, ".dose") == ["20,000 lx·h"]
}
