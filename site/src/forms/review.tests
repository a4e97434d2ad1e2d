import test_tabs { BrowserTab }
import ../rules/fixtures { bright, heron, museum, showing }
import ../visits { open_with, texts }

with test_tabs

// The heron has had 10 days in the bright case, and is booked for 20 more.
fn correct_the_reading(lux: Str) -> BrowserTab {
  item = heron([
    showing(bright, "2027-01-01", "2027-01-10"),
    showing(bright, "2027-04-01", "2027-04-20"),
  ])
  tab = open_with(museum([item]), "/cases/1")
  tab.click("Options for the reading of 1 Jan 2020")
  tab.click("Correct")
  tab.type("Brightness in lux", lux)
  tab.click("Save")
  tab
}

test "a correction can shorten the bookings that no longer fit, in one step of Undo" {
  tab = correct_the_reading("200")
  expect texts(tab, ".cut") == ["To fit: shorten its showing in Spring to 1 Apr – 5 Apr 2027."]
  tab.click("Shorten and save")
  expect texts(tab, ".dose") == ["20,000 lx·h", "10,000 lx·h"]
  tab.click("Undo")
  expect texts(tab, ".dose") == ["10,000 lx·h", "20,000 lx·h"]
}

test "a correction can be saved with its bookings left to resolve" {
  tab = correct_the_reading("300")
  expect texts(tab, ".cut") == ["To fit: cancel its showing in Spring, 1 Apr – 20 Apr 2027."]
  tab.click("Save, and resolve later")
  expect texts(tab, ".percent") == ["300%", "300%"]
}
