import test_tabs
import ../rules/fixtures { dim, heron, museum, showing }
import ../visits { open_with, texts }

with test_tabs

// The heron has one week at 25 lux behind it, and one ahead.
const two_weeks = museum([
  heron([showing(dim, "2027-01-04", "2027-01-10"), showing(dim, "2027-04-05", "2027-04-11")]),
])

test "new hours change only the light from their date, and can be removed" {
  tab = open_with(two_weeks, "/hours")
  tab.click("Add new hours")
  tab.type("Fri", "14.5")
  tab.click("Save")
  expect texts(tab, ".change") == ["Fullest span: 3,500 lx·h → 3,613 lx·h"]
  tab.click("Confirm")
  expect texts(tab, ".weekly") == ["70 h a week", "74.5 h a week"]
  expect texts(tab, ".lit").find("14.5 h") == 7 + 4
  tab.click("Add new hours")
  tab.click("Save")
  expect tab.is_visible("Other hours already begin on that day.")
  tab.press("escape")
  tab.click("Options for From 1 Mar 2027")
  tab.click("Remove")
  tab.click("Confirm")
  expect texts(tab, ".weekly") == ["70 h a week"]
}

test "correcting the first hours changes the past too, and a blank day isn't taken as closed" {
  tab = open_with(two_weeks, "/hours")
  tab.click("Options for From the beginning")
  tab.click("Correct")
  tab.type("Mon", "")
  tab.click("Save")
  expect tab.is_visible("Enter each day's hours, or 0 if it's closed.")
  tab.type("Mon", "0")
  tab.click("Save")
  expect texts(tab, ".change") == ["Fullest span: 3,500 lx·h → 3,000 lx·h"]
}

test "a closure saves light, and calling it off gives that back" {
  tab = open_with(two_weeks, "/hours")
  tab.click("Add special days")
  tab.type("Why they differ", "Strike")
  tab.type("First day", "2027-04-05")
  tab.type("Last day", "2027-04-07")
  tab.type("Hours of light each day", "0")
  tab.click("Save")
  tab.click("Confirm")
  tab.click("Options for Strike")
  tab.click("Remove")
  expect texts(tab, ".change") == ["Fullest span: 2,750 lx·h → 3,500 lx·h"]
}
