import test_tabs
import ../rules/fixtures { bright, dim, herbal, heron, museum, roses, showing }
import ../visits { open_with, texts }

with test_tabs

const collection = museum([
  herbal([showing(dim, "2027-04-01", "2027-04-08", opening: roses)]),
  heron([showing(bright, "2027-01-01", "2027-01-30")]),
])

test "each object has its state, its share of its allowance and the day it can be shown" {
  tab = open_with(collection, "/objects")
  expect texts(tab, "tbody a") == ["Heron", "Herbal"]
  expect texts(tab, "tbody .badge") == ["Resting", "Booked"]
  expect texts(tab, ".percent") == ["100%", "10%"]
  expect texts(tab, ".next") == ["Only shorter or dimmer", "Only shorter or dimmer"]
  tab.type("Weeks on show", "2")
  tab.press("enter")
  expect texts(tab, ".next") == ["2 Jan 2028", "Today"]
}

test "an empty collection says so" {
  expect open_with(museum([]), "/objects").is_visible("There are no objects yet.")
}
