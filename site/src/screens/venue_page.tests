import json
import test_tabs { BrowserTab }
import ../rules/fixtures { bright, egret, heron, lender, museum, pier, showing, with_venues }
import ../rules/register { Register }
import ../visits { open_with, texts }

with test_tabs

const at_home_and_away = lender([
  heron([showing(pier, "2027-04-01", "2027-04-20")]),
  egret([showing(bright, "2027-04-01", "2027-04-20")]),
])

fn close_for_five_days(tab: BrowserTab) {
  tab.click("Add special days")
  tab.type("Why they differ", "Strike")
  tab.type("First day", "2027-04-05")
  tab.type("Last day", "2027-04-09")
  tab.type("Hours of light each day", "0")
  tab.click("Save")
}

test "a closure lists only the objects at the place that closes, and so does calling it off" {
  (address, title, open, closed) =
    each(("/hours", "Egret", "20,000", "15,000"), ("/venues/1", "Heron", "24,000", "18,000"))
  tab = open_with(at_home_and_away, address)
  close_for_five_days(tab)
  expect texts(tab, ".review li strong") == [title]
  expect texts(tab, ".change") == ["Fullest span: {open} lx·h → {closed} lx·h"]
  tab.click("Confirm")
  tab.click("Options for Strike")
  tab.click("Remove")
  expect texts(tab, ".change") == ["Fullest span: {closed} lx·h → {open} lx·h"]
}

test "a venue's longer hours list only its loan, which can be shortened or left to resolve" {
  tab = open_with(at_home_and_away, "/venues/1")
  tab.click("Add new hours")
  expect tab.value("Mon").starts_with("12")
  tab.type("Beginning on", "2027-04-11")
  for weekday in ["Mon", "Tue", "Wed", "Thu", "Fri", "Sat", "Sun"] { tab.type(weekday, "20") }
  tab.click("Save")
  expect texts(tab, ".review li strong") == ["Heron"]
  expect texts(tab, ".change") == ["Fullest span: 24,000 lx·h → 32,000 lx·h"]
  (way, dates) = each(
    ("Save, and resolve later", "1 Apr – 20 Apr 2027"),
    ("Shorten and save", "1 Apr – 19 Apr 2027"),
  )
  tab.click(way)
  expect texts(tab, ".weekly") == ["84 h a week", "140 h a week"]
  tab.visit("/objects/1")
  expect texts(tab, ".dates") == [dates]
  tab.visit("/hours")
  expect texts(tab, ".weekly") == ["70 h a week"]
}

test "correcting a venue's first hours changes its past loans too" {
  tab = open_with(lender([heron([showing(pier, "2027-01-04", "2027-01-10")])]), "/venues/1")
  tab.click("Options for From the beginning")
  tab.click("Correct")
  tab.type("Mon", "0")
  tab.click("Save")
  expect texts(tab, ".review .warning")
    == ["This takes 1,200 lx·h of past light off its record, on 4 Jan 2027."]
}

test "a venue can be deleted only if it has no cases, even ones that another tab has just added" {
  var saved = with_venues(museum([]))
  saved.lighting.cases.retain(it => it.name != "Loft")
  tab = open_with(saved, "/venues/1")
  expect texts(tab, ".list a") == ["Pier", "Vault", "Bare"] and not tab.is_visible("Delete")
  tab.visit("/venues/2")
  tab.click("Delete")
  is_used = each(false, true)
  if is_used {
    tab.store(:unsent, "register", json.encode(with_venues(museum([]))))
  }

  tab.click("Delete it")
  stored = json.decode<Register>(tab.stored(:unsent, "register") else "")
  expect stored.lighting.venues.size == if is_used { 2 } else { 1 }
  expect tab.address() == if is_used { "/venues/2" } else { "/venues" }
}
