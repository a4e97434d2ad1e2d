import json
import test_tabs { BrowserTab, css, open_tab }
import ../rules/fixtures { dim, heron, museum, showing }
import ../visits { open_with, texts }

with test_tabs

test "a backup brings back a register that was emptied" {
  tab = open_tab("/backups")
  tab.click("Download a backup")
  file = tab.downloads()[0]
  expect file.name == "light-register-2027-03-01.json"
  tab.click("Empty the register")
  tab.click("Replace it")
  expect tab.is_visible("There are no objects yet")
  tab.click("Backups")
  tab.add_file("kept.json", "application/json", file.body)
  tab.type("Open a backup", "kept.json")
  tab.click("Replace it")
  expect tab.count(css(".schedule a")) == 13
}

test "a file that isn't a register changes nothing" {
  tab = open_tab("/backups")
  tab.add_file("other.json", "application/json", `{"items": []}`.bytes)
  tab.type("Open a backup", "other.json")
  expect tab.is_visible("That file isn't a register, or it's damaged. Nothing was changed.")
  expect tab.is_disabled("Undo")
}

test "the sample gives way to one's own register for good" {
  tab = open_tab("/objects/0")
  tab.click("Start my own register")
  tab.reload()
  expect tab.is_visible("There are no objects yet") and not tab.is_visible("Start my own register")
}

test "a damaged save isn't passed off as the register" {
  tab = open_tab("/")
  tab.store(:unsent, "register", "not JSON")
  tab.reload()
  expect tab.is_visible("Restore a backup.")
}

test "a save that has an object in two places is treated as damaged" {
  (first, is_damaged) = each(("2027-04-11", false), ("2027-04-10", true))
  item = heron([showing(dim, "2027-04-01", "2027-04-10"), showing(dim, first, "2027-04-30")])
  expect open_with(museum([item]), "/").is_visible("Restore a backup.") == is_damaged
}

test "a change that the browser couldn't keep isn't called saved" {
  tab = open_tab("/cases")
  is_full = each(false, true)
  tab.set_storage_full(is_full)
  tab.click("Add a case")
  tab.type("Name", "Drawer")
  tab.click("Save")
  expect texts(tab, "tbody a").has("Drawer")
  expect tab.is_visible("Download a backup now.") == is_full
  expect tab.is_visible("The case is saved.") == not is_full
}

test "a first visit's offer doesn't erase a register that another tab has just saved" {
  tab = open_tab("/objects")
  tab.store(:unsent, "register", json.encode(museum([heron()])), is_heard: false)
  tab.click("Start my own register")
  tab.visit("/objects")
  expect texts(tab, "tbody a") == ["Heron"]
}

test "work that this tab hasn't heard of is never more than one Undo away" {
  set_time_limit(120s)
  tab = open_tab("/")

  // `type` picks a file with no click, and the page drops a question that no click has led to.
  tab.click("Backups")
  tab.add_file("kept.json", "application/json", json.encode(museum([])).bytes)
  unheard = json.encode(museum([heron()]))
  way = each("Start my own register", "Empty the register", "Load the sample", "Open a backup")
  tab.store(:unsent, "register", unheard, is_heard: false)
  if way == "Open a backup" { tab.type(way, "kept.json") } else { tab.click(way) }
  if way != "Start my own register" {
    tab.click("Replace it")
    expect tab.stored(:unsent, "register") != unheard
    tab.click("Undo")
  }

  expect tab.stored(:unsent, "register") == unheard
}

test "a backup has the work that this tab hasn't heard of" {
  tab = open_with(museum([]), "/backups")
  tab.store(:unsent, "register", json.encode(museum([heron()])), is_heard: false)
  tab.click("Download a backup")
  expect json.decode<Register>(tab.downloads()[0].body.utf8_lossy()) == museum([heron()])
}

const why_not =
  "The saved register can't be read, so nothing can be changed until it's replaced under Backups."

fn open_damaged(address: Str, text: Str = "not JSON") -> BrowserTab {
  tab = open_tab(address)
  tab.store(:unsent, "register", text)
  tab.reload()
  tab
}

fn add_a_drawer(tab: BrowserTab) {
  tab.click("Cases")
  tab.click("Add a case")
  tab.type("Name", "Drawer")
  tab.click("Save")
}

test "a damaged save is kept, and can be downloaded, until the register is emptied" {
  tab = open_damaged("/")
  add_a_drawer(tab)
  expect texts(tab, "dialog [role=alert]") == [why_not]
  tab.click("Cancel")
  expect tab.is_visible("Restore a backup.") and not texts(tab, "tbody a").has("Drawer")
  tab.reload()
  tab.click("Download the unread text")
  expect tab.downloads().map(it => it.text()) == ["not JSON"]
  tab.click("Restore a backup.")
  tab.click("Empty the register")
  tab.click("Replace it")
  expect not tab.is_visible("Restore a backup.")
  add_a_drawer(tab)
  expect texts(tab, "tbody a") == ["Drawer"]
}
