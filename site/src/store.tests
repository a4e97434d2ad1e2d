// What happens when the browser's storage is full, or what it holds is damaged.
import json
import test_tabs { css, open_tab }
import ./rules/fixtures { dim, heron, museum, showing }
import ./rules/register { Register }
import ./visits { add_a_case, choose_backup, empty_the_register, open_damaged, open_with, texts }

with test_tabs

test "a change that the browser couldn't keep isn't called saved" {
  tab = open_tab("/cases")
  is_full = each(false, true)
  tab.set_storage_full(is_full)
  add_a_case(tab, "Drawer")
  expect texts(tab, "tbody a").has("Drawer")
  expect tab.is_visible("Download a backup now.") == is_full
  expect tab.is_visible("The case is saved.") == not is_full
}

test "changes that the browser couldn't keep build on each other" {
  tab = open_with(museum([]), "/")
  tab.set_storage_full(true)
  add_a_case(tab, "Drawer")
  add_a_case(tab, "Drawer")
  expect texts(tab, "tbody a").count(it => it == "Drawer") == 2
}

test "once there's room, the next change saves the one that failed too, and both can be undone" {
  tab = open_with(museum([]), "/")
  tab.set_storage_full(true)
  add_a_case(tab, "Drawer")
  expect tab.is_visible("Download a backup now.")
  tab.set_storage_full(false)
  add_a_case(tab, "Shelf")
  expect texts(tab, ".alert").is_empty()
  expect json.decode<Register>(tab.stored(:unsent, "register") else "").lighting.cases
      .map(it => it.name)
    == ["Bright", "Dim", "Unmeasured", "Drawer", "Shelf"]
  tab.click("Undo")
  tab.click("Undo")
  tab.reload()
  expect texts(tab, "tbody a") == ["Dim", "Bright", "Unmeasured"]
}

test "a damaged save isn't passed off as the register" {
  tab = open_tab("/")
  tab.store(:unsent, "register", "not JSON")
  tab.reload()
  expect tab.is_visible("Restore a backup.")
}

test "a save that has an object in two places is treated as damaged" {
  (first, is_damaged) = each(("2027-04-11", false), ("2027-04-10", true))
  item = heron([showing(dim, "2027-04-01", "2027-04-10"), showing(dim, first, "2027-04-30")])
  expect open_with(museum([item]), "/").is_visible("Restore a backup.") == is_damaged
}

const why_not =
  "The saved register can't be read, so nothing can be changed until it's replaced under Backups."

test "a damaged save is kept, and can be downloaded, until the register is emptied" {
  tab = open_damaged("/")
  add_a_case(tab, "Drawer")
  expect texts(tab, "dialog [role=alert]") == [why_not]
  tab.click("Cancel")
  expect tab.is_visible("Restore a backup.") and not texts(tab, "tbody a").has("Drawer")
  tab.reload()
  tab.click("Download the unread text")
  expect tab.downloads().map(it => it.text()) == ["not JSON"]
  tab.click("Restore a backup.")
  tab.click("Empty the register")
  tab.click("Replace it")
  expect not tab.is_visible("Restore a backup.")
  add_a_case(tab, "Drawer")
  expect texts(tab, "tbody a") == ["Drawer"]
}

// One edit of the sample for each road into the register.
table Edit    | address: Str     | clicks: List<Text> {
  at_once     | "/cases/1"       | ["Edit", "Save"]
  reviewed    | "/exhibitions/3" | ["Extend or edit", "1 week", "Save"]
  booked      | "/objects/0"     | ["Options for Heron at Low Tide from 18 Jan 2027", "Change", "Save"]
  from_a_menu | "/objects/0"     | ["Options for Heron at Low Tide from 18 Jan 2027", "Take off show"]
  asked_first | "/objects/0"     | ["Delete", "Delete it"]
  unreviewed  | "/exhibitions/4" | ["Delete", "Delete it"]
}

test "every edit is refused while the save is damaged, even if this tab hasn't heard of that" {
  set_time_limit(120s)
  way = each(Edit.all)
  tab = open_tab(way.address)
  is_heard = each(true, false)
  tab.store(:unsent, "register", "not JSON", is_heard: is_heard)
  for target in way.clicks { tab.click(target) }
  if not is_heard and tab.is_visible("Go back") { tab.click(css(".review .primary")) }
  expect tab.stored(:unsent, "register") == "not JSON"
  expect tab.is_visible(why_not) and texts(tab, ".review").is_empty()
  expect tab.is_visible("Restore a backup.") and tab.address() == way.address
}

test "nothing that was on offer before the damage saves over it" {
  set_time_limit(120s)
  tab = open_tab("/objects/0")
  last_step = each("Start my own register", "Undo", "Redo", "Confirm")
  if last_step == "Confirm" {
    for target in Edit.from_a_menu.clicks { tab.click(target) }
  } else if last_step != "Start my own register" {
    add_a_case(tab, "Drawer")
    if last_step == "Redo" { tab.click("Undo") }
  }

  tab.store(:unsent, "register", "not JSON", is_heard: false)
  tab.click(last_step)
  expect tab.stored(:unsent, "register") == "not JSON" and tab.is_visible("Restore a backup.")
}

test "each way of replacing a damaged save asks first, and Undo doesn't then bring in the sample" {
  set_time_limit(120s)
  tab = open_damaged("/")
  tab.click("Backups")
  backup = json.encode(museum([heron()]))
  (way, objects) = each(("Empty the register", 0), ("Load the sample", 13), ("Open a backup", 1))
  if way == "Open a backup" { choose_backup(tab, backup) } else { tab.click(way) }
  expect tab.stored(:unsent, "register") == "not JSON"
  tab.click("Replace it")
  expect tab.is_disabled("Undo") and not tab.is_visible("Restore a backup.")
  expect json.decode<Register>(tab.stored(:unsent, "register") else "").items.size == objects
  expect tab.stored(:unsent, "register.unread") == "not JSON"
  add_a_case(tab, "Drawer")
  tab.click("Undo")
  expect json.decode<Register>(tab.stored(:unsent, "register") else "").items.size == objects
  expect tab.is_disabled("Undo")
}

test "a replacement that the browser couldn't keep leaves the damaged text on offer" {
  tab = open_damaged("/backups")
  tab.set_storage_full(true)
  empty_the_register(tab)
  expect tab.stored(:unsent, "register") == "not JSON"
  expect texts(tab, ".alert")[0].trim() == "This browser couldn't save your last change."
  tab.click("Download the unread text")
  expect tab.downloads().map(it => it.text()) == ["not JSON"]
}

test "a damaged save can be replaced even if there's no room to keep a copy of it" {
  set_time_limit(120s)
  tab = open_damaged("/backups", text: "x".repeat(4_000_000))

  // Asking about layout moves this to Chromium, whose storage has a real limit.
  expect not tab.overflows_horizontally(css("html"))
  empty_the_register(tab)
  expect texts(tab, ".alert").is_empty()
  add_a_case(tab, "Drawer")
  tab.reload()
  expect texts(tab, "tbody a") == ["Drawer"]
}
