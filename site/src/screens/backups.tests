import json
import test_tabs { BrowserTab, css, open_tab }
import ../rules/fixtures { dim, heron, museum, showing }
import ../visits {
  add_a_case, choose_backup, correct_reading, download_backup, empty_the_register, open_with,
  restore_backup, texts,
}

with test_tabs

test "a backup brings back a register that was emptied" {
  tab = open_tab("/backups")
  file = download_backup(tab)
  expect file.name == "light-register-2027-03-01.json"
  empty_the_register(tab)
  expect tab.is_visible("There are no objects yet")
  restore_backup(tab, file.body)
  expect tab.count(css(".schedule a")) == 13
}

test "a file that isn't a register changes nothing" {
  tab = open_tab("/backups")
  choose_backup(tab, `{"items": []}`)
  expect tab.is_visible("That file isn't a register, or it's damaged. Nothing was changed.")
  expect tab.is_disabled("Undo")
}

test "the sample gives way to one's own register for good" {
  tab = open_tab("/objects/0")
  tab.click("Start my own register")
  tab.reload()
  expect tab.is_visible("There are no objects yet") and not tab.is_visible("Start my own register")
}

test "a damaged save isn't passed off as the register" {
  tab = open_tab("/")
  tab.store(:unsent, "register", "not JSON")
  tab.reload()
  expect tab.is_visible("Restore a backup.")
}

test "a save that has an object in two places is treated as damaged" {
  (first, is_damaged) = each(("2027-04-11", false), ("2027-04-10", true))
  item = heron([showing(dim, "2027-04-01", "2027-04-10"), showing(dim, first, "2027-04-30")])
  expect open_with(museum([item]), "/").is_visible("Restore a backup.") == is_damaged
}

test "a change that the browser couldn't keep isn't called saved" {
  tab = open_tab("/cases")
  is_full = each(false, true)
  tab.set_storage_full(is_full)
  add_a_case(tab, "Drawer")
  expect texts(tab, "tbody a").has("Drawer")
  expect tab.is_visible("Download a backup now.") == is_full
  expect tab.is_visible("The case is saved.") == not is_full
}

test "a first visit's offer doesn't erase a register that another tab has just saved" {
  tab = open_tab("/objects")
  tab.store(:unsent, "register", json.encode(museum([heron()])), is_heard: false)
  tab.click("Start my own register")
  tab.visit("/objects")
  expect texts(tab, "tbody a") == ["Heron"]
}

test "work that this tab hasn't heard of is never more than one Undo away" {
  set_time_limit(120s)
  tab = open_tab("/")
  tab.click("Backups")
  unheard = json.encode(museum([heron()]))
  way = each("Start my own register", "Empty the register", "Load the sample", "Open a backup")
  tab.store(:unsent, "register", unheard, is_heard: false)
  if way == "Open a backup" { choose_backup(tab, json.encode(museum([]))) } else { tab.click(way) }
  if way != "Start my own register" {
    tab.click("Replace it")
    expect tab.stored(:unsent, "register") != unheard
    tab.click("Undo")
  }

  expect tab.stored(:unsent, "register") == unheard
}

test "a backup has the work that this tab hasn't heard of" {
  tab = open_with(museum([]), "/backups")
  tab.store(:unsent, "register", json.encode(museum([heron()])), is_heard: false)
  tab.click("Download a backup")
  expect json.decode<Register>(tab.downloads()[0].body.utf8_lossy()) == museum([heron()])
}

const why_not =
  "The saved register can't be read, so nothing can be changed until it's replaced under Backups."

fn open_damaged(address: Str, text: Str = "not JSON") -> BrowserTab {
  tab = open_tab(address)
  tab.store(:unsent, "register", text)
  tab.reload()
  tab
}

test "a damaged save is kept, and can be downloaded, until the register is emptied" {
  tab = open_damaged("/")
  add_a_case(tab, "Drawer")
  expect texts(tab, "dialog [role=alert]") == [why_not]
  tab.click("Cancel")
  expect tab.is_visible("Restore a backup.") and not texts(tab, "tbody a").has("Drawer")
  tab.reload()
  tab.click("Download the unread text")
  expect tab.downloads().map(it => it.text()) == ["not JSON"]
  tab.click("Restore a backup.")
  tab.click("Empty the register")
  tab.click("Replace it")
  expect not tab.is_visible("Restore a backup.")
  add_a_case(tab, "Drawer")
  expect texts(tab, "tbody a") == ["Drawer"]
}

// One edit of the sample for each road into the register.
table Edit    | address: Str     | clicks: List<Text> {
  at_once     | "/cases/1"       | ["Edit", "Save"]
  reviewed    | "/exhibitions/3" | ["Extend or edit", "1 week", "Save"]
  booked      | "/objects/0"     | ["Options for Heron at Low Tide from 18 Jan 2027", "Change", "Save"]
  from_a_menu | "/objects/0"     | ["Options for Heron at Low Tide from 18 Jan 2027", "Take off show"]
  asked_first | "/objects/0"     | ["Delete", "Delete it"]
  unreviewed  | "/exhibitions/4" | ["Delete", "Delete it"]
}

test "every edit is refused while the save is damaged, even if this tab hasn't heard of that" {
  set_time_limit(120s)
  way = each(Edit.all)
  tab = open_tab(way.address)
  is_heard = each(true, false)
  tab.store(:unsent, "register", "not JSON", is_heard: is_heard)
  for target in way.clicks { tab.click(target) }
  if not is_heard and tab.is_visible("Go back") { tab.click(css(".review .primary")) }
  expect tab.stored(:unsent, "register") == "not JSON"
  expect tab.is_visible(why_not) and texts(tab, ".review").is_empty()
  expect tab.is_visible("Restore a backup.") and tab.address() == way.address
}

test "nothing that was on offer before the damage saves over it" {
  set_time_limit(120s)
  tab = open_tab("/objects/0")
  last_step = each("Start my own register", "Undo", "Redo", "Confirm")
  if last_step == "Confirm" {
    for target in Edit.from_a_menu.clicks { tab.click(target) }
  } else if last_step != "Start my own register" {
    add_a_case(tab, "Drawer")
    if last_step == "Redo" { tab.click("Undo") }
  }

  tab.store(:unsent, "register", "not JSON", is_heard: false)
  tab.click(last_step)
  expect tab.stored(:unsent, "register") == "not JSON" and tab.is_visible("Restore a backup.")
}

test "each way of replacing a damaged save asks first, and Undo doesn't then bring in the sample" {
  set_time_limit(120s)
  tab = open_damaged("/")
  tab.click("Backups")
  backup = json.encode(museum([heron()]))
  (way, objects) = each(("Empty the register", 0), ("Load the sample", 13), ("Open a backup", 1))
  if way == "Open a backup" { choose_backup(tab, backup) } else { tab.click(way) }
  expect tab.stored(:unsent, "register") == "not JSON"
  tab.click("Replace it")
  expect tab.is_disabled("Undo") and not tab.is_visible("Restore a backup.")
  expect json.decode<Register>(tab.stored(:unsent, "register") else "").items.size == objects
  expect tab.stored(:unsent, "register.unread") == "not JSON"
  add_a_case(tab, "Drawer")
  tab.click("Undo")
  expect json.decode<Register>(tab.stored(:unsent, "register") else "").items.size == objects
  expect tab.is_disabled("Undo")
}

test "a replacement that the browser couldn't keep leaves the damaged text on offer" {
  tab = open_damaged("/backups")
  tab.set_storage_full(true)
  empty_the_register(tab)
  expect tab.stored(:unsent, "register") == "not JSON"
  expect texts(tab, ".alert")[0].trim() == "This browser couldn't save your last change."
  tab.click("Download the unread text")
  expect tab.downloads().map(it => it.text()) == ["not JSON"]
}

test "the unread text is downloaded byte for byte" {
  clashing =
    heron([showing(dim, "2027-04-01", "2027-04-10"), showing(dim, "2027-04-10", "2027-04-30")])
  text: Text =
    each("", " \{\"items\": [\r\n\t\"Héron 鷺\" \n", "{json.encode(museum([clashing]))}\n")
  tab = open_damaged("/", text: text)
  tab.click("Download the unread text")
  expect tab.downloads().map(it => it.body) == [text.bytes]
}

test "changes that the browser couldn't keep build on each other" {
  tab = open_with(museum([]), "/")
  tab.set_storage_full(true)
  add_a_case(tab, "Drawer")
  add_a_case(tab, "Drawer")
  expect texts(tab, "tbody a").count(it => it == "Drawer") == 2
}

test "Undo and Redo go off as soon as the tab hears that the save is damaged" {
  tab = open_with(museum([]), "/")
  add_a_case(tab, "Drawer")
  add_a_case(tab, "Drawer")
  tab.click("Undo")
  expect tab.is_enabled("Undo") and tab.is_enabled("Redo")
  tab.store(:unsent, "register", "not JSON")
  expect tab.is_disabled("Undo") and tab.is_disabled("Redo")
}

test "a damaged save can be replaced even if there's no room to keep a copy of it" {
  set_time_limit(120s)
  tab = open_damaged("/backups", text: "x".repeat(4_000_000))

  // Asking about layout moves this to Chromium, whose storage has a real limit.
  expect not tab.overflows_horizontally(css("html"))
  empty_the_register(tab)
  expect texts(tab, ".alert").is_empty()
  add_a_case(tab, "Drawer")
  tab.reload()
  expect texts(tab, "tbody a") == ["Drawer"]
}

test "no backup is given while the save is damaged, even if this tab hasn't heard of that" {
  tab = open_with(museum([heron()]), "/backups")
  is_heard = each(true, false)
  tab.store(:unsent, "register", "not JSON", is_heard: is_heard)
  if not is_heard { tab.click("Download a backup") }
  expect tab.is_disabled("Download a backup") and tab.downloads().is_empty()
  empty_the_register(tab)
  tab.click("Backups")
  expect tab.is_enabled("Download a backup")
}

// The first tab has a drawer that it couldn't save, and a second has then saved Bright at 300 lux.
fn open_overtaken() -> BrowserTab {
  tab = open_with(museum([]), "/")
  second = open_tab("/cases/1")
  tab.set_storage_full(true)
  add_a_case(tab, "Drawer")
  expect tab.is_enabled("Undo")
  expect not tab.has_text(css(".alert"), "Another tab has saved since")
  tab.set_storage_full(false)
  correct_reading(second, "1 Jan 2020", "300")
  tab
}

fn brightness_after_a_reload(tab: BrowserTab) -> Text {
  tab.reload()
  tab.visit("/cases/1")
  texts(tab, "hgroup p").join("")
}

test "another tab's save turns off Undo after a failed save, which can still be downloaded" {
  set_time_limit(120s)
  tab = open_overtaken()
  expect tab.is_disabled("Undo") and tab.is_disabled("Redo")
  expect tab.has_text(css(".alert"), "Another tab has saved since")
  tab.click("Download a backup now.")
  tab.click("Download a backup")
  expect json.decode<Register>(tab.downloads()[0].text()).lighting.cases.map(it => it.name)
    == ["Bright", "Dim", "Unmeasured", "Drawer"]
  expect brightness_after_a_reload(tab) == "300 lux today"
}

test "undoing a replacement brings back what another tab stored after a failed save" {
  set_time_limit(120s)
  tab = open_overtaken()
  empty_the_register(tab)
  expect texts(tab, ".alert").is_empty()
  tab.click("Undo")
  expect tab.is_disabled("Undo")
  expect brightness_after_a_reload(tab) == "300 lux today"
}

test "a tab that has been overtaken can restore its own backup, and undo that" {
  set_time_limit(120s)
  tab = open_overtaken()
  theirs = tab.stored(:unsent, "register")
  restore_backup(tab, download_backup(tab).body)
  expect tab.stored(:unsent, "register")?.contains("Drawer") == true
  tab.click("Undo")
  expect tab.stored(:unsent, "register") == theirs
}

test "undoing a replacement keeps the unsaved changes, if no other tab has saved" {
  tab = open_with(museum([]), "/")
  tab.set_storage_full(true)
  add_a_case(tab, "Drawer")
  tab.set_storage_full(false)
  empty_the_register(tab)
  tab.click("Undo")
  tab.reload()
  tab.click("Cases")
  expect texts(tab, "tbody a").has("Drawer")
}

type Step = change | replace | undo | redo

fn Step.take_in(self, tab: BrowserTab) {
  match self {
    :change => add_a_case(tab, "Drawer")
    :replace => empty_the_register(tab)
    :undo => if tab.is_enabled("Undo") { tab.click("Undo") }
    :redo => if tab.is_enabled("Redo") { tab.click("Redo") }
  }
}

test "whatever this tab failed to save or does next, Undo stops at what another tab has saved" {
  set_time_limit(120s)
  tab = open_with(museum([]), "/cases")
  for step in [Step.change, :change, :undo] { step.take_in(tab) }
  tab.set_storage_full(true)
  each(Step.all).take_in(tab)

  theirs = json.encode(museum([heron()]))
  (is_heard, has_room) = each((true, true), (false, true), (false, false))
  tab.store(:unsent, "register", theirs, is_heard: is_heard)
  if is_heard { expect tab.is_disabled("Undo") and tab.is_disabled("Redo") }
  tab.set_storage_full(not has_room)
  next = each(Step.all)
  next.take_in(tab)

  // Only a replacement, which asks first, may save over it.
  tab.set_storage_full(false)
  for step in [Step.redo, :undo, :undo, :undo, :redo, :undo] {
    expect next == :replace or tab.stored(:unsent, "register") == theirs
    step.take_in(tab)
  }

  expect tab.stored(:unsent, "register") == theirs and tab.is_disabled("Undo")
  expect tab.has_text(css("main"), "Another tab has saved since") == (next != :replace)
}

test "a save that's damaged after a failed one is kept from Undo, and set aside when it's replaced" {
  tab = open_with(museum([]), "/")
  tab.set_storage_full(true)
  add_a_case(tab, "Drawer")
  tab.set_storage_full(false)
  tab.store(:unsent, "register", "not JSON", is_heard: each(true, false))
  Step.undo.take_in(tab)
  expect tab.stored(:unsent, "register") == "not JSON"
  empty_the_register(tab)
  expect tab.stored(:unsent, "register.unread") == "not JSON"
  expect texts(tab, ".alert").is_empty() and tab.is_disabled("Undo")
}
