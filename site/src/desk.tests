// Undo and Redo, and what they do about a new day, another tab or a save that has failed.
import json
import test_tabs { BrowserTab, css, open_tab, wait }
import ./rules/fixtures { bright, herbal, heron, museum, period, showing }
import ./visits {
  add_a_case, begin_booking, choose_backup, correct_reading, download_backup, empty_the_register,
  open_with, restore_backup, texts,
}

with test_tabs

fn rename_the_case(tab: BrowserTab, name: Str) {
  tab.click("Cases")
  tab.click(css(`tbody a[href="/cases/1"]`))
  tab.click("Edit")
  tab.type("Name", name)
  tab.click("Save")
}

test "Undo goes back 50 steps" {
  set_time_limit(120s)
  tab = open_with(museum([]), "/")
  for number in 1..=51 { rename_the_case(tab, "Name {number}") }
  for _ in 0..50 { tab.click("Undo") }
  expect texts(tab, "h1") == ["Name 1"] and tab.is_disabled("Undo")
}

test "Undo doesn't erase a showing that has begun since it was booked" {
  set_time_limit(120s)
  var march = museum([heron()])
  march.exhibitions[0].period = period("2027-03-01", "2027-03-20")
  tab = open_with(march, "/objects/1")
  begin_booking(tab, "Spring", "Bright · 100 lux")
  tab.click("Book it")
  expect tab.is_enabled("Undo")
  wait(72h)
  expect tab.is_disabled("Undo") and tab.is_disabled("Redo")
  expect texts(tab, ".dose") == ["20,000 lx·h"]
  rename_the_case(tab, "Alcove")
  expect texts(tab, "h1") == ["Alcove"]
  tab.click("Undo")
  expect texts(tab, "h1") == ["Bright"] and tab.is_disabled("Undo")
  expect texts(tab, ".dose") == ["20,000 lx·h"]
}

type Step = change | replace | undo | redo

fn Step.take_in(self, tab: BrowserTab) {
  match self {
    :change => {
      add_a_case(tab, "Drawer")
      if tab.is_visible("A new day has begun. Look again before you save.") { tab.click("Save") }
    }
    :replace => empty_the_register(tab)
    :undo => if tab.is_enabled("Undo") { tab.click("Undo") }
    :redo => if tab.is_enabled("Redo") { tab.click("Redo") }
  }
}

test "Undo and Redo reach all of today's steps, and none of yesterday's" {
  set_time_limit(120s)

  // The page looks at the date on each half minute, so for a while after midnight it's behind, as
  // it is when a computer wakes.
  tab = open_with(museum([]), "/")
  wait(30s)
  tab.reload()
  for step in [Step.change, :change, :undo] { step.take_in(tab) }
  at_midnight = tab.stored(:unsent, "register")
  tab.click("Overview")
  is_behind = each(true, false)
  wait(if is_behind { 15h - 20s } else { 15h + 1m })
  expect texts(tab, "hgroup p")[0].starts_with(if is_behind { "1 Mar" } else { "2 Mar" })

  first = each(Step.all)
  first.take_in(tab)
  latest = tab.stored(:unsent, "register")
  expect (latest == at_midnight) == (first is :undo | :redo)
  for _ in 0..3 { Step.undo.take_in(tab) }
  expect tab.stored(:unsent, "register") == at_midnight and tab.is_disabled("Undo")
  for _ in 0..3 { Step.redo.take_in(tab) }
  expect tab.stored(:unsent, "register") == latest and tab.is_disabled("Redo")
}

test "a review that another tab has overtaken isn't saved over that tab's work" {
  first = open_with(
    museum([heron([showing(bright, "2027-01-01", "2027-01-20")]), herbal()]),
    "/objects/1",
  )
  first.click("Edit")
  first.type("Lux hours allowed", "40000")
  first.click("Save")
  second = open_tab("/objects/2")
  second.click("Delete")
  second.click("Delete it")
  first.click("Confirm")
  expect first.is_visible("The register has changed in another tab. Look again before you save.")
  first.click("Save")
  first.click("Confirm")
  expect texts(second, "tbody a") == ["Heron"] and texts(second, ".percent") == ["50%"]
}

test "Undo doesn't erase another tab's work, even before this tab has heard of it" {
  tab = open_with(museum([heron()]), "/objects/1")
  tab.click("Delete")
  tab.click("Delete it")
  tab.store(:unsent, "register", json.encode(museum([herbal()])), is_heard: false)
  tab.click("Undo")
  tab.reload()
  expect texts(tab, "tbody a") == ["Herbal"]
}

test "work that this tab hasn't heard of is never more than one Undo away" {
  set_time_limit(120s)
  tab = open_tab("/")
  tab.click("Backups")
  unheard = json.encode(museum([heron()]))
  way = each("Start my own register", "Empty the register", "Load the sample", "Open a backup")
  tab.store(:unsent, "register", unheard, is_heard: false)
  if way == "Open a backup" { choose_backup(tab, json.encode(museum([]))) } else { tab.click(way) }
  if way != "Start my own register" {
    tab.click("Replace it")
    expect tab.stored(:unsent, "register") != unheard
    tab.click("Undo")
  }

  expect tab.stored(:unsent, "register") == unheard
}

test "Undo and Redo go off as soon as the tab hears that the save is damaged" {
  tab = open_with(museum([]), "/")
  add_a_case(tab, "Drawer")
  add_a_case(tab, "Drawer")
  tab.click("Undo")
  expect tab.is_enabled("Undo") and tab.is_enabled("Redo")
  tab.store(:unsent, "register", "not JSON")
  expect tab.is_disabled("Undo") and tab.is_disabled("Redo")
}

// The first tab has a drawer that it couldn't save, and a second has then saved Bright at 300 lux.
fn open_overtaken() -> BrowserTab {
  tab = open_with(museum([]), "/")
  second = open_tab("/cases/1")
  tab.set_storage_full(true)
  add_a_case(tab, "Drawer")
  expect tab.is_enabled("Undo")
  expect not tab.has_text(css(".alert"), "Another tab has saved since")
  tab.set_storage_full(false)
  correct_reading(second, "1 Jan 2020", "300")
  tab
}

fn brightness_after_a_reload(tab: BrowserTab) -> Text {
  tab.reload()
  tab.visit("/cases/1")
  texts(tab, "hgroup p").join("")
}

test "another tab's save turns off Undo after a failed save, which can still be downloaded" {
  set_time_limit(120s)
  tab = open_overtaken()
  expect tab.is_disabled("Undo") and tab.is_disabled("Redo")
  expect tab.has_text(css(".alert"), "Another tab has saved since")
  tab.click("Download a backup now.")
  tab.click("Download a backup")
  expect json.decode<Register>(tab.downloads()[0].text()).lighting.cases.map(it => it.name)
    == ["Bright", "Dim", "Unmeasured", "Drawer"]
  expect brightness_after_a_reload(tab) == "300 lux today"
}

test "undoing a replacement brings back what another tab stored after a failed save" {
  set_time_limit(120s)
  tab = open_overtaken()
  empty_the_register(tab)
  expect texts(tab, ".alert").is_empty()
  tab.click("Undo")
  expect tab.is_disabled("Undo")
  expect brightness_after_a_reload(tab) == "300 lux today"
}

test "a tab that has been overtaken can restore its own backup, and undo that" {
  set_time_limit(120s)
  tab = open_overtaken()
  theirs = tab.stored(:unsent, "register")
  restore_backup(tab, download_backup(tab).body)
  expect tab.stored(:unsent, "register")?.contains("Drawer") == true
  tab.click("Undo")
  expect tab.stored(:unsent, "register") == theirs
}

test "undoing a replacement keeps the unsaved changes, if no other tab has saved" {
  tab = open_with(museum([]), "/")
  tab.set_storage_full(true)
  add_a_case(tab, "Drawer")
  tab.set_storage_full(false)
  empty_the_register(tab)
  tab.click("Undo")
  tab.reload()
  tab.click("Cases")
  expect texts(tab, "tbody a").has("Drawer")
}

test "whatever this tab failed to save or does next, Undo stops at what another tab has saved" {
  set_time_limit(120s)
  tab = open_with(museum([]), "/cases")
  for step in [Step.change, :change, :undo] { step.take_in(tab) }
  tab.set_storage_full(true)
  each(Step.all).take_in(tab)

  theirs = json.encode(museum([heron()]))
  (is_heard, has_room) = each((true, true), (false, true), (false, false))
  tab.store(:unsent, "register", theirs, is_heard: is_heard)
  if is_heard { expect tab.is_disabled("Undo") and tab.is_disabled("Redo") }
  tab.set_storage_full(not has_room)
  next = each(Step.all)
  next.take_in(tab)

  // Only a replacement, which asks first, may save over it.
  tab.set_storage_full(false)
  for step in [Step.redo, :undo, :undo, :undo, :redo, :undo] {
    expect next == :replace or tab.stored(:unsent, "register") == theirs
    step.take_in(tab)
  }

  expect tab.stored(:unsent, "register") == theirs and tab.is_disabled("Undo")
  expect tab.has_text(css("main"), "Another tab has saved since") == (next != :replace)
}

test "a save that's damaged after a failed one is kept from Undo, and set aside when it's replaced" {
  tab = open_with(museum([]), "/")
  tab.set_storage_full(true)
  add_a_case(tab, "Drawer")
  tab.set_storage_full(false)
  tab.store(:unsent, "register", "not JSON", is_heard: each(true, false))
  Step.undo.take_in(tab)
  expect tab.stored(:unsent, "register") == "not JSON"
  empty_the_register(tab)
  expect tab.stored(:unsent, "register.unread") == "not JSON"
  expect texts(tab, ".alert").is_empty() and tab.is_disabled("Undo")
}
