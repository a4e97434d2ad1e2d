import test_tabs { BrowserTab, css, wait }
import ./rules/fixtures { heron, museum, period }
import ./visits { begin_booking, empty_the_register, open_with, texts }

with test_tabs

fn rename_the_case(tab: BrowserTab, name: Str) {
  tab.click("Cases")
  tab.click(css(`tbody a[href="/cases/1"]`))
  tab.click("Edit")
  tab.type("Name", name)
  tab.click("Save")
}

test "Undo doesn't erase a showing that has begun since it was booked" {
  set_time_limit(120s)
  var march = museum([heron()])
  march.exhibitions[0].period = period("2027-03-01", "2027-03-20")
  tab = open_with(march, "/objects/1")
  begin_booking(tab, "Spring", "Bright · 100 lux")
  tab.click("Book it")
  expect tab.is_enabled("Undo")
  wait(72h)
  expect tab.is_disabled("Undo") and tab.is_disabled("Redo")
  expect texts(tab, ".dose") == ["20,000 lx·h"]
  rename_the_case(tab, "Alcove")
  expect texts(tab, "h1") == ["Alcove"]
  tab.click("Undo")
  expect texts(tab, "h1") == ["Bright"] and tab.is_disabled("Undo")
  expect texts(tab, ".dose") == ["20,000 lx·h"]
}

type Step = rename | replace | undo | redo

fn Step.take_in(self, tab: BrowserTab, name: Str) {
  match self {
    :rename => {
      rename_the_case(tab, name)
      if tab.is_visible("A new day has begun. Look again before you save.") { tab.click("Save") }
    }
    :replace => empty_the_register(tab)
    :undo => if tab.is_enabled("Undo") { tab.click("Undo") }
    :redo => if tab.is_enabled("Redo") { tab.click("Redo") }
  }
}

test "Undo and Redo reach all of today's steps, and none of yesterday's" {
  set_time_limit(120s)

  // The page looks at the date on each half minute, so for a while after midnight it's behind, as
  // it is when a computer wakes.
  tab = open_with(museum([]), "/")
  wait(30s)
  tab.reload()
  for (step, name) in [(Step.rename, "Alcove"), (:rename, "Bay"), (:undo, "")] {
    step.take_in(tab, name)
  }

  at_midnight = tab.stored(:unsent, "register")
  tab.click("Overview")
  is_behind = each(true, false)
  wait(if is_behind { 15h - 20s } else { 15h + 1m })
  expect texts(tab, "hgroup p")[0].starts_with(if is_behind { "1 Mar" } else { "2 Mar" })

  first = each(Step.all)
  first.take_in(tab, "Annex")
  latest = tab.stored(:unsent, "register")
  expect (latest == at_midnight) == (first is :undo | :redo)
  for _ in 0..3 { Step.undo.take_in(tab, "") }
  expect tab.stored(:unsent, "register") == at_midnight and tab.is_disabled("Undo")
  for _ in 0..3 { Step.redo.take_in(tab, "") }
  expect tab.stored(:unsent, "register") == latest and tab.is_disabled("Redo")
}
