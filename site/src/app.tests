import json
import test_tabs { css, open_tab, wait }
import ./rules/backup { is_consistent }
import ./rules/fixtures { day, today, turned_monthly, with_new_show }
import ./rules/item { ExhibitionId, Item, ItemId }
import ./rules/register { Exhibition, Register }
import ./rules/sample { sample_register }
import ./visits { begin_booking, correct_reading, open_with, texts }
import ./words

with test_tabs

test "every screen fits a phone" {
  set_time_limit(120s)
  tab = open_tab("/")
  tab.resize(360, 740)
  for address in [
    "/", "/objects", "/objects/11", "/exhibitions", "/exhibitions/3", "/cases", "/cases/3",
    "/hours", "/venues", "/venues/0", "/exhibitions/6", "/backups",
  ] {
    tab.visit(address)
    expect not tab.overflows_horizontally(css("html"))
  }
}

test "random use neither breaks the page nor leaves a register that couldn't be restored" {
  set_time_limit(300s)
  tab = open_tab(each("/", "/objects/11", "/exhibitions/3", "/cases/3", "/hours", "/venues/0"))
  tab.run_random_steps(80)
  if tab.stored(:unsent, "register") is some(text) {
    expect is_consistent(json.decode<Register>(text))
  }
}

test "a correction reaches every object in a collection of 520" {
  set_time_limit(300s)
  var large = sample_register(today)
  large.items = List.filled_by(520, i => Item { ..large.items[i % 13], id: ItemId(i) })
  tab = open_with(large, "/")
  expect texts(tab, ".stats dd") == ["160", "280", "40", "40"]
  tab.click("Cases")
  tab.click("North wall")
  correct_reading(tab, "21 Dec 2026", "70")
  expect tab.count(css(".review li")) == 160
  tab.click("Shorten and save")
  tab.click("Overview")
  expect texts(tab, ".stats dd") == ["160", "280", "40", "40"]
}

// What's over in a book whose 180 openings have all been shown, or are booked until 2041.
table Excess     | year: Int | binding: Int | last_opening: Int | flags: Int | offered: Int {
  past_opening   | 2026      | 1_000_000    | 7_000             | 1          | 3
  booked_opening | 2041      | 1_000_000    | 7_000             | 1          | 3
  booked_binding | 2041      | 400_000      | 32_000            | 180        | 0
}

test "no screen, form or review freezes on a book with 180 openings, whatever part of it is over" {
  set_time_limit(120s)
  excess = each(Excess.all)
  var saved = turned_monthly("{excess.year}-12-31")
  saved.items[0].allowance.lux_hours = excess.binding
  saved.items[0].openings[179].allowance.lux_hours = excess.last_opening
  tab = open_with(with_new_show(saved, "{excess.year + 1}-04-01", "{excess.year + 1}-04-30"), "/")
  expect tab.count(css(".attention li")) == excess.flags
  tab.click(css(".schedule a"))
  expect tab.count(css("[role=tab]")) == 181

  // The form tries each of the other openings, and most have room if the binding has.
  begin_booking(tab, "New", "Bright · 100 lux")
  tab.type("Open at", "Page 180")
  expect texts(tab, ".what").count(it => it.starts_with("Another opening")) == excess.offered
  tab.click("Cancel")

  tab.click("Cases")
  tab.click("Dim")
  correct_reading(tab, "1 Jan 2000", "110")
  expect texts(tab, ".review li strong") == ["Herbal"]
  expect tab.is_visible("Shorten and save") == (excess != :past_opening)
}

test "the README's example runs as shown, on each day of the week and years from now" {
  set_time_limit(120s)
  wait(24h * each(0, 1, 2, 3, 4, 5, 6, 365, 3_650))
  tab = open_tab("/")
  tab.click("Objects")
  tab.click("Boats Becalmed")
  expect texts(tab, ".next") == ["Today"]
  begin_booking(tab, "The Floating World", "Window bay · 110 lux")
  expect texts(tab, ".sum") == ["84 days · 590 h lit · 64,900 lx·h"] and tab.is_disabled("Book it")
  expect texts(tab, ".verdict")[0].starts_with("This leaves it 4,900 lx·h over its allowance")
  first_day = day(tab.value("First day"))
  offer = texts(tab, ".what")[0]
  expect offer.starts_with("Take it off early: ") and offer.ends_with("(78 days)")
  tab.click(css(".what", text: offer))
  expect texts(tab, ".verdict") == ["This fits, with 160 lx·h to spare."]
  tab.click("Book it")
  expect texts(tab, ".dose") == ["59,840 lx·h"]

  // The showing began on a closed Monday, so the span of 1,461 days runs from the day after.
  expect texts(tab, ".next") == [words.day(first_day + 1 + 1_461)]
}
