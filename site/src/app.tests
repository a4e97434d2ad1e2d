import json
import test_tabs { css, open_tab }
import ./rules/backup { is_consistent }
import ./rules/fixtures { today }
import ./rules/item { Item, ItemId }
import ./rules/register { Register }
import ./rules/sample { sample_register }
import ./visits { open_with, texts }

with test_tabs

test "every screen fits a phone" {
  set_time_limit(120s)
  tab = open_tab("/")
  tab.resize(360, 740)
  for address in [
    "/", "/objects", "/objects/11", "/exhibitions", "/exhibitions/3", "/cases", "/cases/3",
    "/hours", "/venues", "/venues/0", "/exhibitions/6", "/backups",
  ] {
    tab.visit(address)
    expect not tab.overflows_horizontally(css("html"))
  }
}

test "random use neither breaks the page nor leaves a register that couldn't be restored" {
  set_time_limit(300s)
  tab = open_tab(each("/", "/objects/11", "/exhibitions/3", "/cases/3", "/hours", "/venues/0"))
  tab.run_random_steps(80)
  if tab.stored(:unsent, "register") is some(text) {
    expect is_consistent(json.decode<Register>(text))
  }
}

test "a correction reaches every object in a collection of 520" {
  set_time_limit(300s)
  var large = sample_register(today)
  large.items = List.filled_by(520, i => Item { ..large.items[i % 13], id: ItemId(i) })
  tab = open_with(large, "/")
  expect texts(tab, ".stats dd") == ["160", "280", "40", "40"]
  tab.click("Cases")
  tab.click("North wall")
  tab.click("Options for the reading of 21 Dec 2026")
  tab.click("Correct")
  tab.type("Brightness in lux", "70")
  tab.click("Save")
  expect tab.count(css(".review li")) == 160
  tab.click("Shorten and save")
  tab.click("Overview")
  expect texts(tab, ".stats dd") == ["160", "280", "40", "40"]
}
