import json
import test_tabs { css, open_tab }
import ../rules/fixtures { dim, heron, museum, showing }
import ../visits {
  choose_backup, download_backup, empty_the_register, open_damaged, open_with, restore_backup,
  texts,
}

with test_tabs

test "a backup brings back a register that was emptied" {
  tab = open_tab("/backups")
  file = download_backup(tab)
  expect file.name == "light-register-2027-03-01.json"
  empty_the_register(tab)
  expect tab.is_visible("There are no objects yet")
  restore_backup(tab, file.body)
  expect tab.count(css(".schedule a")) == 13
}

test "a file that isn't a register changes nothing" {
  tab = open_tab("/backups")
  choose_backup(tab, `{"items": []}`)
  expect tab.is_visible("That file isn't a register, or it's damaged. Nothing was changed.")
  expect tab.is_disabled("Undo")
}

test "the sample gives way to one's own register for good" {
  tab = open_tab("/objects/0")
  tab.click("Start my own register")
  tab.reload()
  expect tab.is_visible("There are no objects yet") and not tab.is_visible("Start my own register")
}

test "a first visit's offer doesn't erase a register that another tab has just saved" {
  tab = open_tab("/objects")
  tab.store(:unsent, "register", json.encode(museum([heron()])), is_heard: false)
  tab.click("Start my own register")
  tab.visit("/objects")
  expect texts(tab, "tbody a") == ["Heron"]
}

test "a backup has the work that this tab hasn't heard of" {
  tab = open_with(museum([]), "/backups")
  tab.store(:unsent, "register", json.encode(museum([heron()])), is_heard: false)
  tab.click("Download a backup")
  expect json.decode<Register>(tab.downloads()[0].body.utf8_lossy()) == museum([heron()])
}

test "the unread text is downloaded byte for byte" {
  clashing =
    heron([showing(dim, "2027-04-01", "2027-04-10"), showing(dim, "2027-04-10", "2027-04-30")])
  text: Text =
    each("", " \{\"items\": [\r\n\t\"Héron 鷺\" \n", "{json.encode(museum([clashing]))}\n")
  tab = open_damaged("/", text: text)
  tab.click("Download the unread text")
  expect tab.downloads().map(it => it.body) == [text.bytes]
}

test "no backup is given while the save is damaged, even if this tab hasn't heard of that" {
  tab = open_with(museum([heron()]), "/backups")
  is_heard = each(true, false)
  tab.store(:unsent, "register", "not JSON", is_heard: is_heard)
  if not is_heard { tab.click("Download a backup") }
  expect tab.is_disabled("Download a backup") and tab.downloads().is_empty()
  empty_the_register(tab)
  tab.click("Backups")
  expect tab.is_enabled("Download a backup")
}
