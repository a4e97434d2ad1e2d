// Helpers for the page tests.
import json
import test_tabs { BrowserTab, TestFile, css, open_tab }
import ./rules/fixtures { with_new_show }
import ./rules/register { Register }

pub fn open_with(saved: Register, address: Str) -> BrowserTab {
  tab = open_tab(address)
  tab.store(:unsent, "register", json.encode(saved))
  tab.reload()
  tab
}

pub fn texts(tab: BrowserTab, selector: Str) -> List<Text> { tab.texts(css(selector)) }

// Saves new dates for the first exhibition, and stops at any review.
pub fn redate(saved: Register, opens: Str, closes: Str) -> BrowserTab {
  tab = open_with(saved, "/exhibitions/1")
  tab.click("Extend or edit")
  tab.type("Opens", opens)
  tab.type("Closes", closes)
  tab.click("Save")
  tab
}

// This begins on a case's page, and stops at any review.
pub fn correct_reading(tab: BrowserTab, taken: Str, lux: Str) {
  tab.click("Options for the reading of {taken}")
  tab.click("Correct")
  tab.type("Brightness in lux", lux)
  tab.click("Save")
}

// This begins on an object's page, and fills in the form without saving it.
pub fn begin_booking(tab: BrowserTab, exhibition: Str, case: Str) {
  tab.click("Book a showing")
  tab.type("In exhibition", exhibition)
  tab.type("Display case", case)
}

// Fills in the form for a register's first object, in an exhibition of its own with these dates.
pub fn try_booking(saved: Register, case: Str, first: Str, last: Str) -> BrowserTab {
  tab = open_with(with_new_show(saved, first, last), "/objects/{Int(saved.items[0].id)}")
  begin_booking(tab, "New", case)
  tab
}

pub fn add_a_case(tab: BrowserTab, name: Str) {
  tab.click("Cases")
  tab.click("Add a case")
  tab.type("Name", name)
  tab.click("Save")
}

pub fn download_backup(tab: BrowserTab) -> TestFile {
  tab.click("Backups")
  tab.click("Download a backup")
  tab.downloads().last() else panic("nothing was downloaded")
}

// This picks the file with no click, and the page drops a question that no click has led to. So get
// to Backups by clicking.
pub fn choose_backup(tab: BrowserTab, backup: [u8]) {
  tab.add_file("kept.json", "application/json", backup)
  tab.type("Open a backup", "kept.json")
}

pub fn restore_backup(tab: BrowserTab, backup: [u8]) {
  tab.click("Backups")
  choose_backup(tab, backup)
  tab.click("Replace it")
}

pub fn empty_the_register(tab: BrowserTab) {
  tab.click("Backups")
  tab.click("Empty the register")
  tab.click("Replace it")
}

pub fn open_damaged(address: Str, text: Str = "not JSON") -> BrowserTab {
  tab = open_tab(address)
  tab.store(:unsent, "register", text)
  tab.reload()
  tab
}
