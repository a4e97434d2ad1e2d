import json
import test_tabs { BrowserTab, css, wait }
import ../rules/fixtures {
  bright, heron, lender, pier, retired, separate_shows, showing, unmeasured,
}
import ../visits { download_backup, empty_the_register, open_with, restore_backup, texts }

with test_tabs

const january = separate_shows([heron([showing(bright, "2027-01-01", "2027-01-20")])])

fn give_last_day(tab: BrowserTab, date: Str) {
  tab.click("Edit")
  tab.type("Last day in use", date)
  tab.click("Save")
}

// What the list of cases says of one's brightness, its last day and how long its reading holds.
fn listed(tab: BrowserTab, case: CaseId) -> List<Text> {
  tab.click("Cases")
  row = `tr:has(a[href="/cases/` + "{Int(case)}" + `"])`
  texts(tab, "{row} td:nth-child(3) .lines > *, {row} td:nth-child(4)")
    .filter(it => not it.is_empty())
}

test "a retired case has no brightness today, and keeps its reading and its showings' light" {
  tab = open_with(january, "/cases/1")
  give_last_day(tab, "2027-01-31")
  expect tab.count(css("dialog")) == 0
  expect texts(tab, ".dose") == ["20,000 lx·h"]
  expect texts(tab, "hgroup p") == ["Retired after 31 Jan 2027"]
  expect texts(tab, ".readings .lines > *") == ["31 Dec 2039"]
  expect not tab.is_visible("Delete")
  expect listed(tab, bright) == ["Retired after 31 Jan 2027"]
}

test "a case with no reading stops asking for one once its last day has passed" {
  tab = open_with(january, "/cases")
  expect listed(tab, unmeasured) == ["200 lux assumed", "No reading"]
  tab.click("Unmeasured")
  give_last_day(tab, "2027-02-28")
  expect tab.is_visible("Delete") and texts(tab, "main header .primary").is_empty()
  expect listed(tab, unmeasured) == ["Retired after 28 Feb 2027"]
  tab.click("Unmeasured")
  give_last_day(tab, "2027-03-01")
  expect texts(tab, "hgroup p") == ["200 lux assumed today · In use until 1 Mar 2027"]
  expect texts(tab, "main header .primary") == ["Add a reading"]
  expect listed(tab, unmeasured) == ["200 lux assumed", "In use until 1 Mar 2027", "No reading"]
  wait(16h)
  expect listed(tab, unmeasured) == ["Retired after 1 Mar 2027"]
}

test "a loan that ends on its case's last day keeps its light, and isn't flagged" {
  tab = open_with(lender([heron([showing(pier, "2027-04-01", "2027-04-20")])]), "/cases/4")
  give_last_day(tab, "2027-04-20")
  expect texts(tab, "hgroup p") == ["Harbor · 100 lux today · In use until 20 Apr 2027"]
  expect texts(tab, ".dose") == ["24,000 lx·h"]
  expect listed(tab, pier) == ["100 lux", "In use until 20 Apr 2027", "31 Dec 2039"]
  tab.click("Overview")
  expect texts(tab, ".attention li").is_empty()
}

test "a last day is undone, redone, reloaded, restored and cleared" {
  tab = open_with(january, "/cases/1")
  give_last_day(tab, "2027-01-31")
  tab.click("Undo")
  expect listed(tab, bright) == ["100 lux", "31 Dec 2039"]
  tab.click("Redo")
  expect listed(tab, bright) == ["Retired after 31 Jan 2027"]
  tab.reload()
  expect listed(tab, bright) == ["Retired after 31 Jan 2027"]
  backup = download_backup(tab)
  empty_the_register(tab)
  restore_backup(tab, backup.body)
  expect listed(tab, bright) == ["Retired after 31 Jan 2027"]
  tab.click("Bright")
  give_last_day(tab, "")
  expect listed(tab, bright) == ["100 lux", "31 Dec 2039"]
}

test "a last day can be any of the register's dates, and a slip doesn't clear it" {
  (typed, kept) = each(
    ("1900-01-01", "1900-01-01"),
    ("2199-12-31", "2199-12-31"),
    ("1899-12-31", "2027-01-31"),
    ("2200-01-01", "2027-01-31"),
    ("0202-04-10", "2027-01-31"),
  )
  tab = open_with(retired(january, bright, "2027-01-31"), "/cases/1")
  give_last_day(tab, typed)
  expect tab.stored(:unsent, "register") == json.encode(retired(january, bright, kept))
  expect tab.count(css("dialog")) == if typed == kept { 0 } else { 1 }
}

test "renaming a retired case keeps its last day" {
  tab = open_with(retired(january, bright, "2027-01-31"), "/cases/1")
  tab.click("Edit")
  tab.type("Name", "Wall")
  tab.click("Save")
  expect texts(tab, "hgroup > *") == ["Wall", "Retired after 31 Jan 2027"]
}

test "a form doesn't put back in use a case that another tab has retired" {
  tab = open_with(january, "/cases/1")
  tab.click("Edit")
  newer = json.encode(retired(january, bright, "2027-01-31"))
  tab.store(:unsent, "register", newer)
  tab.click("Save")
  expect tab.stored(:unsent, "register") == newer
  expect texts(tab, "dialog .alert")[0].contains("in another tab")
}
