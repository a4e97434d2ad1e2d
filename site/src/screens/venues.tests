import test_tabs { BrowserTab }
import ../rules/fixtures { museum, with_venues }
import ../visits { open_with, texts }
import ../words

with test_tabs

fn expect_refusal(tab: BrowserTab, reason: Str) {
  tab.click("Save")
  expect texts(tab, "dialog .alert") == [reason]
}

test "a new venue needs a name, its travel days and every day of its first week" {
  tab = open_with(museum([]), "/venues")
  expect tab.is_visible("There are no venues yet.")
  tab.click("Add a venue")
  expect words.weekdays.all(it => tab.value(it) == "")
  expect_refusal(tab, "Enter a name.")
  tab.type("Name", "Harbor")
  expect_refusal(tab, "Enter the travel days.")
  tab.type("Travel days", "60")
  for weekday in words.weekdays {
    expect_refusal(tab, "Enter each day's hours, or 0 if it's closed.")
    tab.type(weekday, "9")
  }

  tab.click("Save")
  expect texts(tab, "tbody td") == ["Harbor", "60", "63 h", "0"]
  tab.click("Undo")
  expect tab.is_visible("There are no venues yet.")
}

test "a venue is from 0 to 60 days away, and editing it keeps its hours" {
  (typed, kept) = each(("0", "0"), ("61", "3"), ("-1", "3"), ("1.5", "3"))
  tab = open_with(with_venues(museum([])), "/venues/1")
  tab.click("Edit")
  tab.type("Travel days", typed)
  tab.click("Save")
  tab.visit("/venues")
  expect texts(tab, "tbody td") == ["Harbor", kept, "84 h", "3", "Uplands", "2", "35 h", "1"]
}
