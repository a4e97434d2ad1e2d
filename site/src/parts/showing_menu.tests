import json
import test_tabs
import ../rules/fixtures { bright, heron, museum_around, spring, today }
import ../rules/item { Showing }
import ../rules/register { Register }
import ../visits { open_with, texts }
import ../words

with test_tabs

test "whatever its dates, a showing comes off show with all its days up to tonight, and no more" {
  set_time_limit(120s)
  first = today + each(-2, -1, 0, 1)
  last = first + each(0, 1, 2, 3)
  booked = Showing { exhibition: spring, case: bright, period: Period { first, last } }
  saved = museum_around(heron([booked]))
  tab = open_with(saved, "/objects/1")
  tab.click("Options for Heron from {words.day(first)}")
  choices = texts(tab, "[role=menuitem]")
  expect choices.has("Cancel the booking") == (first >= today)
  expect choices.has("Take off show") == (first <= today < last)
  if choices.has("Take off show") {
    tab.click("Take off show")
    tab.click("Confirm")
    left = Register { ..saved, items: [heron([booked.during(Period { first, last: today })])] }

    expect tab.stored(:unsent, "register") == json.encode(left)
  }
}
