import json
import test_tabs { BrowserTab, css }
import ../rules/fixtures {
  bright, dim, egret, herbal, heron, lender, museum, museum_around, period, pier, retired, roses,
  separate_shows, showing, turned_monthly, unmeasured, vault, with_new_show, with_venues,
}
import ../rules/item { Item }
import ../visits { begin_booking, open_with, texts, try_booking }

with test_tabs

const tired_heron = heron([showing(bright, "2027-01-01", "2027-01-20")])

fn try_in_bright_case(take items: List<Item>, title: Str) -> BrowserTab {
  tab = open_with(museum(items), "/exhibitions/1")
  tab.click("Book an object")
  tab.type(css("dialog [role=combobox]"), title)
  tab.press("enter")
  expect tab.is_visible("Choose a case.") and tab.is_disabled("Book it")
  tab.type("Display case", "Bright · 100 lux")
  tab
}

test "a showing that doesn't fit can't be booked, and each offer can" {
  set_time_limit(120s)
  tab = try_in_bright_case([tired_heron, egret()], "her")
  expect texts(tab, ".verdict")
    == ["This leaves it 20,000 lx·h over its allowance in the span 1 Jan 2027 – 1 Jan 2028."]
  expect texts(tab, ".sum") == ["30 days · 300 h lit · 30,000 lx·h"]
  expect texts(tab, ".offer .percent") == ["100%", "100%", "92%", "100%"]
  expect tab.is_disabled("Book it")
  (offer, dose) = each(
    ("Take it off early: 1 Apr – 10 Apr 2027 (10 days)", "10,000 lx·h"),
    ("Put it up later: 21 Apr – 30 Apr 2027 (10 days)", "10,000 lx·h"),
    ("Dimmer case: Dim", "7,500 lx·h"),
    ("Rested companion: Egret", "30,000 lx·h"),
  )
  tab.click(css(".what", text: offer))
  tab.double_click("Book it")
  expect texts(tab, ".dose") == ["20,000 lx·h", dose]
}

test "a book's forecast has both its opening and its binding" {
  tab = try_in_bright_case(
    [herbal([showing(bright, "2027-01-01", "2027-01-20", opening: roses)])],
    "Herbal",
  )
  tab.type("Open at", "Tulips")
  tab.type("Last day", "2027-04-16")
  expect texts(tab, ".surface") == ["Binding 103%", "Tulips 80%"]
  expect texts(tab, ".verdict")[0].starts_with("This leaves the binding 1,000 lx·h over")
  tab.type("Last day", "2027-04-14")
  expect texts(tab, ".verdict") == ["This fits, with 1,000 lx·h to spare."]
}

test "a slip in the form is explained, and nothing can be booked" {
  tab = try_in_bright_case([heron([showing(bright, "2027-04-30", "2027-04-30")])], "Heron")
  expect texts(tab, ".verdict") == ["It's already in Spring, 30 Apr 2027."]
  (last, reason) = each(
    ("2027-05-01", "A showing has to be within its exhibition's dates."),
    ("2027-03-01", "The last day can't be before the first."),
    ("2207-04-10", "Enter dates from 1900 to 2199."),
    ("0202-04-10", "Enter dates from 1900 to 2199."),
  )
  tab.type("Last day", last)
  expect tab.is_visible(reason) and tab.is_disabled("Book it")
}

test "a companion fills the rest of the run" {
  tab = open_with(
    museum([
      heron([
        showing(bright, "2027-01-01", "2027-01-20"),
        showing(bright, "2027-04-01", "2027-04-10"),
      ]),
      egret(),
    ]),
    "/exhibitions/1",
  )
  tab.click("Options for Heron from 1 Apr 2027")
  tab.click("Fill the rest of the run")
  tab.click(css(".what", text: "Rested companion: Egret"))
  tab.click("Book it")
  expect texts(tab, ".dates").last() == "11 Apr – 30 Apr 2027"
}

// The heron has had 10 of its 30 days.
fn open_menu_of_current_showing() -> BrowserTab {
  var saved = museum([heron([showing(bright, "2027-02-19", "2027-03-20")])])
  saved.exhibitions[0].period = period("2027-02-19", "2027-03-20")
  tab = open_with(saved, "/objects/1")
  tab.click("Options for Heron from 19 Feb 2027")
  tab
}

test "a move to a dimmer case keeps the light already received, unless it's a correction" {
  tab = open_menu_of_current_showing()
  tab.click("Change")
  tab.type("Display case", "Dim · 25 lux")
  if each(false, true) {
    tab.click("Also correct the days that have passed")
    tab.click("Save")
    expect tab.is_visible(
      "This takes 7,500 lx·h of past light off its record, on 19 Feb – 28 Feb 2027."
    )
    tab.click("Confirm")
    expect texts(tab, ".dose") == ["7,500 lx·h"]
  } else {
    tab.click("Save")
    expect texts(tab, ".dose") == ["10,000 lx·h", "5,000 lx·h"]
  }
}

test "a correction that drops all the past days gets a review" {
  tab = open_menu_of_current_showing()
  tab.click("Change")
  tab.click("Also correct the days that have passed")
  tab.type("First day", "2027-03-01")
  tab.click("Save")
  expect tab.is_visible(
    "This takes 10,000 lx·h of past light off its record, on 19 Feb – 28 Feb 2027."
  )
}

test "a move on a showing's last day changes only that day" {
  var saved = museum([heron([showing(bright, "2027-02-19", "2027-03-01")])])
  saved.exhibitions[0].period = period("2027-02-19", "2027-03-01")
  tab = open_with(saved, "/objects/1")
  tab.click("Options for Heron from 19 Feb 2027")
  tab.click("Change")
  tab.type("Display case", "Dim · 25 lux")
  tab.click("Save")
  expect texts(tab, ".dose") == ["10,000 lx·h", "250 lx·h"]
}

test "taking an object off show keeps its past days, and today" {
  saved = museum_around(heron([showing(bright, "2027-02-20", "2027-03-10")]))
  tab = open_with(saved, "/objects/1")
  tab.click("Options for Heron from 20 Feb 2027")
  tab.click("Take off show")
  expect texts(tab, ".review .moved") == ["20 Feb – 10 Mar 2027 → 20 Feb – 1 Mar 2027"]
  expect texts(tab, ".review .warning").is_empty()
  tab.click("Confirm")
  expect texts(tab, ".dates") == ["20 Feb – 1 Mar 2027"] and texts(tab, ".dose") == ["10,000 lx·h"]
  tab.click("Options for Heron from 20 Feb 2027")
  expect not tab.is_visible("Take off show")
  tab.click("Fill the rest of the run")
  expect tab.value("First day") == "2027-03-02"
}

test "a past showing is recorded even though it was too bright" {
  var saved = museum([heron()])
  saved.exhibitions[0].period = period("2027-01-01", "2027-01-31")
  tab = open_with(saved, "/objects/1")
  begin_booking(tab, "Spring", "Unmeasured · 200 lux assumed")
  expect texts(tab, ".sum") == ["31 days · 310 h lit · 62,000 lx·h · no reading for 31 days"]
  tab.click("Book it")
  tab.click("Confirm")
  expect texts(tab, ".stats dd") == ["62,000 lx·h", "0 lx·h", "32,000 lx·h"]
}

test "a book joins an open exhibition from today, and at its first opening" {
  var saved = museum([herbal()])
  saved.exhibitions[0].period = period("2027-02-01", "2027-03-07")
  tab = open_with(saved, "/objects/2")
  begin_booking(tab, "Spring", "Bright · 100 lux")
  tab.click("Book it")
  expect texts(tab, ".dates") == ["1 Mar – 7 Mar 2027"]
  expect texts(tab, "[role=tab]") == ["Binding 20%", "Roses 35%", "Tulips 0%"]
}

test "an object that's away at both ends of an exhibition is offered the days between" {
  away = heron([
    showing(bright, "2027-04-01", "2027-04-05"),
    showing(bright, "2027-04-25", "2027-04-30"),
  ])
  tab = try_in_bright_case([away], "Heron")
  expect texts(tab, ".what")
    == ["Put it up later and take it off early: 6 Apr – 24 Apr 2027 (19 days)"]
  tab.click(css(".offer"))
  tab.click("Book it")
  expect texts(tab, ".dates") == ["1 Apr – 24 Apr 2027", "25 Apr – 30 Apr 2027"]
}

test "remedies that aren't tried for a backdated showing aren't said to be no use" {
  var saved = museum([heron([showing(bright, "2027-02-01", "2027-02-05")])])
  saved.exhibitions[0].period = period("2027-02-01", "2027-03-20")
  tab = open_with(saved, "/objects/1")
  begin_booking(tab, "Spring", "Bright · 100 lux")
  tab.type("First day", "2027-02-03")
  expect texts(tab, ".offers") == ["Remedies are for a showing that begins today or later"]
}

test "a loan is counted at its venue's hours, and is offered a dimmer case only there" {
  tab = try_booking(lender([heron()]), "Pier at Harbor · 100 lux", "2027-04-01", "2027-04-30")
  expect texts(tab, ".sum") == ["30 days · 360 h lit · 36,000 lx·h"] and tab.is_disabled("Book it")
  expect texts(tab, ".what") == [
    "Take it off early: 1 Apr – 25 Apr 2027 (25 days)",
    "Put it up later: 6 Apr – 30 Apr 2027 (25 days)",
    "Dimmer case: Vault at Harbor",
  ]
  tab.type("Display case", "Bright · 100 lux")
  expect tab.is_enabled("Book it")
  tab.type("Display case", "Bare at Harbor · 200 lux assumed")
  tab.type("Last day", "2027-04-10")
  expect texts(tab, ".sum") == ["10 days · 120 h lit · 24,000 lx·h · no reading for 10 days"]
}

const at_home = showing(dim, "2027-04-01", "2027-04-10")

test "a loan that begins the morning after is refused, and is offered a later start" {
  tab = try_booking(
    lender([heron([at_home])]),
    "Vault at Harbor · 50 lux",
    "2027-04-11",
    "2027-04-30",
  )
  expect texts(tab, ".verdict")
    == ["The journey from Show 1 at the museum (1 Apr – 10 Apr 2027) needs 3 free days."]
  expect tab.is_disabled("Book it")
  expect texts(tab, ".what") == ["Put it up later: 14 Apr – 30 Apr 2027 (17 days)"]
  tab.click(css(".offer"))
  tab.click("Book it")
  expect texts(tab, ".dates") == ["1 Apr – 10 Apr 2027", "14 Apr – 30 Apr 2027"]
}

test "a journey between venues needs both their travel days, and one within a venue needs none" {
  lent = heron([at_home, showing(vault, "2027-04-14", "2027-04-30")])
  tab = try_booking(lender([lent]), "Loft at Uplands · 100 lux", "2027-05-01", "2027-05-10")
  tab.type("First day", "2027-05-05")
  expect texts(tab, ".verdict")
    == ["The journey from Show 2 at Harbor (14 Apr – 30 Apr 2027) needs 5 free days."]
  expect tab.is_disabled("Book it")
  tab.type("First day", "2027-05-06")
  expect tab.is_enabled("Book it")
  tab.type("Display case", "Pier at Harbor · 100 lux")
  tab.type("First day", "2027-05-01")
  expect tab.is_enabled("Book it")
}

test "a refusal gives the journey to a later showing as well as an excess" {
  tab = try_booking(
    lender([heron([at_home])]),
    "Pier at Harbor · 100 lux",
    "2027-03-01",
    "2027-03-29",
  )
  expect texts(tab, ".verdict") == [
    "The journey to Show 1 at the museum (1 Apr – 10 Apr 2027) needs 3 free days. This leaves it 7,300 lx·h over its allowance in the span 1 Mar 2027 – 29 Feb 2028.",
  ]
}

test "a short journey's remedy is a later start, and a start that's only less early can be saved" {
  tab = open_with(lender([heron([at_home, showing(vault, "2027-04-12", "2027-04-30")])]), "/")
  tab.click("Find a remedy")
  expect texts(tab, ".what") == ["Put it up later: 14 Apr – 30 Apr 2027 (17 days)"]
  expect tab.is_disabled("Save")
  tab.type("First day", "2027-04-13")
  expect texts(tab, ".verdict.warning")[0]
    .ends_with("It can be saved, since it makes that no worse.")
  tab.click("Save")
  expect texts(tab, ".attention small")[0].ends_with("has 2 days, and needs 3.")
}

fn agreed(tab: BrowserTab) -> Text { texts(tab, ".agreed strong").join("") }

test "the form gives the lux to agree at the place's own hours, for a showing that's still to begin" {
  tab = try_booking(lender([heron()]), "Pier at Harbor · 100 lux", "2027-02-28", "2027-04-30")
  expect texts(tab, ".agreed") == ["Lux to agree: 40 lux at most"]
  tab.type("First day", "2027-02-28")
  expect texts(tab, ".agreed").is_empty()
  tab.type("First day", "2027-04-01")
  expect agreed(tab) == "83 lux at most"
  tab.type("Display case", "Bright · 100 lux")
  expect agreed(tab) == "100 lux at most"
}

test "a book's lux to agree counts its opening and its binding" {
  (closed, figure): (List<Showing>, Str) = each(
    ([], "100 lux at most"),
    ([showing(bright, "2027-09-01", "2027-09-20")], "83 lux at most"),
    ([showing(bright, "2027-09-01", "2027-09-30")], "even 1 lux is too much"),
  )
  var book = herbal(closed)
  (book.allowance.lux_hours, book.openings[0].allowance.lux_hours) = (30_000, 12_000)
  expect agreed(try_booking(lender([book]), "Pier at Harbor · 100 lux", "2027-04-01", "2027-04-10"))
    == figure
}

test "the lux to agree ignores clashes and journeys" {
  (first, last) = each(("2027-04-10", "2027-04-19"), ("2027-04-11", "2027-04-20"))
  tab = try_booking(lender([heron([at_home])]), "Pier at Harbor · 100 lux", first, last)
  expect agreed(tab) == "229 lux at most" and tab.is_disabled("Book it")
}

test "the lux to agree for a changed showing counts its past days, and not the days it replaces" {
  tab = open_menu_of_current_showing()
  tab.click("Change")
  expect agreed(tab) == "100 lux at most"
}

// The venues' cases are listed, but are never offered in place of one at the museum.
const with_other_places = with_venues(museum([heron()]))

// The names of the cases that the form lists.
fn cases_in(tab: BrowserTab) -> List<Text> {
  texts(tab, "dialog select:has(option[value='7']) option")[1..].map(it => Text(it.cut(' ').0))
}

test "the form leaves out a case whose last day is before the showing's first" {
  saved = retired(with_other_places, bright, "2027-01-31")
  tab = open_with(with_new_show(saved, "2027-04-01", "2027-04-10"), "/objects/1")
  tab.click("Book a showing")
  expect cases_in(tab) == ["Bright", "Dim", "Unmeasured", "Pier", "Vault", "Bare", "Loft"]
  tab.type("In exhibition", "New")
  expect cases_in(tab) == ["Dim", "Unmeasured", "Pier", "Vault", "Bare", "Loft"]
  tab.type("Last day", "2027-03-31")
  expect cases_in(tab).has("Bright")
  tab.click("Cancel")
  tab.visit("/cases/1")
  tab.click("Edit")
  tab.type("Last day in use", "")
  tab.click("Save")
  tab.visit("/objects/1")
  tab.click("Book a showing")
  tab.type("In exhibition", "New")
  expect cases_in(tab).has("Bright")
}

test "a past showing is recorded in a case that has since been retired" {
  saved = retired(museum([heron()]), bright, "2027-01-31")
  tab = try_booking(saved, "Bright · 100 lux", "2027-01-22", "2027-01-31")
  tab.click("Book it")
  tab.click("Confirm")
  expect texts(tab, ".dose") == ["10,000 lx·h"]
}

test "a borrower's case is left out once its loan is over" {
  lent = lender([heron([showing(pier, "2027-04-01", "2027-04-20")])])
  tab = try_booking(retired(lent, pier, "2027-04-20"), "Dim · 25 lux", "2027-04-21", "2027-04-30")
  expect cases_in(tab) == ["Bright", "Dim", "Unmeasured", "Vault", "Bare", "Loft"]
}

test "the form asks for another case when the dates leave the chosen one out" {
  saved = retired(museum([heron()]), bright, "2027-04-05")
  tab = try_booking(saved, "Bright · 100 lux", "2027-04-05", "2027-04-10")
  expect tab.is_enabled("Book it")
  tab.type("First day", "2027-04-06")
  expect tab.is_visible("Choose another case, since Bright isn't in use on those days.")
  expect tab.value("Display case") == "" and tab.is_disabled("Book it")
  tab.type("First day", "2027-04-05")
  expect tab.value("Display case") == "1" and tab.is_enabled("Book it")
  tab.type("First day", "2027-04-06")
  tab.type("Display case", "Dim · 25 lux")
  tab.click("Book it")
  expect texts(tab, ".dose") == ["1,250 lx·h"]
}

test "the form asks for another case when another tab retires the chosen one" {
  tab = try_in_bright_case([heron()], "Heron")
  tab.store(:unsent, "register", json.encode(retired(museum([heron()]), bright, "2027-03-31")))
  expect tab.is_visible("Choose another case, since Bright isn't in use on those days.")
  expect tab.is_disabled("Book it")
}

test "a dimmer case is only offered if it's in use on all of the showing's days" {
  (last_day, dimmer): (Str, List<Text>) =
    each(("2027-05-10", ["Dimmer case: Dim"]), ("2027-05-09", []))
  saved = retired(with_other_places, dim, last_day)
  tab = try_booking(saved, "Bright · 100 lux", "2027-04-01", "2027-05-10")
  expect texts(tab, ".sum") == ["40 days · 400 h lit · 40,000 lx·h"] and tab.is_disabled("Book it")
  shorter: List<Text> = [
    "Take it off early: 1 Apr – 30 Apr 2027 (30 days)",
    "Put it up later: 11 Apr – 10 May 2027 (30 days)",
  ]
  expect texts(tab, ".what") == shorter + dimmer
}

test "a case with no reading is booked up to its last day, all of it assumed" {
  saved = retired(museum([heron()]), unmeasured, "2027-03-31")
  tab = try_booking(saved, "Unmeasured · 200 lux assumed", "2027-03-22", "2027-03-31")
  expect texts(tab, ".sum") == ["10 days · 100 h lit · 20,000 lx·h · no reading for 10 days"]
  expect texts(tab, ".forecast > .warning").is_empty()
  tab.click("Book it")
  tab.click("Overview")
  expect texts(tab, ".attention small")
    == ["Unmeasured has no reading for 10 days of its showing, so that light is assumed."]
}

test "the days after a case's last don't let a showing fit by counting as dark" {
  (case, sum) = each(
    (bright, "40 days · 400 h lit · 40,000 lx·h"),
    (unmeasured, "40 days · 400 h lit · 80,000 lx·h · no reading for 40 days"),
  )
  saved = retired(museum([heron()]), case, "2027-04-01")
  tab = try_booking(saved, "{Int(case)}", "2027-04-01", "2027-05-10")
  expect texts(tab, ".sum") == [sum] and tab.is_disabled("Book it")
  expect texts(tab, ".forecast > .warning")
    == ["This runs past its case's last day in use, 1 Apr 2027, and that light is still counted."]
}

test "a showing that's refused is offered no day after its case's last" {
  saved = retired(with_other_places, bright, "2027-04-10")
  tab = try_booking(saved, "Bright · 100 lux", "2027-04-01", "2027-05-10")
  expect tab.is_disabled("Book it")
  expect texts(tab, ".what")
    == ["Take it off early: 1 Apr – 10 Apr 2027 (10 days)", "Dimmer case: Dim"]
}

test "a showing that fits but outlasts its case can be booked, and its remedy is an earlier end" {
  set_time_limit(120s)
  saved = retired(museum([heron()]), bright, "2027-04-10")
  tab = try_booking(saved, "Bright · 100 lux", "2027-04-01", "2027-04-30")
  tab.click("Book it")
  expect texts(tab, ".dose") == ["30,000 lx·h"]
  tab.click("Find a remedy")
  expect texts(tab, ".what") == ["Take it off early: 1 Apr – 10 Apr 2027 (10 days)"]
  tab.click(css(".offer"))
  expect tab.count(css(".offers")) == 0
  tab.click("Save")
  expect texts(tab, ".dose") == ["10,000 lx·h"] and texts(tab, ".attention li").is_empty()
}

test "a showing that's under way and outlasts its case is offered an earlier end, and stays whole" {
  set_time_limit(120s)
  on_show = separate_shows([heron([showing(bright, "2027-02-20", "2027-03-20")])])
  tab = open_with(retired(on_show, bright, "2027-03-10"), "/")
  tab.click("Find a remedy")
  expect texts(tab, ".offers h3") == ["This would end by its case's last day"]
  expect texts(tab, ".what") == ["Take it off early: 1 Mar – 10 Mar 2027 (10 days)"]
  tab.click(css(".offer"))
  tab.click("Save")
  tab.visit("/objects/1")
  expect texts(tab, ".dates") == ["20 Feb – 10 Mar 2027"] and texts(tab, ".dose") == ["19,000 lx·h"]
  expect texts(tab, ".attention li").is_empty()
}

// The heron has no light left. Its companion is the herbal, which has had 15 days at its roses.
const heron_and_herbal = separate_shows([
  heron([showing(bright, "2027-01-01", "2027-01-30")]),
  Item {
    ..herbal([showing(bright, "2027-01-01", "2027-01-15", opening: roses)]),
    companion_set: "Birds",
  },
])

test "a companion that's a book is offered at the opening that has room" {
  tab = try_booking(heron_and_herbal, "Bright · 100 lux", "2027-04-01", "2027-04-10")
  expect texts(tab, ".what") == ["Rested companion: Herbal · Tulips"]
}

test "a book that's booked closed lights only its binding" {
  tab = open_with(with_new_show(heron_and_herbal, "2027-04-01", "2027-04-10"), "/objects/2")
  begin_booking(tab, "New", "Bright · 100 lux")
  tab.type("Open at", "Closed, showing only its binding")
  tab.click("Book it")
  expect texts(tab, "tbody td:first-child small") == ["Roses", "Closed"]
  expect texts(tab, "[role=tab]") == ["Binding 72%", "Roses 75%", "Tulips 0%"]
}

test "a book with 180 openings is refused and offered its remedies without a freeze" {
  set_time_limit(120s)
  tab = try_booking(turned_monthly("2026-12-31"), "Bright · 100 lux", "2027-04-01", "2027-05-10")
  expect texts(tab, ".verdict")[0].starts_with("This leaves the opening Page 1 8,000 lx·h over")
  expect tab.is_disabled("Book it")
  expect texts(tab, ".what") == [
    "Take it off early: 1 Apr – 2 May 2027 (32 days)",
    "Put it up later: 9 Apr – 10 May 2027 (32 days)",
    "Dimmer case: Dim",
  ]
  tab.type("Last day", "2027-05-09")
  expect texts(tab, ".what")[1] == "Put it up later: 8 Apr – 9 May 2027 (32 days)"
}
