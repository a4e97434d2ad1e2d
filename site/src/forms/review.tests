import test_tabs { BrowserTab, wait }
import ../rules/fixtures {
  bright, dim, heron, lender, museum, museum_around, period, reading, separate_shows, showing,
  vault, with_new_show, with_venues,
}
import ../rules/item { ExhibitionId }
import ../rules/register { Exhibition, Register }
import ../visits {
  begin_booking, correct_reading, download_backup, empty_the_register, open_with, redate,
  restore_backup, texts, try_booking,
}

with test_tabs

fn correct_in(saved: Register, lux: Str) -> BrowserTab {
  tab = open_with(saved, "/cases/1")
  correct_reading(tab, "1 Jan 2020", lux)
  tab
}

// The heron has had 10 days in the bright case, and is booked for 20 more.
fn correct_between_showings(lux: Str) -> BrowserTab {
  item = heron([
    showing(bright, "2027-01-01", "2027-01-10"),
    showing(bright, "2027-04-01", "2027-04-20"),
  ])
  correct_in(museum([item]), lux)
}

test "a correction can shorten the bookings that no longer fit, in one step of Undo" {
  tab = correct_between_showings("200")
  expect texts(tab, ".cut") == ["To fit: shorten its showing in Spring to 1 Apr – 5 Apr 2027."]
  tab.click("Shorten and save")
  expect texts(tab, ".dose") == ["20,000 lx·h", "10,000 lx·h"]
  tab.click("Undo")
  expect texts(tab, ".dose") == ["10,000 lx·h", "20,000 lx·h"]
}

test "a correction can be saved with its bookings left to resolve" {
  tab = correct_between_showings("300")
  expect texts(tab, ".cut") == ["To fit: cancel its showing in Spring, 1 Apr – 20 Apr 2027."]
  tab.click("Save, and resolve later")
  expect texts(tab, ".percent") == ["300%", "300%"]
}

// The heron has one showing in Spring, and another that's an exhibition of its own.
fn booked_twice(in_spring: Showing, other: Showing) -> Register {
  loan = Exhibition { id: ExhibitionId(2), title: "Loan", period: other.period }
  var saved = museum([heron([in_spring])])
  saved.exhibitions.push(loan)
  saved.items[0].add(Showing { ..other, exhibition: loan.id })
  saved
}

test "opening an exhibition before another booking keeps its own month, and any days that have passed" {
  saved =
    booked_twice(showing(dim, "2027-04-01", "2027-04-30"), showing(dim, "2027-03-10", "2027-03-20"))
  (opens, kept) = each(
    ("2027-03-08", "21 Mar – 30 Apr 2027"),
    ("2027-02-25", "25 Feb – 28 Feb 2027 and 21 Mar – 30 Apr 2027"),
  )
  tab = redate(saved, opens, "2027-04-30")
  expect texts(tab, ".cut") == ["To fit: shorten its showing in Spring to {kept}."]
  tab.click("Shorten and save")
  expect texts(tab, ".dates").join(" and ") == kept
}

test "a correction leaves alone a later booking that fits once the earlier one is cut" {
  saved = booked_twice(
    showing(bright, "2027-04-01", "2027-04-30"),
    showing(dim, "2028-04-15", "2028-04-24"),
  )
  tab = correct_in(saved, "300")
  expect texts(tab, ".cut") == ["To fit: shorten its showing in Spring to 1 Apr – 10 Apr 2027."]
  tab.click("Shorten and save")
  tab.visit("/exhibitions/2")
  expect texts(tab, ".dates") == ["15 Apr – 24 Apr 2028"]
}

test "a review that's left open overnight doesn't erase the day that has passed" {
  tab = correct_in(museum([heron([showing(bright, "2027-02-20", "2027-03-10")])]), "400")
  expect texts(tab, ".cut") == ["To fit: shorten its showing in Spring to 20 Feb – 28 Feb 2027."]
  wait(16h)
  tab.click("Shorten and save")
  expect texts(tab, ".dose") == ["19,000 lx·h"]
  expect tab.is_visible("A new day has begun. Look again before you save.")
  tab.click("Save")
  expect texts(tab, ".cut") == ["To fit: shorten its showing in Spring to 20 Feb – 1 Mar 2027."]
  tab.click("Shorten and save")
  expect texts(tab, ".dose") == ["40,000 lx·h"]
}

test "redating a closed exhibition warns of the days that lose light, whatever others gain" {
  (opens, closes, warnings, dates): (Str, Str, List<Text>, Str) = each(
    (
      "2021-01-01",
      "2021-01-20",
      ["This takes 20,000 lx·h of past light off its record, on 1 Jan – 20 Jan 2027."],
      "1 Jan – 20 Jan 2021",
    ),
    (
      "2026-12-27",
      "2027-01-15",
      ["This takes 5,000 lx·h of past light off its record, on 16 Jan – 20 Jan 2027."],
      "27 Dec 2026 – 15 Jan 2027",
    ),
    ("2026-12-27", "2027-01-20", [], "27 Dec 2026 – 20 Jan 2027"),
  )
  saved = museum_around(heron([showing(bright, "2027-01-01", "2027-01-20")]))
  tab = redate(saved, opens, closes)
  expect texts(tab, ".review .warning") == warnings
  tab.click("Confirm")
  expect texts(tab, ".dates") == [dates]
}

const april = showing(bright, "2027-04-01", "2027-04-20")

// Spring runs for as long as the heron's showing in April.
fn with_a_loan(first: Str, last: Str) -> Register {
  var saved = booked_twice(april, showing(bright, first, last))
  saved.exhibitions[0].period = april.period
  saved
}

test "an extension doesn't cut a booking in other years that was left to resolve later" {
  tab = redate(with_a_loan("2030-07-01", "2030-08-09"), "2027-04-01", "2027-05-15")
  expect texts(tab, ".cut") == ["To fit: shorten its showing in Spring to 1 Apr – 30 Apr 2027."]
  tab.click("Shorten and save")
  tab.visit("/objects/1")
  expect texts(tab, ".dates") == ["1 Apr – 30 Apr 2027", "1 Jul – 9 Aug 2030"]
  tab.click("Overview")
  expect texts(tab, ".attention small")
    == ["Loan would leave it 10,000 lx·h over its allowance in the span 1 Jul 2030 – 1 Jul 2031."]
}

test "an extension into a span that's already over gets no days, and takes none" {
  tab = redate(with_a_loan("2027-07-01", "2027-07-30"), "2027-04-01", "2027-04-27")
  tab.click("Shorten and save")
  expect texts(tab, "hgroup p") == ["1 Apr – 27 Apr 2027 · 270 h of light Planned"]
  tab.visit("/objects/1")
  expect texts(tab, ".dates") == ["1 Apr – 20 Apr 2027", "1 Jul – 30 Jul 2027"]
}

test "an extension that fits offers no cut, even to a showing that's over between its ends" {
  var saved = museum([
    heron([
      showing(dim, "2027-04-01", "2027-04-02"),
      showing(bright, "2029-01-01", "2029-02-09"),
      showing(dim, "2030-12-01", "2030-12-02"),
    ]),
  ])
  saved.exhibitions[0].period = period("2027-04-01", "2030-12-02")
  tab = redate(saved, "2027-03-30", "2030-12-04")
  expect texts(tab, ".verdict") == ["It adds no light to the spans that are already over."]
  expect texts(tab, ".review button") == ["Go back", "Confirm"]
}

const at_home = showing(dim, "2027-04-01", "2027-04-10")

test "an extension gives way to the journey to a loan, which stays whole" {
  saved = lender([heron([at_home, showing(vault, "2027-04-21", "2027-04-30")])])
  tab = redate(saved, "2027-04-01", "2027-04-19")
  expect texts(tab, ".review small.danger") == [
    "Its journey from Show 1 at the museum (1 Apr – 19 Apr 2027) to Show 2 at Harbor (21 Apr – 30 Apr 2027) has 1 day, and needs 3.",
  ]
  expect texts(tab, ".review button") == ["Go back", "Shorten and save"]
  tab.click("Shorten and save")
  tab.visit("/objects/1")
  expect texts(tab, ".dates") == ["1 Apr – 17 Apr 2027", "21 Apr – 30 Apr 2027"]
}

// The heron is at home until the 10th, and at Harbor from the 14th.
fn put_harbor_further_off(month: Str) -> BrowserTab {
  both =
    heron([showing(dim, "{month}-01", "{month}-10"), showing(vault, "{month}-14", "{month}-30")])
  tab = open_with(lender([both]), "/venues/1")
  tab.click("Edit")
  tab.type("Travel days", "5")
  tab.click("Save")
  tab
}

const too_short = "Its journey from Show 1 at the museum (1 Apr – 10 Apr 2027) to Show 2 at Harbor (14 Apr – 30 Apr 2027) has 3 days, and needs 5."

test "more travel days list the object whose journey is left short, and offer to shorten" {
  tab = put_harbor_further_off("2027-04")
  expect texts(tab, ".review small.danger") == [too_short]
  expect texts(tab, ".cut") == ["To fit: shorten its showing in Show 2 to 16 Apr – 30 Apr 2027."]
  tab.click("Shorten and save")
  tab.visit("/objects/1")
  expect texts(tab, ".dates") == ["1 Apr – 10 Apr 2027", "16 Apr – 30 Apr 2027"]
  expect texts(tab, ".attention").is_empty()
}

test "a short journey that's left to resolve stays flagged, and its loan can still be extended" {
  set_time_limit(120s)
  tab = put_harbor_further_off("2027-04")
  tab.click("Save, and resolve later")
  tab.click("Overview")
  expect texts(tab, ".attention small") == [too_short]
  tab.reload()
  expect texts(tab, ".attention small") == [too_short]
  backup = download_backup(tab)
  empty_the_register(tab)
  restore_backup(tab, backup.body)
  expect texts(tab, ".attention small") == [too_short]
  tab.visit("/exhibitions/2")
  tab.click("Extend or edit")
  tab.type("Closes", "2027-05-05")
  tab.click("Save")
  expect texts(tab, ".review button") == ["Go back", "Confirm"] and texts(tab, ".cut").is_empty()
  tab.click("Confirm")
  expect texts(tab, ".dates") == ["14 Apr – 5 May 2027"]
}

test "more travel days flag no journey that's over" {
  tab = put_harbor_further_off("2027-01")
  expect texts(tab, "hgroup p") == ["5 travel days"] and texts(tab, ".review").is_empty()
  tab.click("Overview")
  expect texts(tab, ".attention").is_empty()
}

test "a moved case lists a journey that it leaves short, even if the light stays the same" {
  var saved =
    with_venues(separate_shows([heron([at_home, showing(bright, "2027-04-11", "2027-04-20")])]))
  saved.lighting.venues[0].hours = saved.lighting.hours
  tab = open_with(saved, "/cases/1")
  tab.click("Edit")
  tab.type("Place", "Harbor")
  tab.click("Save")
  expect texts(tab, ".review small.danger")[0]
    .ends_with("at Harbor (11 Apr – 20 Apr 2027) has 0 days, and needs 3.")
  expect texts(tab, ".review button") == ["Go back", "Save, and resolve later", "Shorten and save"]
}

test "a past loan is recorded even though it leaves too few days to come home" {
  saved = lender([heron([showing(dim, "2027-03-01", "2027-03-10")])])
  tab = try_booking(saved, "Vault at Harbor · 50 lux", "2027-02-01", "2027-02-27")
  tab.click("Book it")
  expect texts(tab, ".review small.danger")[0].ends_with("has 1 day, and needs 3.")
  expect texts(tab, ".cut") == ["To fit: shorten its showing in Show 1 to 3 Mar – 10 Mar 2027."]
  expect texts(tab, ".review button") == ["Go back", "Save, and resolve later", "Shorten and save"]
}

test "a showing that's corrected to the same length has moved, and gives way to a later booking" {
  var saved = separate_shows([heron([showing(bright, "2027-02-25", "2027-03-06"), april])])
  saved.exhibitions[0].period = period("2027-02-01", "2027-03-31")
  saved.lighting.cases[0].readings = [
    reading(1, "2020-01-01", "2027-02-24", 200),
    reading(2, "2027-02-25", "2039-12-31", 100),
  ]
  (last, excess, kept): (Str, Str, List<Text>) = each(
    ("2027-03-04", "2,000", ["23 Feb – 2 Mar 2027", "1 Apr – 20 Apr 2027"]),
    ("2027-03-05", "3,000", ["23 Feb – 5 Mar 2027", "1 Apr – 17 Apr 2027"]),
  )
  tab = open_with(saved, "/objects/1")
  tab.click("Options for Heron from 25 Feb 2027")
  tab.click("Change")
  tab.click("Also correct the days that have passed")
  tab.type("First day", "2027-02-23")
  tab.type("Last day", last)
  tab.click("Save")
  expect texts(tab, ".review small.danger")
    == ["{excess} lx·h over its allowance in the span 23 Feb 2027 – 23 Feb 2028"]
  tab.click("Shorten and save")
  expect texts(tab, ".dates") == kept
}

test "an extension that clashes on days that have passed can't be saved at all" {
  both =
    heron([showing(bright, "2027-01-01", "2027-01-10"), showing(dim, "2027-01-21", "2027-01-31")])
  tab = redate(separate_shows([both]), "2027-01-01", "2027-01-25")
  expect texts(tab, ".verdict")
    == ["It can't be saved, since an object would be in two places at once."]
  expect tab.is_visible("It would be in both Show 1 and Show 2 on 21 Jan 2027.")
  expect texts(tab, ".review button") == ["Go back"]
}

test "an excess that has been received can only be recorded, and then leaves room for nothing" {
  saved = separate_shows([heron([showing(bright, "2027-01-01", "2027-01-20")])])
  tab = correct_in(with_new_show(saved, "2027-04-01", "2027-04-10"), "200")
  expect texts(tab, ".review small.danger")
    == ["10,000 lx·h over its allowance in the span 1 Jan 2027 – 1 Jan 2028"]
  expect texts(tab, ".verdict")
    == ["The excess is in light that has already been received, so it can only be recorded."]
  tab.click("Confirm")
  tab.visit("/objects/1")
  begin_booking(tab, "New", "Dim · 25 lux")
  expect texts(tab, ".verdict")
    == ["This leaves it 12,500 lx·h over its allowance in the span 1 Jan 2027 – 1 Jan 2028."]
  expect texts(tab, ".offers") == ["No shorter showing, dimmer case or companion would fit"]
  expect tab.is_disabled("Book it")
}
