import test_tabs { BrowserTab, css }
import ../rules/fixtures {
  bright, dim, egret, herbal, heron, museum, period, pier, retired, roses, separate_shows, showing,
  tulips, vault, with_venues,
}
import ../rules/item { ExhibitionId, Item, ItemId, Showing }
import ../rules/register { Exhibition, Register }
import ../visits { open_with, redate, texts }

with test_tabs

const april = museum([
  herbal([
    showing(dim, "2027-04-01", "2027-04-15", opening: roses),
    showing(dim, "2027-04-16", "2027-04-30", opening: tulips),
  ]),
  heron([showing(bright, "2027-04-04", "2027-04-30")]),
  egret([showing(bright, "2027-04-01", "2027-04-29")]),
])

test "an extension lists every object that stays on, and takes one off when its light runs out" {
  tab = open_with(april, "/exhibitions/1")
  tab.click("Extend or edit")
  tab.click("2 weeks")
  tab.click("Save")
  expect texts(tab, ".review li strong") == ["Heron", "Herbal"]
  expect texts(tab, ".change") == [
    "Fullest span: 27,000 lx·h → 41,000 lx·h",
    "Binding · Fullest span: 7,500 lx·h → 11,000 lx·h",
    "Tulips · Fullest span: 3,750 lx·h → 7,250 lx·h",
  ]
  expect texts(tab, ".review button") == ["Go back", "Shorten and save"]
  tab.click("Shorten and save")
  expect texts(tab, "hgroup p") == ["1 Apr – 14 May 2027 · 440 h of light Planned"]
  expect texts(tab, ".dates")
    == ["1 Apr – 15 Apr 2027", "1 Apr – 29 Apr 2027", "4 Apr – 3 May 2027", "16 Apr – 14 May 2027"]
}

test "an extension can't keep an object that's due somewhere else" {
  summer = Exhibition {
    id: ExhibitionId(2),
    title: "Summer",
    period: period("2027-05-05", "2027-05-10"),
  }

  var saved = museum([
    heron([
      showing(dim, "2027-04-01", "2027-04-30"),
      Showing { exhibition: summer.id, case: dim, period: summer.period },
    ]),
  ])
  saved.exhibitions.push(summer)
  tab = open_with(saved, "/exhibitions/1")
  tab.click("Extend or edit")
  tab.click("1 week")
  tab.click("Save")
  expect tab.is_visible("It would be in both Spring and Summer on 5 May 2027.")
  expect texts(tab, ".cut") == ["To fit: shorten its showing in Spring to 1 Apr – 4 May 2027."]
}

test "each bar lies along its own days" {
  tab = open_with(april, "/exhibitions/1")
  lane = tab.bounding_boxes(css(".lane"))[0]
  days = tab.bounding_boxes(css(".bar")).map(bar => {
    (((bar.x - lane.x) * 30.0 / lane.width).round(), (bar.width * 30.0 / lane.width).round())
  })

  expect days == [(0.0, 15.0), (15.0, 15.0), (3.0, 27.0), (0.0, 29.0)]
}

test "an exhibition is added, and deleting one frees its objects" {
  tab = open_with(april, "/exhibitions")
  tab.click("Add an exhibition")
  tab.type("Title", "Now")
  tab.double_click("Save")
  expect texts(tab, "tbody .badge") == ["Planned", "Open"]
  expect texts(tab, ".lineup") == ["3 objects", "0 objects"]
  tab.click("Spring")
  tab.click("Delete")
  tab.click("Delete it")
  expect texts(tab, "tbody a") == ["Now"]
  tab.visit("/objects")
  expect texts(tab, ".percent") == ["0%", "0%", "0%"]
}

test "an exhibition gives the hours of each place that it uses, and its showings name their venue" {
  tour: List<Showing> = [
    showing(pier, "2027-04-01", "2027-04-05"),
    showing(vault, "2027-04-06", "2027-04-10"),
    showing(dim, "2027-04-20", "2027-04-30"),
  ]
  (stops, lit) = each(
    (0, "300 h of light"),
    (2, "360 h of light at Harbor"),
    (3, "360 h of light at Harbor · 300 h of light at the museum"),
  )
  saved = with_venues(museum([heron(tour[..stops])]))
  tab = open_with(saved, "/exhibitions/1")
  expect texts(tab, "hgroup p") == ["1 Apr – 30 Apr 2027 · {lit} Planned"]
  expect texts(tab, `td a[href^="/cases"]`).join(", ")
    == ["Pier at Harbor", "Vault at Harbor", "Dim"][..stops].join(", ")
}

test "a moved showing is cut to the days when its case is still in use" {
  booked =
    heron([showing(bright, "2027-03-02", "2027-03-21"), showing(dim, "2027-04-11", "2027-04-15")])
  tab = redate(retired(separate_shows([booked]), bright, "2027-04-10"), "2027-04-06", "2027-04-25")
  tab.click("Shorten and save")
  tab.visit("/objects/1")
  expect texts(tab, ".dates") == ["6 Apr – 10 Apr 2027", "11 Apr – 15 Apr 2027"]
  expect texts(tab, `td a[href^="/cases"]`) == ["Bright", "Dim"]
}

test "an extension that's cut ends by its case's last day, and one that fits is only flagged" {
  (closes, way, dates, dose, flags) = each(
    ("2027-05-10", "Shorten and save", "1 Apr – 20 Apr 2027", "20,000 lx·h", 0),
    ("2027-04-25", "Confirm", "1 Apr – 25 Apr 2027", "25,000 lx·h", 1),
  )
  booked = heron([showing(bright, "2027-04-01", "2027-04-10")])
  tab = redate(retired(separate_shows([booked]), bright, "2027-04-20"), "2027-04-01", closes)
  expect texts(tab, ".review button") == ["Go back", way]
  tab.click(way)
  tab.visit("/objects/1")
  expect texts(tab, ".dates") == [dates] and texts(tab, ".dose") == [dose]
  expect tab.count(css(".attention li")) == flags
}

test "a rotation moves with its exhibition's opening day, though the length changes" {
  (opens, closes, dates, doses): (Str, Str, List<Text>, List<Text>) = each(
    (
      "2027-07-01",
      "2027-09-30",
      ["1 Jul – 14 Aug 2027", "15 Aug – 30 Sep 2027"],
      ["11,250 lx·h", "11,750 lx·h"],
    ),
    (
      "2027-03-15",
      "2027-05-31",
      ["15 Mar – 28 Apr 2027", "29 Apr – 31 May 2027"],
      ["11,250 lx·h", "8,250 lx·h"],
    ),
    ("2027-07-01", "2027-07-31", ["1 Jul – 31 Jul 2027"], ["7,750 lx·h"]),
    (
      "2027-04-01",
      "2027-07-31",
      ["1 Apr – 15 May 2027", "16 May – 31 Jul 2027"],
      ["11,250 lx·h", "19,250 lx·h"],
    ),
  )
  var saved = museum([
    heron([showing(dim, "2027-04-01", "2027-05-15")]),
    egret([showing(dim, "2027-05-16", "2027-06-30")]),
  ])
  saved.exhibitions[0].period = period("2027-04-01", "2027-06-30")
  tab = redate(saved, opens, closes)
  tab.click("Confirm")
  expect texts(tab, `td a[href^="/objects"]`).join(" ")
    == ["Heron", "Egret"][..dates.size].join(" ")
  expect texts(tab, ".dates") == dates and texts(tab, ".dose") == doses
}
