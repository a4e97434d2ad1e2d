import test_tabs { css, open_tab, wait }
import ../rules/fixtures {
  bright, dim, herbal, heron, lender, museum, reading, retired, roses, separate_shows, showing,
  turned_monthly, unmeasured, vault,
}
import ../rules/item { Item, ItemId }
import ../visits { open_with, texts }

with test_tabs

test "a first visit has the sample, whose one excess is mended by a dimmer case" {
  tab = open_tab("/")
  expect texts(tab, ".stats dd") == ["4", "7", "1", "1"]
  expect texts(tab, ".schedule a").first() == "Court Mantua"
  tab.click("Find a remedy")
  expect tab.is_disabled("Save")
  tab.click(css(".what", text: "Dimmer case: Curtained alcove"))
  tab.click("Save")
  expect texts(tab, ".stats dd") == ["4", "7", "1", "0"]
  expect texts(tab, ".attention a") == ["Fern, a Cyanotype"]
}

test "a reading clears the concerns that came from its absence, but not a past excess" {
  tab = open_with(
    museum([
      heron([showing(unmeasured, "2027-04-01", "2027-04-20")]),
      herbal([showing(bright, "2027-01-01", "2027-01-22", opening: roses)]),
    ]),
    "/",
  )
  expect texts(tab, ".attention small") == [
    "Spring would leave it 10,000 lx·h over its allowance in the span 1 Apr 2027 – 31 Mar 2028.",
    "Past showings have left the opening Roses 2,000 lx·h over its allowance in the span 1 Jan 2027 – 1 Jan 2028.",
    "Unmeasured has no reading for 20 days of its showing, so that light is assumed.",
  ]
  tab.click("Add a reading")
  tab.type("Brightness in lux", "50")
  tab.click("Save")
  tab.click("Confirm")
  expect texts(tab, ".attention a") == ["Herbal"]
}

test "a page that's left open overnight moves on to the new day" {
  tab = open_with(museum([heron([showing(bright, "2027-03-02", "2027-03-03")])]), "/")
  expect texts(tab, ".stats dd") == ["0", "1", "0", "0"]
  wait(16h)
  expect texts(tab, ".stats dd") == ["1", "0", "0", "0"]
}

test "an empty register says how to begin" {
  expect open_with(museum([]), "/").is_visible("There are no objects yet")
}

test "the timeline shows the years that are asked for" {
  tab = open_with(
    museum([
      heron([
        showing(bright, "2019-01-01", "2019-01-10"),
        showing(bright, "2025-01-01", "2025-01-10"),
      ]),
    ]),
    "/",
  )
  expect tab.count(css(".bar")) == 1
  tab.click("15 years")

  // The case's readings begin in 2020, so the earlier showing is hatched too.
  expect tab.count(css(".bar.received")) == 2 and tab.count(css(".bar.assumed")) == 1
  tab.click("2 years")
  expect tab.count(css(".bar")) == 0
}

test "the timeline has 25 objects at most, and links to the rest if there are more" {
  (count, links): (Int, List<Text>) = each((25, []), (26, ["See all 26 objects"]))
  tab = open_with(museum(List.filled_by(count, i => Item { ..heron(), id: ItemId(i) })), "/")
  expect tab.count(css(".schedule a")) == 25
  expect texts(tab, `main a[href="/objects"]`) == links
}

test "a short journey is flagged until its later showing has begun" {
  both =
    heron([showing(dim, "2027-02-01", "2027-02-27"), showing(vault, "2027-03-01", "2027-03-10")])
  tab = open_with(lender([both]), "/")
  expect texts(tab, ".attention small") == [
    "Its journey from Show 1 at the museum (1 Feb – 27 Feb 2027) to Show 2 at Harbor (1 Mar – 10 Mar 2027) has 1 day, and needs 3.",
  ]
  wait(16h)
  expect texts(tab, ".attention small").is_empty()
}

test "an excess in other years isn't blamed on the showings of a short journey" {
  item = heron([
    showing(dim, "2027-04-01", "2027-04-10"),
    showing(vault, "2027-04-11", "2027-04-20"),
    showing(bright, "2030-04-01", "2030-05-01"),
  ])
  notices = texts(open_with(lender([item]), "/"), ".attention small")
  expect notices.size == 2 and notices[0].starts_with("Show 3 would leave it 1,000 lx·h over")
}

test "the timeline names its first and last years where there's room" {
  set_time_limit(120s)
  tab = open_with(museum([heron()]), "/")
  tab.resize(1280, 800)
  labels = ["2 years", "5 years", "15 years"].map(reach => {
    tab.click(reach)
    texts(tab, ".axis span").join(" ")
  })

  expect labels
    == ["2026 Jul 2027 Jul 2028", "2024 2025 2026 2027 2028 2029", "2017 2020 2025 2030 2032"]

  // On a phone, 2030 is too near the end for another year to follow it.
  tab.resize(360, 740)
  expect tab.is_visible(css(".first-year span")) and not tab.is_visible(css(".last-year span"))
}

const outlasts = "Its showing in Show 1 runs past the last day in use of Unmeasured, and that light is still counted."

test "a showing past its case's last day is flagged, and only the days in use need a reading" {
  (last_day, notices, buttons): (Str, List<Text>, List<Text>) = each(
    (
      "2027-03-31",
      ["Unmeasured has no reading for 10 days of its showing, so that light is assumed."],
      ["Add a reading"],
    ),
    (
      "2027-03-30",
      [outlasts, "Unmeasured has no reading for 9 days of its showing, so that light is assumed."],
      ["Find a remedy", "Add a reading"],
    ),
    ("2027-03-21", [outlasts], ["Find a remedy"]),
  )
  booked = separate_shows([heron([showing(unmeasured, "2027-03-22", "2027-03-31")])])
  tab = open_with(retired(booked, unmeasured, last_day), "/")
  expect texts(tab, ".attention small") == notices and texts(tab, ".attention button") == buttons
  tab.visit("/objects/1")
  expect texts(tab, ".dose, .dose + .warning") == ["20,000 lx·h", "10 days assumed"]
}

test "an object that's on show in a retired case is moved from today, and keeps its past light" {
  on_show = separate_shows([heron([showing(bright, "2027-02-19", "2027-03-10")])])
  tab = open_with(retired(on_show, bright, "2027-02-20"), "/")
  tab.click("Find a remedy")
  expect tab.is_visible("Choose another case, since Bright isn't in use on those days.")
  tab.type("Display case", "Dim · 25 lux")
  tab.click("Save")
  expect texts(tab, ".attention li").is_empty()
  tab.visit("/cases/1")
  expect texts(tab, ".dose") == ["10,000 lx·h"]
  expect tab.has_text(css("main"), "Showings still count their light after its last day.")
}

test "a book with one of its 180 openings over is flagged without a freeze" {
  set_time_limit(120s)
  var saved = turned_monthly("2026-12-31")
  saved.lighting.cases[1].readings.push(reading(3, "2026-12-02", "2039-12-31", 110))
  expect texts(open_with(saved, each("/", "/objects/2")), ".attention small") == [
    "Past showings have left the opening Page 180 1,000 lx·h over its allowance in the span 2 Dec 2026 – 2 Dec 2031.",
  ]
}
