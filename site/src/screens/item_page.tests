import test_tabs { BrowserTab, css, open_tab }
import ../rules/fixtures {
  bright, dim, egret, herbal, heron, lender, museum, roses, showing, tulips, unmeasured, vault,
}
import ../visits { open_with, texts }

with test_tabs

// How high a shape in the chart reaches, as a percentage of the chart's height.
fn peak(tab: BrowserTab, shape: Str) -> Text {
  points = tab.attribute(css(shape), "points") else panic("no shape")
  heights = points.words().list().filter_map(point => (try point.cut(',').1).to_float())
  (100.0 - (heights.min() else 100.0)).to_fixed(0)
}

fn when_it_can_go(tab: BrowserTab) -> Text { texts(tab, ".ready p")[0] }

test "an object's page totals its past and planned light, and says what's assumed" {
  item = heron([
    showing(unmeasured, "2027-01-01", "2027-01-03"),
    showing(bright, "2027-04-01", "2027-04-12"),
  ])
  tab = open_with(museum([item]), "/objects/1")
  expect texts(tab, ".stats dd") == ["6,000 lx·h", "12,000 lx·h", "12,000 lx·h"]
  expect texts(tab, "figcaption") == ["18,000 lx·h in the span 1 Jan 2027 – 1 Jan 2028"]
  expect texts(tab, ".dates") == ["1 Jan – 3 Jan 2027", "1 Apr – 12 Apr 2027"]
  expect texts(tab, ".dose") == ["6,000 lx·h", "12,000 lx·h"]
  expect texts(tab, "td .warning") == ["3 days assumed"]

  // The chart is 36,000 lux hours high, so the allowance is at 83%.
  expect [".past", ".total", ".excess"].map(it => peak(tab, it)) == ["17", "50", "83"]
  expect [".bar.received", ".bar.planned", ".bar.assumed"].all(it => tab.count(css(it)) == 1)
}

test "an excess rises above the allowance's line" {
  tab = open_with(museum([heron([showing(unmeasured, "2027-04-01", "2027-04-30")])]), "/objects/1")
  expect texts(tab, ".stats .danger") == ["30,000 lx·h"]
  expect peak(tab, ".excess") == "83"
  expect (tab.attribute(css(".limit"), "style") else "").contains("41.66")
}

test "an excess in a span that has ended is still told" {
  tab = open_with(museum([heron([showing(bright, "2021-01-01", "2021-01-31")])]), "/objects/1")
  expect texts(tab, ".alert")
    == ["It was 1,000 lx·h over its allowance in the span 1 Jan 2021 – 1 Jan 2022."]
}

test "a book has a total for its binding and for each opening" {
  book = herbal([
    showing(bright, "2027-01-01", "2027-01-05", opening: roses),
    showing(dim, "2027-04-01", "2027-04-08", opening: tulips),
  ])
  tab = open_with(museum([book]), "/objects/2")
  expect texts(tab, "[role=tab]") == ["Binding 20%", "Roses 25%", "Tulips 10%"]
  expect texts(tab, ".stats dd") == ["5,000 lx·h", "2,000 lx·h", "28,000 lx·h"]
  tab.click("Tulips 10%")
  expect texts(tab, ".stats dd") == ["0 lx·h", "2,000 lx·h", "18,000 lx·h"]
}

test "an object that has gone says so" {
  expect open_with(museum([]), "/objects/1").is_visible("That isn't in the register")
}

test "a meter's bars are the received and planned shares of the allowance" {
  item = heron([
    showing(bright, "2027-01-01", "2027-01-06"),
    showing(bright, "2027-04-01", "2027-04-15"),
  ])
  tab = open_with(museum([item]), "/objects/1")
  [whole, received, planned] = [".track", ".track .received", ".track .planned"].map(
    it => tab.bounding_boxes(css(it))[0].width
  ) else panic("three widths")
  expect ((received * 100.0 / whole).round(), (planned * 100.0 / whole).round()) == (20.0, 50.0)
}

test "pointing at the chart totals the span that ends on that day" {
  tab = open_with(museum([heron([showing(bright, "2027-03-01", "2027-03-14")])]), "/objects/1")

  // The chart has a margin of 30 days, the 14 on show, a span of 366, and another margin.
  day_width = tab.bounding_box(css(".plot")).width / 441.0
  tab.point_at(css(".plot"), day_width * 34.5, 20.0)
  expect texts(tab, "figcaption") == ["5,000 lx·h in the span 5 Mar 2026 – 5 Mar 2027"]
}

test "companions are listed with their own light" {
  companion = egret([showing(bright, "2027-01-01", "2027-01-03")])
  tab = open_with(museum([heron(), herbal(), companion]), "/objects/1")
  expect texts(tab, ".list a") == ["Egret"] and texts(tab, ".list .percent") == ["10%"]
}

test "each opening says when it can be shown" {
  tab = open_with(
    museum([herbal([showing(bright, "2027-01-01", "2027-01-20", opening: roses)])]),
    "/objects/2",
  )
  tab.type("Weeks on show", "2")
  tab.press("enter")
  expect texts(tab, ".next") == ["Today"]
  tab.click("Roses 100%")
  expect texts(tab, ".next") == ["2 Jan 2028"]
}

test "the sample herbal's binding names the opening that can be shown soonest" {
  tab = open_tab("/objects/11")
  expect when_it_can_go(tab) == "Can go on show: 26 Apr 2027, open at Poppy, 90v–91r"
  tab.click("Poppy, 90v–91r 0%")
  expect when_it_can_go(tab) == "Can go on show: 26 Apr 2027"
}

test "of openings that tie, the binding names the first in the book's list" {
  var book = herbal([showing(dim, "2027-01-01", "2027-01-02", opening: tulips)])
  first = each("Roses", "Tulips")
  if first == "Tulips" { book.openings.reverse() }
  tab = open_with(museum([book]), "/objects/2")
  tab.type("Weeks on show", "2")
  tab.press("enter")
  expect when_it_can_go(tab) == "Can go on show: Today, open at {first}"
}

test "no opening is named if none could be shown, or the object has none" {
  tab = open_with(museum([heron(), herbal()]), "/objects/2")
  expect when_it_can_go(tab) == "Can go on show: Only shorter or dimmer"
  tab.visit("/objects/1")
  tab.type("Weeks on show", "2")
  tab.press("enter")
  expect when_it_can_go(tab) == "Can go on show: Today"
}

test "the keyboard can pick a day on the chart" {
  tab = open_with(museum([heron([showing(bright, "2027-03-01", "2027-03-14")])]), "/objects/1")
  tab.press_in(css(".plot"), "right")
  expect texts(tab, "figcaption") == ["13,000 lx·h in the span 2 Mar 2027 – 1 Mar 2028"]
  tab.focus("Weeks on show")
  expect texts(tab, "figcaption") == ["14,000 lx·h in the span 1 Mar 2027 – 29 Feb 2028"]
}

test "the keyboard reaches whichever day the pointer does" {
  set_time_limit(120s)
  tab = open_with(museum([heron([showing(bright, "2027-03-01", "2027-03-14")])]), "/objects/1")
  (day, keys): (F64, List<Text>) = each(
    (0.0, ["home", "left"]),
    (32.0, ["home", "pageup", "right", "right"]),
    (409.0, ["end", "pagedown", "left"]),
    (440.0, ["end", "right"]),
  )
  for key in keys { tab.press_in(css(".plot"), key) }
  by_keyboard = texts(tab, "figcaption")
  tab.point_at(css(".plot"), tab.bounding_box(css(".plot")).width * (day + 0.5) / 441.0, 20.0)
  expect texts(tab, "figcaption") == by_keyboard
}

test "an object on loan can go on show once it has had time to come home" {
  tab = open_with(lender([heron([showing(vault, "2027-02-20", "2027-03-10")])]), "/objects/1")
  tab.type("Weeks on show", "1")
  tab.press("enter")
  expect when_it_can_go(tab) == "Can go on show: 14 Mar 2027"
}

test "the chart's vertical scale marks round amounts at their heights" {
  tab = open_with(museum([heron([showing(bright, "2027-03-01", "2027-03-14")])]), "/objects/1")
  expect texts(tab, ".level") == ["0 lx·h", "10,000 lx·h", "20,000 lx·h", "30,000 lx·h"]

  // The chart is 36,000 lux hours high.
  plot = tab.bounding_box(css(".plot"))
  thousands = tab.bounding_boxes(css(".level"))
    .map(it => ((plot.y + plot.height - it.y) * 36.0 / plot.height).round())
  expect thousands == [0.0, 10.0, 20.0, 30.0]
  expect tab.bounding_boxes(css(".level small"))
    .all(it => it.x >= tab.bounding_box(css("figure")).x)
}
