import ./calendar { Period }
import ./fixtures {
  bright, day, dim, herbal, heron, loft, pier, roses, showing, spring, three_cases, three_places,
  today, tulips, unmeasured, vault,
}

fn may_add(take item: Item, added: Showing) -> Bool {
  before = copy item.showings
  item.showings.push(added)
  allows(three_cases(), before, item, today)
}

test "a span that holds past light, the new showing and a future booking has to fit" {
  item = heron([
    showing(bright, "2026-10-01", "2026-10-10"),
    showing(bright, "2027-09-01", "2027-09-10"),
  ])
  expect may_add(item, showing(bright, "2027-04-01", "2027-04-10"))
  expect not may_add(item, showing(bright, "2027-04-01", "2027-04-11"))
}

test "a fresh opening is refused once the binding has had enough" {
  book = herbal([showing(bright, "2027-01-01", "2027-01-20", opening: roses)])
  expect not may_add(book, showing(bright, "2027-04-01", "2027-04-01", opening: roses))
  expect may_add(book, showing(bright, "2027-04-01", "2027-04-15", opening: tulips))
  expect not may_add(book, showing(bright, "2027-04-01", "2027-04-16", opening: tulips))
}

test "an object can't be in two places on one day" {
  item = heron([showing(dim, "2027-04-01", "2027-04-10")])
  expect not may_add(item, showing(bright, "2027-04-10", "2027-04-11"))
  expect may_add(item, showing(bright, "2027-04-11", "2027-04-12"))
}

type Spot = in_bright | in_dim | in_unmeasured
type Length = Int where 1 <= it <= 25
data Stay { rest: u8, days: Length, spot: Spot }

test "the rule agrees with adding up every span by hand" (stays: [Stay; 4], which: u8) {
  var showings = List<Showing>(), daily = List.filled(366, 0)
  for stay in stays {
    (case, lux_hours) = [(bright, 1000), (dim, 250), (unmeasured, 2000)][Int(stay.spot)]
    daily.grow_by(stay.rest, 0)
    first = today + daily.size
    showings.push(Showing {
      exhibition: spring,
      case,
      period: Period { first, last: first + stay.days - 1 },
    })

    daily.grow_by(stay.days, lux_hours)
  }

  daily.grow_by(366, 0)
  added = showings.remove(which % 4)
  var fits = true
  for first in added.period.first - today - 365..=added.period.last - today {
    if daily[first..first + 366].sum() > 30_000 { fits = false }
  }

  expect may_add(heron(showings), added) == fits
}

fn may_change(before: [Showing], take after: List<Showing>) -> Bool {
  allows(three_places(), before, heron(after), today)
}

test "a showing keeps clear of the journey from the one before it, and to the one after" {
  loan = showing(vault, "2027-04-11", "2027-04-20")
  allowed = ["2027-04-07", "2027-04-08", "2027-04-23", "2027-04-24"].map(on => {
    may_change([loan], [loan, showing(dim, on, on)])
  })

  expect allowed == [true, false, false, true]
}

test "a past showing may leave a journey short, but not with a day from today on" {
  booked = showing(dim, "2027-03-02", "2027-03-10")
  expect may_change([booked], [booked, showing(vault, "2027-02-20", "2027-02-28")])
  expect not may_change([booked], [booked, showing(vault, "2027-02-20", "2027-03-01")])
}

test "the journey to a showing that began before today isn't judged" {
  loan = showing(vault, "2027-02-20", "2027-02-27")
  expect may_change([loan], [loan, showing(dim, "2027-02-28", "2027-03-10")])
  expect not may_change([loan], [loan, showing(dim, "2027-03-01", "2027-03-10")])
}

test "a short journey's showings can change in any way that takes no more of its days" {
  home = showing(dim, "2027-04-01", "2027-04-10")
  allowed = [
    showing(vault, "2027-04-13", "2027-04-25"),
    showing(pier, "2027-04-12", "2027-04-20"),
    showing(vault, "2027-04-11", "2027-04-20"),
    showing(loft, "2027-04-12", "2027-04-20"),
  ].map(it => may_change([home, showing(vault, "2027-04-12", "2027-04-20")], [home, it]))
  expect allowed == [true, true, false, false]
}
