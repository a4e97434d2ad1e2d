import ./fixtures {
  bright, day, dim, herbal, heron, lender, museum, reading, roses, showing, today, tulips,
  unmeasured, vault,
}
import ./item { ItemId }

const january = showing(bright, "2027-01-01", "2027-01-20")

test "a corrected reading lists the objects that were in the case" {
  elsewhere = Item { ..heron([Showing { ..january, case: dim }]), id: ItemId(9) }
  before = museum([heron([january]), elsewhere, herbal([Showing { ..january, opening: roses }])])
  var after = copy before
  after.lighting.cases[0].readings[0].lux = 120
  found = impacts(before, after, today)
  expect found.map(it => (it.item.title, it.is_over(), it.effects.size))
    == [("Heron", false, 1), ("Herbal", true, 2)]
  effect = found[0].effects[0]
  expect (effect.light_before, effect.after.span.light, effect.lost) == (2_000_000, 2_400_000, none)
}

test "a bright reading affects an object that was in the case during a gap years before" {
  before = museum([heron([Showing { ..january, case: unmeasured }])])
  var after = copy before
  after.lighting.cases[2].readings.push(reading(7, "2030-01-01", "2030-01-01", 300))
  expect impacts(before, after, today).map(it => it.effects[0].after.span.light) == [6_000_000]
}

test "a new allowance is listed, and a new title isn't" {
  before = museum([heron([january])])
  var after = copy before
  after.items[0].title = "Grey Heron"
  expect impacts(before, after, today).is_empty()
  after.items[0].allowance.lux_hours = 19_999
  expect impacts(before, after, today).map(it => it.is_over()) == [true]
}

test "an opening's new span of years is listed only if that opening has showings" {
  before = museum([herbal([Showing { ..january, opening: roses }])])
  (at, listed) = each((0, 1), (1, 0))
  var after = copy before
  after.items[0].openings[at].allowance.years = 2
  expect impacts(before, after, today).size == listed
}

test "lost past light is reported even if the allowance changes too" {
  april = showing(bright, "2027-04-01", "2027-04-05")
  var after = museum([heron([april])])
  after.items[0].allowance.years = 2
  found = impacts(museum([heron([january, april])]), after, today)
  expect found[0].effects[0].lost?.light == 2_000_000
}

test "light that moves to another opening is lost to the first, and not to the binding" {
  at_roses = showing(bright, "2027-02-20", "2027-03-05", opening: roses)
  turned = Showing { ..at_roses, opening: tulips }
  found = impacts(museum([herbal([at_roses])]), museum([herbal([turned])]), today)
  expect found[0].effects.map(it => (it.after.surface.opening, it.lost)) == [
    (some(roses), some(Span { first: day("2027-02-20"), last: day("2027-02-28"), light: 900_000 })),
    (some(tulips), none),
  ]
}

test "hours that move to another weekday are lost to the days that had them" {
  before = museum([heron([january])])
  var after = copy before
  after.lighting.hours.first_week = [4, 16, 10, 10, 10, 10, 10]
  expect impacts(before, after, today)[0].effects[0].lost
    == Span { first: day("2027-01-04"), last: day("2027-01-18"), light: 180_000 }
}

test "a journey that's already short is listed again only if the change touches it" {
  before = lender([
    heron([showing(dim, "2027-04-01", "2027-04-10"), showing(vault, "2027-04-12", "2027-04-12")]),
  ])
  var after = copy before
  after.lighting.cases[1].readings[0].lux = 30
  expect impacts(before, after, today).map(it => it.is_troubled()) == [false]

  // The journey still has one day, but the 13th is another that it needs.
  after.items[0].showings[1].period.last += 1
  expect impacts(before, after, today).map(it => it.journeys.size) == [1]
}
