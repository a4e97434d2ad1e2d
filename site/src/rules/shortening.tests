import ./calendar { Period }
import ./fixtures {
  bright, dim, herbal, heron, museum, period, retired, roses, showing, three_cases, today,
  unmeasured,
}
import ./item { ExhibitionId }
import ./objections { allows }

const july = showing(bright, "2027-07-01", "2027-07-20")

test "an extension gives way to a later booking" {
  item = heron([showing(bright, "2027-04-01", "2027-04-30"), july])
  expect shortened(three_cases(), item, [july], today).showings
    == [showing(bright, "2027-04-01", "2027-04-10"), july]
}

test "after a correction, the latest booking gives way" {
  april = showing(bright, "2027-04-01", "2027-04-25")
  item = heron([april, july])
  expect shortened(three_cases(), item, item.showings, today).showings
    == [april, showing(bright, "2027-07-01", "2027-07-05")]
}

test "a showing that opens earlier waits until its object is free" {
  item = heron([july, showing(dim, "2027-07-10", "2027-07-31")])
  expect shortened(three_cases(), item, [july], today).showings
    == [july, showing(dim, "2027-07-21", "2027-07-31")]
}

fn in_summer(booked: Showing) -> Showing { Showing { ..booked, exhibition: ExhibitionId(2) } }

test "opening before another booking doesn't cost a showing the days that it had" {
  march = in_summer(showing(dim, "2027-03-10", "2027-03-20"))
  item = heron([showing(dim, "2027-03-08", "2027-04-30"), march])
  expect shortened(
    three_cases(),
    item,
    [march, showing(dim, "2027-04-01", "2027-04-30")],
    today,
  ).showings == [march, showing(dim, "2027-03-21", "2027-04-30")]
}

test "a showing keeps the days that it had, even if there are more beyond another booking" {
  may = in_summer(showing(dim, "2027-05-05", "2027-05-10"))
  item = heron([showing(dim, "2027-04-01", "2027-07-31"), may])
  expect shortened(
    three_cases(),
    item,
    [showing(dim, "2027-04-01", "2027-04-30"), may],
    today,
  ).showings == [showing(dim, "2027-04-01", "2027-05-04"), may]
}

test "a postponed showing gets the longest run of its new dates" {
  may = in_summer(showing(dim, "2027-05-01", "2027-05-02"))
  item = heron([showing(dim, "2027-04-26", "2027-05-25"), may])
  expect shortened(
    three_cases(),
    item,
    [showing(dim, "2027-04-01", "2027-04-30"), may],
    today,
  ).showings == [may, showing(dim, "2027-05-03", "2027-05-25")]
}

test "a later showing isn't cut for days that an earlier one loses" {
  var lighting = three_cases()
  lighting.cases[0].readings[0].lux = 300
  next_year = showing(dim, "2028-04-15", "2028-04-24")
  item = heron([showing(bright, "2027-04-01", "2027-04-30"), next_year])
  expect shortened(lighting, item, item.showings, today).showings
    == [showing(bright, "2027-04-01", "2027-04-10"), next_year]
}

test "opening earlier doesn't take a showing ahead of one that came before it" {
  march = in_summer(showing(bright, "2027-03-10", "2027-03-29"))
  booked = [march, showing(bright, "2027-04-01", "2027-04-20")]
  item = heron([showing(bright, "2027-03-05", "2027-04-20"), march])
  expect shortened(three_cases(), item, booked, today).showings
    == [march, showing(bright, "2027-04-01", "2027-04-10")]
}

test "a showing that's under way stays one showing" {
  item = heron([showing(bright, "2027-02-19", "2027-03-31")])
  expect shortened(three_cases(), item, item.showings, today).showings
    == [showing(bright, "2027-02-19", "2027-03-20")]
}

test "a spent object comes off show before its next open day, and doesn't go back on" {
  var lighting = three_cases()
  lighting.hours.first_week[0] = 0
  last_year = in_summer(showing(unmeasured, "2026-03-05", "2026-03-21"))
  item = heron([last_year, showing(bright, "2027-02-27", "2027-03-31")])
  expect shortened(lighting, item, item.showings, today).showings
    == [last_year, showing(bright, "2027-02-27", "2027-03-01")]
}

test "all that's left of the plans fits, and the past is as it was" (stays: [(u8, u8); 4]) {
  var item = heron(), first = today - 60
  for (rest, days) in stays {
    first += rest % 60
    case = [bright, dim, unmeasured][days % 3]
    item.showings.push(Showing { ..july, case, period: Period { first, last: first + days % 40 } })
    first += days % 40 + 1
  }

  past = item.showings.filter_map(it => it.before(today))
  cut = shortened(three_cases(), item, item.showings, today)
  expect cut.showings.filter_map(it => it.before(today)) == past
  expect allows(three_cases(), past, cut, today)
}

// The span that ends on 1 April 2027 has 31,000 lux hours, and each later one has less.
const a_year_before = in_summer(showing(unmeasured, "2026-04-01", "2026-04-15"))

test "booked days that are over stay, and are lengthened in the spans that have room" {
  booked = showing(bright, "2027-04-01", "2027-04-20")
  item = heron([a_year_before, showing(bright, "2027-03-25", "2027-05-20")])
  expect shortened(three_cases(), item, [a_year_before, booked], today, cuts: :new_days).showings
    == [a_year_before, showing(bright, "2027-04-01", "2027-04-30")]
}

test "booked days that are over can begin sooner, in the spans that have room" {
  a_year_after = in_summer(showing(unmeasured, "2028-04-06", "2028-04-20"))
  booked = showing(bright, "2027-04-01", "2027-04-20")
  item = heron([showing(bright, "2027-03-05", "2027-04-25"), a_year_after])
  expect shortened(three_cases(), item, [booked, a_year_after], today, cuts: :new_days).showings
    == [showing(bright, "2027-03-22", "2027-04-20"), a_year_after]
}

test "booked days after a case's last are kept, but aren't added to or joined up with" {
  (last_day, kept) = each(
    ("2027-04-05", period("2027-04-11", "2027-04-20")),
    ("2027-04-09", period("2027-04-11", "2027-04-20")),
    ("2027-04-10", period("2027-04-01", "2027-04-20")),
    ("2027-04-25", period("2027-04-01", "2027-04-25")),
  )
  booked = showing(bright, "2027-04-11", "2027-04-20")
  item = heron([showing(bright, "2027-04-01", "2027-05-10")])
  cuts = each(Cuts.all)
  lighting = retired(museum([]), bright, last_day).lighting
  expect shortened(lighting, item, [booked], today, cuts: cuts).showings == [booked.during(kept)]
}

test "a book's booked days don't become new ones when it's said where it lies open" {
  booked = showing(bright, "2027-04-01", "2027-04-30")
  book = herbal([Showing { ..booked, opening: roses }])
  lighting = retired(museum([]), bright, "2027-04-10").lighting
  expect shortened(lighting, book, [booked], today).showings
    == [showing(bright, "2027-04-01", "2027-04-20", opening: roses)]
}

test "a showing that has moved by itself can keep its booked days after its case's last" {
  booked = showing(bright, "2027-04-01", "2027-04-20")
  item = heron([showing(bright, "2027-04-06", "2027-04-25"), july])
  lighting = retired(museum([]), bright, "2027-04-10").lighting
  expect shortened(lighting, item, [booked, july], today).showings
    == [showing(bright, "2027-04-06", "2027-04-15"), july]
}

test "an extension with room isn't cut for its case's last day, even if its booked days are over" {
  booked = showing(bright, "2027-04-01", "2027-04-20")
  item = heron([a_year_before, showing(bright, "2027-04-01", "2027-04-25")])
  lighting = retired(museum([]), bright, "2027-04-20").lighting
  expect shortened(lighting, item, [a_year_before, booked], today, cuts: :new_days) == item
}
