import ./calendar { Period }
import ./fixtures { bright, dim, heron, showing, three_cases, today, unmeasured }
import ./objections { allows }

const july = showing(bright, "2027-07-01", "2027-07-20")

test "an extension gives way to a later booking" {
  item = heron([showing(bright, "2027-04-01", "2027-04-30"), july])
  expect shortened(three_cases(), item, [july], today).showings
    == [showing(bright, "2027-04-01", "2027-04-10"), july]
}

test "after a correction, the latest booking gives way" {
  april = showing(bright, "2027-04-01", "2027-04-25")
  item = heron([april, july])
  expect shortened(three_cases(), item, item.showings, today).showings
    == [april, showing(bright, "2027-07-01", "2027-07-05")]
}

test "a showing that opens earlier waits until its object is free" {
  item = heron([july, showing(dim, "2027-07-10", "2027-07-31")])
  expect shortened(three_cases(), item, [july], today).showings
    == [july, showing(dim, "2027-07-21", "2027-07-31")]
}

test "all that's left of the plans fits, and the past is as it was" (stays: [(u8, u8); 4]) {
  var item = heron(), first = today - 60
  for (rest, days) in stays {
    first += rest % 60
    case = [bright, dim, unmeasured][days % 3]
    item.showings.push(Showing { ..july, case, period: Period { first, last: first + days % 40 } })
    first += days % 40 + 1
  }

  past = item.showings.filter_map(it => it.before(today))
  cut = shortened(three_cases(), item, item.showings, today)
  expect cut.showings.filter_map(it => it.before(today)) == past
  expect allows(three_cases(), past, cut, today)
}
