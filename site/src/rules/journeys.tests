import ./fixtures { bright, day, dim, loft, pier, showing, three_places, today, vault }

const at_home = showing(dim, "2027-04-01", "2027-04-10")

// The days that each short journey has, and those that it needs.
fn shortfalls(showings: [Showing], on: Day = today) -> List<(Int, Int)> {
  short_journeys(three_places(), showings, on)
    .map(it => (it.free_days(), it.needed_days(three_places())))
}

test "a journey needs both places' travel days, in whatever order the showings are kept" {
  var tour: List<Showing> = [
    at_home,
    showing(vault, "2027-04-13", "2027-04-30"),
    showing(pier, "2027-05-01", "2027-05-02"),
    showing(loft, "2027-05-07", "2027-05-10"),
    showing(bright, "2027-05-13", "2027-05-20"),
    showing(dim, "2027-05-21", "2027-05-22"),
  ]
  if each(false, true) { tour.reverse() }
  expect shortfalls(tour).sorted() == [(2, 3), (4, 5)]
}

test "a journey is judged until its later showing has begun" {
  both = [at_home, showing(vault, "2027-04-11", "2027-04-30")]
  expect shortfalls(both, on: day("2027-04-11")) == [(0, 3)]
  expect shortfalls(both, on: day("2027-04-12")).is_empty()
}

test "a loan that's split in two has one journey out" {
  expect shortfalls([
    at_home,
    showing(vault, "2027-04-11", "2027-04-11"),
    showing(pier, "2027-04-12", "2027-04-30"),
  ]) == [(0, 3)]
}
