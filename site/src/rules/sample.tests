import ./fixtures { today }
import ./journeys { short_journeys }
import ./rest { Trial }
import ./summary { State, summarize }

test "the sample has an object in each state, on any day of the week" {
  day = today + each(0..7)
  museum = sample_register(day)
  states = museum.items.map(it => summarize(museum.lighting, it, Trial {}, day).state)
  expect [Piece.mantua, Piece.heron, Piece.moon, Piece.chintz, Piece.boats].map(
    it => states[Int(it)]
  ) == State.all
  expect states.count(it => it == :over) == 1
}

test "the sample has one loan, which is counted at 63 hours a week and has time to travel" {
  museum = sample_register(today + each(0..7))
  loans = museum.bookings().filter(it => museum.lighting.place_of(it.showing.case) is not none)
  expect loans.map(it => museum.lighting.dose_during(it.showing.case, it.showing.period) / 100)
    == [10 * 63 * 50]
  expect museum.items.all(it => short_journeys(museum.lighting, it.showings, today).is_empty())
}
