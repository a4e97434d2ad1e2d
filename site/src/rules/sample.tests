import ./fixtures { today }
import ./rest { Trial }
import ./summary { State, summarize }

test "the sample has an object in each state, on any day of the week" {
  day = today + each(0..7)
  museum = sample_register(day)
  states = museum.items.map(it => summarize(museum.lighting, it, Trial {}, day).state)
  expect [Piece.mantua, Piece.heron, Piece.moon, Piece.chintz, Piece.boats].map(
    it => states[Int(it)]
  ) == State.all
  expect states.count(it => it == :over) == 1
}
