import ./fixtures { today }
import ./item { OpeningId }
import ./sample { sample_register }

expect read_backup(write_backup(sample_register(today))) == sample_register(today)
expect read_backup(write_backup(Register())) == Register()
expect read_backup(`{}`) is none

test "a backup whose records don't agree is refused" {
  var damaged = sample_register(today)
  match each(0..6) {
    0 => damaged.lighting.cases.clear()
    1 => damaged.exhibitions.clear()
    2 => damaged.items[1].id = damaged.items[0].id
    3 => damaged.items[0].showings[0].opening = OpeningId(9)
    4 => damaged.items[0].showings[0].period.first -= 1
    else => damaged.items[0].showings[1] = damaged.items[0].showings[0]
  }

  expect read_backup(write_backup(damaged)) is none
}
