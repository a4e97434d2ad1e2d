import ./fixtures {
  bright, dim, herbal, heron, lender, loft, museum, pier, retired, roses, showing, three_cases,
  three_places, today, tulips, vault,
}
import ./hours { OpeningHours }
import ./item { ItemId }

const april = showing(bright, "2027-04-01", "2027-04-30")

fn bird(id: Int, set: Str, take showings: List<Showing>) -> Item {
  Item { ..heron(showings), id: ItemId(id), companion_set: set }
}

test "a tired object is offered fewer days, a dimmer case, and only a companion that's rested and free" {
  tired = heron([showing(bright, "2027-01-01", "2027-01-20")])
  rested = bird(5, " birds", [showing(bright, "2025-01-01", "2025-01-30")])
  also_tired = bird(6, "Birds", [showing(bright, "2027-12-01", "2027-12-01")])
  elsewhere = bird(7, "Birds", [showing(dim, "2027-04-30", "2027-04-30")])
  register = museum([tired, rested, also_tired, elsewhere, bird(8, "Fish", [])])
  expect advice_on(register, Booking { item: tired.id, showing: april }, today).offers == [
    offer_of(:leave_early, tired, showing(bright, "2027-04-01", "2027-04-10")),
    offer_of(:join_late, tired, showing(bright, "2027-04-21", "2027-04-30")),
    offer_of(:dimmer_case, tired, Showing { ..april, case: dim }),
    offer_of(:companion, rested, april),
  ]
}

test "an object with no light to spare at either end is offered the days between" {
  tired = heron([
    showing(bright, "2026-04-10", "2026-05-09"),
    showing(bright, "2028-03-22", "2028-04-20"),
  ])
  expect advice_on(museum([tired]), Booking { item: tired.id, showing: april }, today).offers
      .filter(it => it.remedy.is_shorter)
    == [offer_of(:middle_part, tired, showing(bright, "2027-04-11", "2027-04-20"))]
}

test "a book is offered another opening only if its binding can take it" {
  book = herbal([showing(bright, "2027-01-01", "2027-01-20", opening: roses)])
  (last, expected) = each(("2027-04-15", 1), ("2027-04-16", 0))
  wanted = Booking { item: book.id, showing: showing(bright, "2027-04-01", last, opening: roses) }
  found = advice_on(museum([book]), wanted, today).offers
  expect found.size == expected
  expect found.all(it => it.remedy == :other_opening and it.booking.showing.opening == tulips)
}

test "objects with no set aren't each other's companions" {
  expect companions_of(museum([bird(1, "", []), bird(2, "", [])]), bird(1, "", [])).is_empty()
}

test "a showing on closed days alone isn't offered" {
  lighting = Lighting { ..three_cases(), hours: OpeningHours { first_week: [0, 9, 9, 9, 9, 9, 9] } }
  spent = heron([showing(bright, "2027-01-01", "2027-02-28")])
  expect leaving_early(lighting, spent, showing(bright, "2027-03-08", "2027-03-31"), today) is none
}

test "a shorter showing is the longest that fits" (ago: u8, shown: u8, asked: u8) {
  first = today - 150 - Int(ago)
  item = heron([april.during(Period { first, last: first + shown % 40 })])
  wanted = april.during(Period { first: today, last: today + asked % 50 })
  parts =
    List.filled_by(wanted.period.days(), i => wanted.before(today + i + 1)).filter_map(it => it)
  longest = parts.last_where(part => fits(three_cases(), item, part, today))
  expect leaving_early(three_cases(), item, wanted, today) == longest
}

test "a later start is the earliest that fits" (ago: u8, shown: u8, asked: u8) {
  first = today - 150 - Int(ago)
  item = heron([april.during(Period { first, last: first + shown % 40 })])
  wanted = april.during(Period { first: today, last: today + asked % 50 })
  parts = List.filled_by(wanted.period.days(), i => wanted.since(today + i)).filter_map(it => it)
  longest = parts.first_where(part => fits(three_cases(), item, part, today))
  expect joining_late(three_cases(), item, wanted, today) == longest
}

test "a loan is offered fewer days at its venue's hours, and a dimmer case only at that venue" {
  loan = Showing { ..april, case: pier }
  expect advice_on(lender([heron()]), Booking { item: heron().id, showing: loan }, today).offers
    == [
      offer_of(:leave_early, heron(), showing(pier, "2027-04-01", "2027-04-25")),
      offer_of(:join_late, heron(), showing(pier, "2027-04-06", "2027-04-30")),
      offer_of(:dimmer_case, heron(), Showing { ..loan, case: vault }),
    ]
}

test "a loan's open days are its venue's, and not the museum's" {
  var lighting = three_places()
  lighting.hours.first_week = [0, 9, 9, 9, 9, 9, 9]
  lighting.venues[0].hours.first_week = [9, 0, 9, 9, 9, 9, 9]
  (monday, tuesday) =
    (showing(pier, "2027-04-05", "2027-04-05"), showing(pier, "2027-04-06", "2027-04-06"))
  expect leaving_early(lighting, heron(), monday, today) == monday
  expect leaving_early(lighting, heron(), tuesday, today) is none

  // There's light for one open day, and the first run that has one begins on the Monday.
  var frail = heron()
  frail.allowance.lux_hours = 900
  expect longest_anywhere(lighting, frail, showing(pier, "2027-04-05", "2027-04-07"), today)
    == showing(pier, "2027-04-05", "2027-04-06")
}

test "offers and companions leave the days of a journey free" {
  between =
    heron([showing(loft, "2027-03-25", "2027-03-31"), showing(vault, "2027-05-01", "2027-05-02")])
  on_its_way = bird(5, "Birds", [showing(vault, "2027-03-20", "2027-03-29")])
  back_in_time = bird(6, "Birds", [showing(vault, "2027-03-20", "2027-03-28")])
  wanted = Booking { item: between.id, showing: Showing { ..april, case: dim } }
  expect advice_on(lender([between, on_its_way, back_in_time]), wanted, today).offers == [
    offer_of(:companion, back_in_time, wanted.showing),
    offer_of(:middle_part, between, showing(dim, "2027-04-03", "2027-04-27")),
  ]
}

test "a later start or a companion is only offered if its case is in use to the end" {
  (last_day, remedies): (Str, List<Remedy>) = each(
    ("2027-04-30", [Remedy.leave_early, :join_late, :dimmer_case, :companion]),
    ("2027-04-29", [Remedy.leave_early, :dimmer_case]),
    ("2027-04-21", [Remedy.leave_early, :dimmer_case]),
    ("2027-04-20", [Remedy.leave_early, :dimmer_case]),
  )
  tired = heron([showing(bright, "2027-01-01", "2027-01-20")])
  register = retired(museum([tired, bird(5, "Birds", [])]), bright, last_day)
  expect advice_on(register, Booking { item: tired.id, showing: april }, today).offers
      .map(it => it.remedy)
    == remedies
}

test "a run between a showing's ends is found among the days when its case is in use" {
  busy = heron([showing(dim, "2027-04-01", "2027-04-02"), showing(dim, "2027-04-08", "2027-04-10")])
  (last_day, offered): (Str, List<Showing>) = each(
    ("2027-04-30", [showing(bright, "2027-04-11", "2027-04-30")]),
    ("2027-04-29", [showing(bright, "2027-04-11", "2027-04-29")]),
    ("2027-04-11", [showing(bright, "2027-04-03", "2027-04-07")]),
    ("2027-04-10", [showing(bright, "2027-04-03", "2027-04-07")]),
    ("2027-04-04", [showing(bright, "2027-04-03", "2027-04-04")]),
    ("2027-04-02", []),
  )
  register = retired(museum([busy]), bright, last_day)
  expect advice_on(register, Booking { item: busy.id, showing: april }, today).offers
      .map(it => it.booking.showing)
    == offered
}
