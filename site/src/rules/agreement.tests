import ./allowance { Allowance }
import ./fixtures { bright, dim, herbal, heron, pier, roses, showing, three_places, today, tulips }
import ./objections { overexposes }

const loan = showing(pier, "2027-04-01", "2027-04-10")

test "the lux stops at 150,000" {
  hardy = Item { ..heron(), allowance: Allowance { lux_hours: 1_000_000_000, years: 1 } }
  expect lux_to_agree(three_places(), hardy, loan) == 150_000
}

test "there's no figure if the showing's own place never opens" {
  var lighting = three_places()
  lighting.venues[0].hours = OpeningHours.daily(0)
  expect lux_to_agree(lighting, heron(), loan) is none
  expect lux_to_agree(lighting, heron(), Showing { ..loan, case: dim }) == 300
}

test "a showing that's longer than a span is judged a span at a time" {
  // 366 days of 12 hours are 4,392 hours.
  expect lux_to_agree(three_places(), heron(), showing(pier, "2027-04-01", "2030-03-31")) == 6
}

test "a span that's over doesn't count if the showing only has closed days in it" {
  var lighting = three_places()

  // The spans that end on Thursday 1 April and the next two days have 31, 30 and 29 of these days.
  spent = heron([showing(bright, "2026-04-01", "2026-05-01")])
  three_days = showing(pier, "2027-04-01", "2027-04-03")
  expect lux_to_agree(lighting, spent, three_days) == 0
  lighting.venues[0].hours.first_week = [12, 12, 12, 0, 0, 12, 12]
  expect lux_to_agree(lighting, spent, three_days) == 83
}

test "the check passes a case that reads the lux given, and not one that reads more" (
  ago: u8,
  shown: u8,
  ahead: u8,
  days: u8,
  ways: (u8, u8),
) {
  openings = [some(roses), some(tulips), none]
  earlier = Period {
    first: today - 2 * Int(ago) - 40,
    last: today - 2 * Int(ago) - 40 + shown % 40,
  }

  book = herbal([Showing { ..loan, case: bright, period: earlier, opening: openings[ways.0 % 3] }])
  period = Period { first: today + ahead, last: today + ahead + 2 * Int(days) }
  wanted = Showing { ..loan, period, opening: openings[ways.1 % 3] }
  agreed = lux_to_agree(three_places(), book, wanted) else panic("Harbor never closes")
  for lux in [agreed, agreed + 1] {
    var lighting = three_places()
    lighting.cases[3].readings[0].lux = lux
    is_over = book.surfaces()
      .any(it => overexposes(lighting, book.showings, book.showings + [wanted], it, today))
    expect is_over == (lux > agreed)
  }
}
