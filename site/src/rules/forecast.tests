import ./calendar { Period }
import ./fixtures { bright, heron, museum, showing, today, unmeasured }
import ./item { ItemId }

fn in_unmeasured_case(last: Str) -> Booking {
  Booking { item: heron().id, showing: showing(unmeasured, "2027-04-01", last) }
}

test "a booking that's over can be made shorter but not longer, even if it still doesn't fit" {
  saved = museum([heron([in_unmeasured_case("2027-04-20").showing])])
  found = ["2027-04-15", "2027-04-19", "2027-04-20", "2027-04-21"].map(last => {
    Forecast(saved, museum([heron()]), in_unmeasured_case(last), today)
  })

  expect found.map(it => it.fits) == [true, false, false, false]
  expect found.map(it => it.can_save) == [true, true, false, false]
}

test "the three most rested companions are offered, the best first" {
  var saved = museum([heron([showing(bright, "2027-01-01", "2027-01-30")])])
  for days in [6, 9, 3, 12] {
    shown = heron([showing(bright, "2027-01-01", "2027-01-{days.zero_pad(2)}")])
    saved.items.push(Item { ..shown, id: ItemId(days) })
  }

  found = Forecast(saved, saved, in_unmeasured_case("2027-04-03"), today)
  expect found.choices.map(it => (Int(it.offer.booking.item), it.standing.percent()))
    == [(3, 30), (6, 40), (9, 50)]
}

test "a showing that outlasts its case is offered the latest end that would do, fit or not" (
  shown: u8,
  asked: u8,
  in_use: u8,
) {
  april = showing(bright, "2027-04-01", "2027-04-30")
  (had, days, case_days) = (1 + Int(shown) % 30, 1 + Int(asked) % 30, 1 + Int(in_use) % 30)
  earlier = april.during(Period { first: today - 60, last: today - 61 + had })
  var saved = museum([heron([earlier])])
  saved.lighting.cases[0].last_day = april.period.first + case_days - 1
  wanted = april.before(april.period.first + days) else panic("it has a day")
  ends = Forecast(saved, saved, Booking { item: heron().id, showing: wanted }, today).choices
    .filter(it => it.offer.remedy == :leave_early)
    .map(it => it.offer.booking.showing.period.days())
  most = min(30 - had, case_days)
  expect ends == [most].filter(it => 0 < it < days)
}
