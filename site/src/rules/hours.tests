import ./fixtures { day, period }

const closed_on_mondays = OpeningHours { first_week: [0, 7, 7, 7, 10.5, 8, 6] }

test "each weekday has its own hours" {
  monday = day("2027-03-01")
  expect List.filled_by(7, i => closed_on_mondays.on(monday + i)) == closed_on_mondays.first_week
}

test "a timetable holds from its date until the next, in whatever order they were entered" {
  hours = OpeningHours {
    ..OpeningHours.daily(8),
    timetables: [
      Timetable { from: day("2027-06-01"), week: [5, 5, 5, 5, 5, 5, 5] },
      Timetable { from: day("2027-03-01"), week: [9, 9, 9, 9, 9, 9, 9] },
    ],
  }

  expect hours.on(day("1900-01-01")) == 8
  expect hours.on(day("2027-02-28")) == 8
  expect hours.on(day("2027-03-01")) == 9
  expect hours.on(day("2027-05-31")) == 9
  expect hours.on(day("2199-12-31")) == 5
}

test "an event during a closure is still lit" {
  works = SpecialDays {
    id: 1,
    reason: "Works",
    period: period("2027-03-02", "2027-03-09"),
    hours: 0,
  }

  gala = SpecialDays { id: 2, reason: "Gala", period: period("2027-03-04", "2027-03-04"), hours: 3 }
  var hours = OpeningHours { ..closed_on_mondays, special_days: [works, gala] }
  if each(false, true) { hours.special_days.reverse() }
  expect hours.on(day("2027-03-04")) == 3
  expect hours.on(day("2027-03-09")) == 0
  expect hours.on(day("2027-03-10")) == 7
}
