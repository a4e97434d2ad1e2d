import ./fixtures {
  bare, bright, day, loft, period, pier, reading, three_cases, three_places, today, unmeasured,
}

fn with_readings(take readings: List<Reading>) -> Lighting {
  Lighting { cases: [Case { id: bright, name: "Case", readings }] }
}

expect three_cases().dose_on(bright, day("2027-03-01")) == 1000 * units_per_lux_hour
expect three_cases().dose_on(unmeasured, day("2027-03-01")) == 2000 * units_per_lux_hour

test "the days before, between and after readings are counted at the assumed brightness" {
  lighting = with_readings([
    reading(1, "2026-01-01", "2026-06-30", 50),
    reading(2, "2026-08-01", "2026-12-31", 40),
  ])
  days = ["2025-12-31", "2026-01-01", "2026-06-30", "2026-07-01", "2026-08-01", "2027-01-01"]
  expect days.map(it => lighting.lux_on(bright, day(it))) == [200, 50, 50, 200, 40, 200]
  expect lighting.unmeasured_days(bright, period("2026-01-01", "2026-12-31")) == 31
  expect lighting.gaps(bright, period("2026-06-01", "2027-01-02"))
    == [period("2026-07-01", "2026-07-31"), period("2027-01-01", "2027-01-02")]
}

test "a case that has been brighter than the museum's figure is assumed to be so again" {
  lighting = with_readings([reading(1, "2026-01-01", "2026-06-30", 320)])
  expect lighting.lux_on(bright, day("2027-01-01")) == 320
}

test "a newer reading takes over for good, and the brighter wins a tie" {
  var readings: List<Reading> = [
    reading(1, "2026-01-01", "2026-12-31", 90),
    reading(2, "2026-06-01", "2026-06-30", 40),
    reading(3, "2026-06-01", "2026-06-10", 45),
  ]
  if each(false, true) { readings.reverse() }
  lighting = with_readings(readings)
  days = ["2026-05-31", "2026-06-01", "2026-06-11", "2026-07-01"]
  expect days.map(it => lighting.lux_on(bright, day(it))) == [90, 45, 40, 200]
}

test "a reading is only replaced by a later one that's taken by its end date" {
  june = reading(1, "2026-06-01", "2026-06-30", 50)
  found = ["2026-05-31", "2026-06-01", "2026-06-02", "2026-06-30", "2026-07-01"].map(taken => {
    with_readings([june, reading(2, taken, "2026-12-31", 60)]).cases[0].replaced_on(june)
  })

  expect found == [none, none, day("2026-06-02"), day("2026-06-30"), none]
}

test "each case is lit for the hours of its own place" {
  var lighting = three_places()
  (closed, lux_hours) = each(
    ("", [1000, 1200, 2400, 500]),
    ("museum", [0, 1200, 2400, 500]),
    ("Harbor", [1000, 0, 0, 500]),
  )
  if closed == "museum" { lighting.hours = OpeningHours.daily(0) }
  if closed == "Harbor" { lighting.venues[0].hours = OpeningHours.daily(0) }
  expect [bright, pier, bare, loft].map(it => lighting.dose_on(it, today) / 100) == lux_hours
}
