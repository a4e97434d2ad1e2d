// A case's light readings, and which of them holds on a day.
part of lighting

// Nothing in a museum is brighter than direct sunlight.
pub const most_lux = 150_000

pub type Lux = Int where 0 <= it <= most_lux, "Enter a whole number from 0 to 150,000."

// A reading is taken on the first day of its period, and is trusted until the last, unless its case
// is measured again by then. The period stays as it was entered either way.
pub data Reading is Json { key id: Int, period: Period, lux: Lux }

// A reading holds within its own dates, but never on or after the day of a later one.
spec fn Case.holds(self, reading: Reading, day: Int) -> Bool {
  reading.period.first <= day <= reading.period.last
    and every other in @readings { not (reading.period.first < other.period.first <= day) }
}

// The brightest reading that holds on the day counts. Only those from one day can hold together.
pub fn Case.reading_on(self, day: Int) -> Reading? {
  claim (result is none) == every reading in @readings { not @holds(reading, day) }
  claim if result is some(found) { @readings.has(found) and @holds(found, day) }
  claim every other in @readings {
    if @holds(other, day) and result is some(found) { other.lux <= found.lux }
  }

  // The latest readings end all the earlier ones, even once they have lapsed themselves.
  latest = try @last_measured(day)
  var brightest: Reading? = none
  for reading in @readings {
    if reading.period.first != latest or not reading.period.has(day) { continue }
    if brightest is some(held) and held.lux >= reading.lux { continue }
    brightest = reading
  }

  brightest
}

// The last day, up to and including this one, on which the case was measured.
fn Case.last_measured(self, day: Int) -> Day? {
  claim if result is some(found) {
    found <= day and any it in @readings { it.period.first == found }
  }

  claim every it in @readings {
    if it.period.first <= day { result is some(found) and it.period.first <= found }
  }

  var latest: Day? = none
  for reading in @readings {
    taken = reading.period.first
    if taken <= day { latest = max(taken, latest else taken) }
  }

  latest
}

// The last day on which a reading holds: its end date, or the day before its case is next measured.
pub fn Case.holds_until(self, reading: Reading) -> Day {
  claim every day: Int {
    @holds(reading, day) == (reading.period.first <= day <= result)
  }

  claim reading.period.has(result)

  var last = reading.period.last
  for other in @readings {
    if reading.period.first < other.period.first <= last { last = other.period.first - 1 }
  }

  last
}

// The day on which a later reading takes over from this one, if that costs it any of its days.
pub fn Case.replaced_on(self, reading: Reading) -> Day? {
  claim (result is none) == @holds(reading, reading.period.last)
  claim if result is some(day) { @holds(reading, day - 1) and not @holds(reading, day) }

  last = @holds_until(reading)
  if last < reading.period.last { last + 1 } else { none }
}

// From the day that a case is measured, its older readings can't pass for that day's or hide a gap,
// whatever their end dates. It has the same reading, or lack of one, as if they weren't there.
pub proof fn older_readings_hide_nothing(
  case: Case,
  without_older: Case,
  latest: Reading,
  day: Int,
) {
  require case.readings.has(latest) and latest.period.first <= day
  require without_older.readings
    == case.readings.filter(it => it.period.first >= latest.period.first)
  claim case.reading_on(day)?.lux == without_older.reading_on(day)?.lux
}
