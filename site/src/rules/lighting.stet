// Display cases, their places and light readings, and the light that a day in each one gives.
import json { Json }
import ./calendar { Day, Period }
import ./hours { OpeningHours }

pub type CaseId = distinct Int
pub type VenueId = distinct Int

// A place is a venue, or none for the museum.
pub type Place = VenueId?

pub type TravelDays = Int where 0 <= it <= 60, "Enter a whole number from 0 to 60."

pub data Venue is Json { key id: VenueId, name: Text, travel_days: TravelDays, hours: OpeningHours }

// Nothing in a museum is brighter than direct sunlight.
pub const most_lux = 150_000

pub type Lux = Int where 0 <= it <= most_lux, "Enter a whole number from 0 to 150,000."
pub type AssumedLux = Int where 1 <= it <= most_lux, "Enter a whole number from 1 to 150,000."

// Light is counted in hundredths of a lux hour, so that no total is ever rounded.
pub const units_per_lux_hour = 100

// A reading is taken on the first day of its period, and is trusted until the last, unless its case
// is measured again by then. The period stays as it was entered either way.
pub data Reading is Json { key id: Int, period: Period, lux: Lux }

pub data Case is Json {
  key id: CaseId,
  name: Text,
  gallery: Text = "",
  readings: List<Reading> = [],
  place: Place = none,
  // The case is retired after this day. A showing that runs on past it still counts its light,
  // since no reading says that its object is in the dark.
  last_day: Day? = none,
}

pub data Lighting is Json {
  cases: List<Case> = [],
  // These are the museum's own hours.
  hours: OpeningHours = OpeningHours.daily(8),
  least_assumed_lux: AssumedLux = 200,
  venues: List<Venue> = [],
}

pub data Stretch { period: Period, lux: Lux, is_assumed: Bool }

pub fn Case.is_in_use(self, day: Int) -> Bool {
  claim result == not (@last_day is some(last) and last < day)

  day <= (@last_day else day)
}

// A reading holds within its own dates, but never on or after the day of a later one.
spec fn Case.holds(self, reading: Reading, day: Int) -> Bool {
  reading.period.first <= day <= reading.period.last
    and every other in @readings { not (reading.period.first < other.period.first <= day) }
}

// The brightest reading that holds on the day counts. Only those from one day can hold together.
pub fn Case.reading_on(self, day: Int) -> Reading? {
  claim (result is none) == every reading in @readings { not @holds(reading, day) }
  claim if result is some(found) { @readings.has(found) and @holds(found, day) }
  claim every other in @readings {
    if @holds(other, day) and result is some(found) { other.lux <= found.lux }
  }

  // The latest readings end all the earlier ones, even once they have lapsed themselves.
  latest = try @last_measured(day)
  var brightest: Reading? = none
  for reading in @readings {
    if reading.period.first != latest or not reading.period.has(day) { continue }
    if brightest is some(held) and held.lux >= reading.lux { continue }
    brightest = reading
  }

  brightest
}

// The last day, up to and including this one, on which the case was measured.
fn Case.last_measured(self, day: Int) -> Day? {
  claim if result is some(found) {
    found <= day and any it in @readings { it.period.first == found }
  }

  claim every it in @readings {
    if it.period.first <= day { result is some(found) and it.period.first <= found }
  }

  var latest: Day? = none
  for reading in @readings {
    taken = reading.period.first
    if taken <= day { latest = max(taken, latest else taken) }
  }

  latest
}

// The last day on which a reading holds: its end date, or the day before its case is next measured.
pub fn Case.holds_until(self, reading: Reading) -> Day {
  claim every day: Int {
    @holds(reading, day) == (reading.period.first <= day <= result)
  }

  claim reading.period.has(result)

  var last = reading.period.last
  for other in @readings {
    if reading.period.first < other.period.first <= last { last = other.period.first - 1 }
  }

  last
}

// The day on which a later reading takes over from this one, if that costs it any of its days.
pub fn Case.replaced_on(self, reading: Reading) -> Day? {
  claim (result is none) == @holds(reading, reading.period.last)
  claim if result is some(day) { @holds(reading, day - 1) and not @holds(reading, day) }

  last = @holds_until(reading)
  if last < reading.period.last { last + 1 } else { none }
}

pub fn Lighting.case(self, id: CaseId) -> read Case? {
  claim (result is none) == every case in @cases { case.id != id }
  claim if result is some(found) { found.id == id and @cases.has(found) }

  @cases.first_where(case => case.id == id)
}

pub fn Lighting.venue(self, place: Place) -> read Venue? {
  claim (result is none) == every venue in @venues { venue.id != place }
  claim if result is some(found) { found.id == place and @venues.has(found) }

  @venues.first_where(venue => venue.id == place)
}

pub fn Lighting.has_place(self, place: Place) -> Bool { place is none or @venue(place) is not none }

pub fn Lighting.place_of(self, id: CaseId) -> Place { (try @case(id)).place }

// A case that the register doesn't know has no last day.
pub fn Lighting.is_in_use(self, id: CaseId, day: Int) -> Bool {
  claim result == not (@case(id) is some(case) and case.last_day is some(last) and last < day)

  @case(id)?.is_in_use(day) else true
}

// The part of a period that's over before a case is retired.
pub fn Lighting.days_in_use(self, id: CaseId, period: Period) -> Period? {
  claim every day: Int {
    (result is some(days) and days.has(day)) == (period.has(day) and @is_in_use(id, day))
  }

  last = @case(id)?.last_day else return period
  Period.between(period.first, min(period.last, last))
}

pub fn Lighting.hours_at(self, place: Place) -> read OpeningHours {
  claim if place is none { result == @hours }
  claim if any it in @venues { it.id == place } {
    any it in @venues { it.id == place and result == it.hours }
  }

  if @venue(place) is some(venue) { venue.hours } else { @hours }
}

// The hours that a case is lit for.
pub fn Lighting.hours_in(self, id: CaseId) -> read OpeningHours { @hours_at(@place_of(id)) }

// No reading holds for the case on this day, so its light is assumed.
pub spec fn Lighting.is_unmeasured(self, id: CaseId, day: Int) -> Bool {
  case = @case(id) else return true
  every reading in case.readings { not case.holds(reading, day) }
}

spec fn Lighting.is_true_of(self, id: CaseId, run: Stretch) -> Bool {
  every day in run.period.first..=run.period.last {
    run.lux == @lux_on(id, day) and run.is_assumed == @is_unmeasured(id, day)
  }
}

// Splits a period into the runs of days over which a case's brightness stays the same.
pub fn Lighting.stretches(self, id: CaseId, period: Period) -> List<Stretch> {
  claim every day in period.first..=period.last {
    any run in result { run.period.has(day) }
  }

  claim every run in result {
    period.has(run.period.first) and period.has(run.period.last) and @is_true_of(id, run)
  }

  claim result.sum(run => if run.is_assumed { run.period.days() } else { 0 })
    == range_list(period.first, period.last + 1).count(day => @is_unmeasured(id, day))

  var found = List<Stretch>()
  for day in period.first..=period.last {
    invariant if found.last() is some(run) {
      run.period.last == day - 1
    } else {
      day == period.first
    }

    invariant every run in found {
      period.first <= run.period.first and run.period.last < day and @is_true_of(id, run)
    }

    (lux, is_assumed) = (@lux_on(id, day), @case(id)?.reading_on(day) is none)
    prove is_assumed == @is_unmeasured(id, day)
    if found.last() is some(run) and run.lux == lux and run.is_assumed == is_assumed {
      found[found.size - 1].period.last = day
    } else {
      found.push(Stretch { period: Period { first: day, last: day }, lux, is_assumed })
    }
  }

  found
}

// The runs of days in a period for which a case has no reading.
pub fn Lighting.gaps(self, id: CaseId, period: Period) -> List<Period> {
  claim every day: Int {
    (any gap in result { gap.has(day) }) == (period.has(day) and @is_unmeasured(id, day))
  }

  @stretches(id, period).filter(it => it.is_assumed).map(it => it.period)
}

pub fn Lighting.unmeasured_days(self, id: CaseId, period: Period) -> Int {
  claim result == range_list(period.first, period.last + 1).count(day => @is_unmeasured(id, day))

  @gaps(id, period).sum(gap => gap.days())
}

// A case with no reading is taken to be as bright as it has ever been, and at least as bright as
// the museum's own figure.
pub fn Lighting.assumed_lux(self, case: Case) -> AssumedLux {
  claim result >= @least_assumed_lux
  claim every reading in case.readings { result >= reading.lux }
  claim result == @least_assumed_lux or any reading in case.readings { result == reading.lux }

  var brightest = @least_assumed_lux
  for reading in case.readings {
    if reading.lux > brightest { brightest = reading.lux }
  }

  brightest
}

pub fn Lighting.lux_on(self, id: CaseId, day: Int) -> Lux {
  case = @case(id) else return @least_assumed_lux
  @lux_in(case, day)
}

fn Lighting.lux_in(self, case: Case, day: Int) -> Lux {
  case.reading_on(day)?.lux else @assumed_lux(case)
}

// The light that falls in a case over one day.
pub fn Lighting.dose_on(self, id: CaseId, day: Int) -> Int {
  claim result >= 0 and result == @lux_on(id, day) * @hours_in(id).on(day).units
  claim if @case(id) is some(case) and case.reading_on(day) is some(reading) {
    result == reading.lux * @hours_at(case.place).on(day).units
  }

  claim if @case(id) is some(case) and case.reading_on(day) is none {
    result == @assumed_lux(case) * @hours_at(case.place).on(day).units
      and every reading in case.readings {
        result >= reading.lux * @hours_at(case.place).on(day).units
      }
  }

  case = @case(id) else return @least_assumed_lux * @hours.on(day).units
  @lux_in(case, day) * @hours_at(case.place).on(day).units
}

pub fn Lighting.dose_during(self, id: CaseId, period: Period) -> Int {
  period.sum(day => @dose_on(id, day))
}

// A day with no reading is never darkness, even in a case that the register doesn't know.
pub proof fn a_gap_is_never_dark(lighting: Lighting, id: CaseId, day: Int) {
  require every case in lighting.cases {
    case.id != id or every reading in case.readings { not case.holds(reading, day) }
  }

  claim lighting.dose_on(id, day)
    >= lighting.least_assumed_lux * lighting.hours_in(id).on(day).units
  claim if lighting.hours_in(id).on(day) > 0 { lighting.dose_on(id, day) > 0 }
}

// The harm that must never happen: a showing is counted at another place's hours. Two registers
// that agree on a case's own place give it the same light, whatever hours they have for the others.
pub proof fn only_its_own_place_counts(one: Lighting, other: Lighting, id: CaseId, day: Int) {
  require one.cases == other.cases and one.least_assumed_lux == other.least_assumed_lux
  require if one.case(id) is some(case) and case.place is some(place) {
    one.venue(place) is some(venue) and other.venue(place)?.hours == venue.hours
  } else {
    one.hours == other.hours
  }

  claim one.dose_on(id, day) == other.dose_on(id, day)
}

// From the day that a case is measured, its older readings can't pass for that day's or hide a gap,
// whatever their end dates. It has the same reading, or lack of one, as if they weren't there.
pub proof fn older_readings_hide_nothing(
  case: Case,
  without_older: Case,
  latest: Reading,
  day: Int,
) {
  require case.readings.has(latest) and latest.period.first <= day
  require without_older.readings
    == case.readings.filter(it => it.period.first >= latest.period.first)
  claim case.reading_on(day)?.lux == without_older.reading_on(day)?.lux
}
