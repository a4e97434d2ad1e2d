// The opening hours, which say how long the lights are on each day.
import json { Json }
import ./calendar { Day, Period, weekday }

pub type Hundredths = Decimal(2)
pub type Hours = Hundredths where 0 <= it.units <= 2400, "Enter from 0 to 24 hours."

// The hours of each day, from Monday to Sunday.
pub type Week = List<Hours> where it.size == 7

// New hours begin on a date, so that they don't rewrite the light that was received before it.
pub data Timetable is Json { key from: Day, week: Week }

// Days that don't follow the week, such as a closure or a run of late nights.
pub data SpecialDays is Json { key id: Int, reason: Text, period: Period, hours: Hours }

pub data OpeningHours is Json {
  // This holds on every day before the first timetable, so no day is left without hours.
  first_week: Week,
  timetables: List<Timetable> = [],
  special_days: List<SpecialDays> = [],
}

pub fn OpeningHours.daily(hours: Hours) -> OpeningHours {
  OpeningHours { first_week: List.filled(7, hours) }
}

// A timetable is in force from its first day until another one begins.
spec fn OpeningHours.is_in_force(self, timetable: Timetable, day: Int) -> Bool {
  timetable.from <= day and every other in @timetables { not (timetable.from < other.from <= day) }
}

// The timetable that's in force on a day, or none while the first week is.
pub fn OpeningHours.timetable_on(self, day: Int) -> read Timetable? {
  claim (result is none) == every it in @timetables { day < it.from }
  claim result == @timetables.first_where(it => @is_in_force(it, day))

  latest = try @timetables.max_by(it => (it.from <= day, it.from))
  if latest.from <= day { latest } else { none }
}

pub fn OpeningHours.week_on(self, day: Int) -> read Week {
  if @timetable_on(day) is some(timetable) { timetable.week } else { @first_week }
}

// Where special days overlap, the longest hours count, so that light is never left out.
pub fn OpeningHours.on(self, day: Int) -> Hours {
  claim if any it in @special_days { it.period.first <= day <= it.period.last } {
    any it in @special_days { it.period.has(day) and result == it.hours }
  } else if @timetable_on(day) is some(timetable) {
    result == timetable.week[weekday(day)]
  } else {
    result == @first_week[weekday(day)]
  }

  // No closure hides an event's light.
  claim every it in @special_days {
    if it.period.has(day) { result >= it.hours }
  }

  var longest: Hours? = none
  for special in @special_days {
    if special.period.has(day) and special.hours >= (longest else 0) { longest = special.hours }
  }

  if longest is some(hours) { return hours }
  @week_on(day)[weekday(day)]
}

pub fn OpeningHours.during(self, period: Period) -> Hundredths {
  Hundredths.units(period.sum(day => @on(day).units))
}

fn ever_opens(week: Week) -> Bool { week.any(hours => hours > 0) }

// The weekly hours alone, as if the place never closed for a whole week. The hours before such a
// closure carry on, or if there are none, the first ones after it begin sooner.
pub fn OpeningHours.usual(self) -> OpeningHours {
  claim result.special_days.is_empty()
  claim result.timetables == @timetables.filter(it => it.week.any(hours => hours > 0))
  claim if ever_opens(@first_week) { result.first_week == @first_week }

  // No closed week is left, unless the place never opens.
  claim ever_opens(result.first_week) or result.timetables.is_empty()

  timetables = @timetables.filter(it => ever_opens(it.week))
  if not ever_opens(@first_week) and timetables.min_by(it => it.from) is some(earliest) {
    return OpeningHours { first_week: earliest.week, timetables }
  }

  OpeningHours { first_week: @first_week, timetables }
}

// Passing over the closed weeks changes no other.
pub proof fn open_weeks_are_usual(hours: OpeningHours, day: Int) {
  claim if ever_opens(hours.week_on(day)) { hours.usual().week_on(day) == hours.week_on(day) }
}

// By this day every timetable has begun, and all the special days are over.
pub spec fn OpeningHours.is_settled(self, day: Int) -> Bool {
  (every it in @timetables { it.from <= day })
    and every it in @special_days { it.period.last < day }
}

pub proof fn weeks_repeat(hours: OpeningHours, day: Day) {
  require hours.is_settled(day)
  claim hours.on(day + 7) == hours.on(day)
}

// After this day, every week is the same.
pub fn OpeningHours.last_change(self) -> Day {
  claim @is_settled(result + 1)

  changes = @timetables.map(it => it.from) + @special_days.map(it => it.period.last)
  changes.max() else calendar.earliest_day
}
