// The light that a day in a case gives, which is its lux times its place's hours.
part of lighting

// Light is counted in hundredths of a lux hour, so that no total is ever rounded.
pub const units_per_lux_hour = 100

// The light that falls in a case over one day.
pub fn Lighting.dose_on(self, id: CaseId, day: Int) -> Int {
  claim result >= 0 and result == @lux_on(id, day) * @hours_in(id).on(day).units
  claim if @case(id) is some(case) and case.reading_on(day) is some(reading) {
    result == reading.lux * @hours_at(case.place).on(day).units
  }

  claim if @case(id) is some(case) and case.reading_on(day) is none {
    result == @assumed_lux(case) * @hours_at(case.place).on(day).units
      and every reading in case.readings {
        result >= reading.lux * @hours_at(case.place).on(day).units
      }
  }

  case = @case(id) else return @least_assumed_lux * @hours.on(day).units
  @lux_in(case, day) * @hours_at(case.place).on(day).units
}

pub fn Lighting.dose_during(self, id: CaseId, period: Period) -> Int {
  period.sum(day => @dose_on(id, day))
}

// A day with no reading is never darkness, even in a case that the register doesn't know.
pub proof fn a_gap_is_never_dark(lighting: Lighting, id: CaseId, day: Int) {
  require every case in lighting.cases {
    case.id != id or every reading in case.readings { not case.holds(reading, day) }
  }

  claim lighting.dose_on(id, day)
    >= lighting.least_assumed_lux * lighting.hours_in(id).on(day).units
  claim if lighting.hours_in(id).on(day) > 0 { lighting.dose_on(id, day) > 0 }
}

// The harm that must never happen: a showing is counted at another place's hours. Two registers
// that agree on a case's own place give it the same light, whatever hours they have for the others.
pub proof fn only_its_own_place_counts(one: Lighting, other: Lighting, id: CaseId, day: Int) {
  require one.cases == other.cases and one.least_assumed_lux == other.least_assumed_lux
  require if one.case(id) is some(case) and case.place is some(place) {
    one.venue(place) is some(venue) and other.venue(place)?.hours == venue.hours
  } else {
    one.hours == other.hours
  }

  claim one.dose_on(id, day) == other.dose_on(id, day)
}
