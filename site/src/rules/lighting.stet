// The display cases, and all that decides how they're lit. Each subject has a part of its own.
import json { Json }
import ./calendar { Day, Period }
import ./hours { OpeningHours }

part lighting/venues, lighting/readings, lighting/brightness, lighting/doses, lighting/retirement

pub type CaseId = distinct Int

pub data Case is Json {
  key id: CaseId,
  name: Text,
  gallery: Text = "",
  readings: List<Reading> = [],
  place: Place = none,
  // The case is retired after this day. A showing that runs on past it still counts its light,
  // since no reading says that its object is in the dark.
  last_day: Day? = none,
}

pub data Lighting is Json {
  cases: List<Case> = [],
  // These are the museum's own hours.
  hours: OpeningHours = OpeningHours.daily(8),
  least_assumed_lux: AssumedLux = 200,
  venues: List<Venue> = [],
}

pub fn Lighting.case(self, id: CaseId) -> read Case? {
  claim (result is none) == every case in @cases { case.id != id }
  claim if result is some(found) { found.id == id and @cases.has(found) }

  @cases.first_where(case => case.id == id)
}
