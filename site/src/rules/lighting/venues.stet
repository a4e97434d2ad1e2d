// The places where cases stand, each of which has its own hours.
part of lighting

pub type VenueId = distinct Int

// A place is a venue, or none for the museum.
pub type Place = VenueId?

pub type TravelDays = Int where 0 <= it <= 60, "Enter a whole number from 0 to 60."

pub data Venue is Json { key id: VenueId, name: Text, travel_days: TravelDays, hours: OpeningHours }

pub fn Lighting.venue(self, place: Place) -> read Venue? {
  claim (result is none) == every venue in @venues { venue.id != place }
  claim if result is some(found) { found.id == place and @venues.has(found) }

  @venues.first_where(venue => venue.id == place)
}

pub fn Lighting.has_place(self, place: Place) -> Bool { place is none or @venue(place) is not none }

pub fn Lighting.place_of(self, id: CaseId) -> Place { (try @case(id)).place }

pub fn Lighting.hours_at(self, place: Place) -> read OpeningHours {
  claim if place is none { result == @hours }
  claim if any it in @venues { it.id == place } {
    any it in @venues { it.id == place and result == it.hours }
  }

  if @venue(place) is some(venue) { venue.hours } else { @hours }
}

// The hours that a case is lit for.
pub fn Lighting.hours_in(self, id: CaseId) -> read OpeningHours { @hours_at(@place_of(id)) }
