// A backup is the register as JSON. It may have been edited by hand, so it's checked as it's read.
import json
import ./hours { OpeningHours }
import ./item { Item, Showing }
import ./objections { clash }
import ./register { Register }

pub fn write_backup(register: Register) -> Text { json.encode(register) }

pub fn read_backup(text: Str) -> Register? {
  found = try json.try_decode<Register>(text)
  if is_consistent(found) { found } else { none }
}

pub fn is_consistent(register: Register) -> Bool {
  has_unique_ids(register)
    and register.lighting.cases.all(case => register.lighting.has_place(case.place))
    and register.items.all(item => {
      clash(item.showings) is none
        and item.showings.all(showing => is_placed(register, item, showing))
    })
}

fn is_placed(register: Register, item: Item, showing: Showing) -> Bool {
  exhibition = register.exhibition(showing.exhibition) else return false
  if showing.opening is some(id) and item.opening(id) is none { return false }
  exhibition.period.includes(showing.period) and register.lighting.case(showing.case) is not none
}

fn has_unique_ids(register: Register) -> Bool {
  lighting = register.lighting
  are_unique(register.items.map(it => Int(it.id)))
    and register.items.all(item => are_unique(item.openings.map(it => Int(it.id))))
    and are_unique(register.exhibitions.map(it => Int(it.id)))
    and are_unique(lighting.cases.map(it => Int(it.id)))
    and lighting.cases.all(case => are_unique(case.readings.map(it => it.id)))
    and are_unique(lighting.venues.map(it => Int(it.id)))
    and has_unique_entries(lighting.hours)
    and lighting.venues.all(venue => has_unique_entries(venue.hours))
}

fn has_unique_entries(hours: OpeningHours) -> Bool {
  are_unique(hours.timetables.map(it => Int(it.from)))
    and are_unique(hours.special_days.map(it => it.id))
}

fn are_unique(ids: [Int]) -> Bool { Set.of(ids).size == ids.size }
