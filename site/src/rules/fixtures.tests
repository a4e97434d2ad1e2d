// Short ways for tests to write the register's values.
import time
import ./allowance { Allowance }
import ./calendar { Day, Period }
import ./hours { OpeningHours }
import ./item { ExhibitionId, Item, ItemId, Opening, OpeningId, Showing }
import ./ledger { Ledger }
import ./lighting { Case, CaseId, Lighting, Lux, Reading, Venue, VenueId }
import ./register { Exhibition, Register }

pub fn day(text: Str) -> Day {
  date = time.Date.parse(text) else panic("not a date")
  calendar.day_of(date) else panic("outside the register's years")
}

// This Monday is also the date in a page test.
pub const today = day("2027-03-01")

pub fn period(first: Str, last: Str) -> Period { Period { first: day(first), last: day(last) } }

pub fn reading(id: Int, first: Str, last: Str, lux: Lux) -> Reading {
  Reading { id, period: period(first, last), lux }
}

pub const bright = CaseId(1)
pub const dim = CaseId(2)
pub const unmeasured = CaseId(3)

// The lights are on for 10 hours every day. So a day gives 1,000 lux hours in the bright case, 250
// in the dim one, and an assumed 2,000 in the one that was never measured.
pub fn three_cases() -> Lighting {
  Lighting {
    hours: OpeningHours.daily(10),
    cases: [
      Case { id: bright, name: "Bright", readings: [reading(1, "2020-01-01", "2039-12-31", 100)] },
      Case { id: dim, name: "Dim", readings: [reading(2, "2020-01-01", "2039-12-31", 25)] },
      Case { id: unmeasured, name: "Unmeasured" },
    ],
  }
}

pub fn ledger_from(first: Int, days: [Int]) -> Ledger {
  var entered = Ledger(first)
  for light in days { entered.enter_next_day(light) }
  entered
}

pub const spring = ExhibitionId(1)
pub const roses = OpeningId(1)
pub const tulips = OpeningId(2)

pub fn showing(case: CaseId, first: Str, last: Str, opening: OpeningId? = none) -> Showing {
  Showing { exhibition: spring, case, period: period(first, last), opening }
}

// It may have 30 days in the bright case in any 366.
pub fn heron(take showings: List<Showing> = []) -> Item {
  allowance = Allowance { lux_hours: 30_000, years: 1 }
  Item {
    id: ItemId(1),
    title: "Heron",
    medium: :watercolor,
    allowance,
    companion_set: "Birds",
    showings,
  }
}

// The heron's companion, with the same allowance.
pub fn egret(take showings: List<Showing> = []) -> Item {
  Item { ..heron(showings), id: ItemId(3), title: "Egret" }
}

// Each opening may have 20 days in the bright case in any 366, and the binding 35.
pub fn herbal(take showings: List<Showing> = []) -> Item {
  allowance = Allowance { lux_hours: 20_000, years: 1 }
  Item {
    id: ItemId(2),
    title: "Herbal",
    medium: :book,
    allowance: Allowance { lux_hours: 35_000, years: 1 },
    openings: [
      Opening { id: roses, label: "Roses", allowance },
      Opening { id: tulips, label: "Tulips", allowance },
    ],
    showings,
  }
}

// Its one exhibition runs through April 2027.
pub fn museum(take items: List<Item>) -> Register {
  exhibition = Exhibition {
    id: spring,
    title: "Spring",
    period: period("2027-04-01", "2027-04-30"),
  }

  Register { items, exhibitions: [exhibition], lighting: three_cases() }
}

// The exhibition has the same dates as the object's first showing.
pub fn museum_around(take item: Item) -> Register {
  var saved = museum([item])
  saved.exhibitions[0].period = saved.items[0].showings[0].period
  saved
}

// Each showing has an exhibition of its own with the same dates. The first is "Show 1".
pub fn separate_shows(take items: List<Item>) -> Register {
  var exhibitions = List<Exhibition>()
  for edit item in items {
    for edit it in item.showings {
      number = exhibitions.size + 1
      it.exhibition = ExhibitionId(number)
      exhibitions.push(Exhibition { id: it.exhibition, title: "Show {number}", period: it.period })
    }
  }

  Register { items, exhibitions, lighting: three_cases() }
}

// Adds an exhibition called "New", which has no showings yet.
pub fn with_new_show(take saved: Register, first: Str, last: Str) -> Register {
  saved.exhibitions.push(Exhibition {
    id: ExhibitionId(9),
    title: "New",
    period: period(first, last),
  })

  saved
}

pub const harbor = VenueId(1)
pub const uplands = VenueId(2)

pub const pier = CaseId(4)
pub const vault = CaseId(5)
pub const bare = CaseId(6)
pub const loft = CaseId(7)

// Harbor is lit for 12 hours a day and is 3 days away. Uplands is lit for 5, and is 2 days away.
pub fn three_places() -> Lighting {
  var lighting = three_cases()
  lighting.venues = [
    Venue { id: harbor, name: "Harbor", travel_days: 3, hours: OpeningHours.daily(12) },
    Venue { id: uplands, name: "Uplands", travel_days: 2, hours: OpeningHours.daily(5) },
  ]
  lighting.cases += [
    Case { id: pier, name: "Pier", place: harbor, readings: always(100) },
    Case { id: vault, name: "Vault", place: harbor, readings: always(50) },
    Case { id: bare, name: "Bare", place: harbor },
    Case { id: loft, name: "Loft", place: uplands, readings: always(100) },
  ]
  lighting
}

fn always(lux: Lux) -> List<Reading> { [reading(1, "2020-01-01", "2039-12-31", lux)] }

pub fn with_venues(take saved: Register) -> Register {
  Register { ..saved, lighting: three_places() }
}

// A museum whose objects are, or will be, shown at those venues.
pub fn lender(take items: List<Item>) -> Register { with_venues(separate_shows(items)) }

pub fn retired(take saved: Register, id: CaseId, last_day: Str) -> Register {
  for edit case in saved.lighting.cases {
    if case.id == id { case.last_day = day(last_day) }
  }

  saved
}

// A museum whose book has 180 openings. Each is shown in the dim case for 30 days, one after
// another, up to `last`. That takes 7,500 of an opening's 32,000 lux hours.
pub fn turned_monthly(last: Str) -> Register {
  var book = Item {
    ..herbal(),
    allowance: Allowance { lux_hours: 1_000_000, years: 5 },
    openings: [],
  }

  for page in 1..=180 {
    allowance = Allowance { lux_hours: 32_000, years: 5 }
    book.openings.push(Opening { id: OpeningId(page), label: "Page {page}", allowance })
    ends = day(last) - 30 * (180 - page)
    days = Period { first: ends - 29, last: ends }
    book.showings.push(Showing {
      exhibition: spring,
      case: dim,
      period: days,
      opening: OpeningId(page),
    })
  }

  var saved = museum([book])
  saved.exhibitions[0].period = Period { first: day(last) - 30 * 180 + 1, last: day(last) }
  for edit case in saved.lighting.cases {
    for edit it in case.readings { it.period = period("2000-01-01", "2059-12-31") }
  }

  saved
}
