// An invented museum for a first visit. Its dates are counted in weeks from the present one.
import ./allowance { Allowance }
import ./calendar { Day, Period, weekday }
import ./hours { OpeningHours, SpecialDays }
import ./item { ExhibitionId, Item, ItemId, Medium, Opening, OpeningId, Showing }
import ./lighting { Case, CaseId, Lighting, Lux, Reading, Venue, VenueId }
import ./register { Exhibition, Register }

const harbor = VenueId(0)

table Spot | title: Str         | gallery: Str      | lux: Lux {
  north    | "North wall"       | "Watercolor Room" | 50
  alcove   | "Curtained alcove" | "Watercolor Room" | 30
  bay      | "Window bay"       | "Long Gallery"    | 110
  costume  | "Costume case"     | "Long Gallery"    | 45
  cradle   | "Book cradle"      | "Library"         | 40
  landing  | "Landing case"     | "Main stair"      | 70
  quay     | "Quay wall"        | "Marine Gallery"  | 50
}

table Show  | title: Str            | week: Int | weeks: Int {
  weather   | "Weather and Water"   | -150      | 14
  threads   | "Threads of Trade"    | -88       | 16
  painted   | "The Painted Page"    | -46       | 12
  garden    | "A Garden Indoors"    | -6        | 14
  floating  | "The Floating World"  | 18        | 12
  treasures | "Founders' Treasures" | 52        | 16
  estuary   | "Estuary Light"       | 34        | 10
}

table Piece | title: Str              | maker: Str           | number: Str | medium: Medium | set: Str {
  heron     | "Heron at Low Tide"     | "Ada Marlow, 1868"   | "1921.14"   | :watercolor    | "Estuary views"
  marsh     | "Salt Marsh, Evening"   | "Ada Marlow, 1871"   | "1921.15"   | :watercolor    | "Estuary views"
  boats     | "Boats Becalmed"        | "John Pell, 1824"    | "1950.3"    | :watercolor    | "Estuary views"
  orchard   | "Orchard in May"        | "Clara Voss, 1890"   | "1934.72"   | :watercolor    | "Gardens"
  terrace   | "The Lily Terrace"      | "Clara Voss, 1893"   | "1934.73"   | :watercolor    | "Gardens"
  mantua    | "Court Mantua"          | "Spitalfields, 1745" | "1902.1"    | :textile       | "Silk dress"
  waistcoat | "Embroidered Waistcoat" | "Lyon, 1780"         | "1967.40"   | :textile       | "Silk dress"
  chintz    | "Tree of Life Chintz"   | "Coromandel, 1730"   | "1911.8"    | :textile       | ""
  snow      | "Snow at the Ferry"     | "Edo, 1838"          | "1959.101"  | :print         | "Woodblocks"
  moon      | "Moon over the Pass"    | "Edo, 1842"          | "1959.102"  | :print         | "Woodblocks"
  fern      | "Fern, a Cyanotype"     | "Edith Crane, 1854"  | "1988.6"    | :photograph    | ""
  herbal    | "The Aldous Herbal"     | "Antwerp, 1583"      | "1899.2"    | :book          | ""
  psalter   | "The Wren Psalter"      | "East Anglia, 1330"  | "1899.7"    | :book          | ""
}

// A stay may skip the first weeks of its show. It lasts for the rest, unless it has `weeks`.
data Stay {
  show: Show,
  piece: Piece,
  spot: Spot,
  skips: Int = 0,
  weeks: Int? = none,
  opening: Int? = none,
}

const stays: List<Stay> = [
  Stay { show: :weather, piece: :heron, spot: :north, weeks: 10 },
  Stay { show: :weather, piece: :marsh, spot: :alcove },
  Stay { show: :weather, piece: :snow, spot: :alcove },
  Stay { show: :threads, piece: :mantua, spot: :costume },
  Stay { show: :threads, piece: :chintz, spot: :bay, weeks: 12 },
  Stay { show: :painted, piece: :terrace, spot: :north },
  Stay { show: :painted, piece: :herbal, spot: :cradle, opening: 0 },
  Stay { show: :painted, piece: :psalter, spot: :cradle, opening: 0 },
  Stay { show: :garden, piece: :heron, spot: :north },
  Stay { show: :garden, piece: :orchard, spot: :alcove },
  Stay { show: :garden, piece: :waistcoat, spot: :costume },
  Stay { show: :garden, piece: :herbal, spot: :cradle, weeks: 5, opening: 1 },
  Stay { show: :garden, piece: :herbal, spot: :cradle, skips: 5, opening: 2 },
  Stay { show: :floating, piece: :snow, spot: :north, weeks: 6 },
  Stay { show: :floating, piece: :moon, spot: :north, skips: 6 },
  Stay { show: :floating, piece: :fern, spot: :landing, weeks: 3 },
  Stay { show: :treasures, piece: :mantua, spot: :costume },
  Stay { show: :treasures, piece: :orchard, spot: :north },
  Stay { show: :treasures, piece: :psalter, spot: :cradle, opening: 1 },
  Stay { show: :estuary, piece: :marsh, spot: :quay },
]

pub fn sample_register(today: Day) -> Register {
  monday = today - weekday(today)
  Register {
    items: Piece.all.map(piece => item_for(piece, monday)),
    exhibitions: Show.all.map(show => Exhibition {
      id: ExhibitionId(Int(show)),
      title: show.title,
      period: weeks(monday, show.week, show.weeks),
    }),
    lighting: Lighting {
      cases: Spot.all.map(spot => case_for(spot, monday)),
      hours: opening_hours(monday),
      venues: [
        Venue { id: harbor, name: "Harbor Museum", travel_days: 3, hours: OpeningHours.daily(9) },
      ],
    },
  }
}

fn weeks(monday: Int, first_week: Int, count: Int) -> Period {
  Period { first: monday + 7 * first_week, last: monday + 7 * (first_week + count) - 1 }
}

fn item_for(piece: Piece, monday: Int) -> Item {
  Item {
    id: ItemId(Int(piece)),
    title: piece.title,
    maker: piece.maker,
    number: piece.number,
    medium: piece.medium,
    allowance: piece.medium.usual_allowance,
    companion_set: piece.set,
    openings: openings_of(piece),
    showings: stays.filter(stay => stay.piece == piece).map(stay => showing_for(stay, monday)),
  }
}

fn openings_of(piece: Piece) -> List<Opening> {
  labels: List<Text> = match piece {
    :herbal => ["Mandrake, 12v–13r", "Damask rose, 40v–41r", "Saffron, 77v–78r", "Poppy, 90v–91r"]
    :psalter => ["Beatus page, 7v–8r", "Bird border, 52v–53r"]
    else => []
  }

  allowance = Allowance { lux_hours: 32_000, years: 5 }
  List.filled_by(labels.size, i => Opening { id: OpeningId(i), label: labels[i], allowance })
}

fn showing_for(stay: Stay, monday: Int) -> Showing {
  Showing {
    exhibition: ExhibitionId(Int(stay.show)),
    case: CaseId(Int(stay.spot)),
    period: weeks(
      monday,
      stay.show.week + stay.skips,
      stay.weeks else (stay.show.weeks - stay.skips),
    ),
    opening: stay.opening.map(number => OpeningId(number)),
  }
}

// The costume case has a fortnight's gap in its readings, and the landing's have lapsed. The quay
// wall is the borrower's.
fn case_for(spot: Spot, monday: Int) -> Case {
  var readings: List<Reading> = [
    Reading {
      id: 1,
      period: weeks(monday, -160, if spot == :costume { 78 } else { 80 }),
      lux: spot.lux + 5,
    },
    Reading { id: 2, period: weeks(monday, -80, 70), lux: spot.lux - 2 },
  ]
  if spot != :landing {
    readings.push(Reading { id: 3, period: weeks(monday, -10, 104), lux: spot.lux })
  }

  Case {
    id: CaseId(Int(spot)),
    name: spot.title,
    gallery: spot.gallery,
    readings,
    place: if spot == :quay { harbor } else { none },
  }
}

fn opening_hours(monday: Int) -> OpeningHours {
  OpeningHours {
    first_week: [0, 7, 7, 7, 10.5, 8, 6.5],
    special_days: [
      SpecialDays { id: 1, reason: "Closed for rewiring", period: weeks(monday, -40, 1), hours: 0 },
      SpecialDays {
        id: 2,
        reason: "Festival late nights",
        period: weeks(monday, 26, 1),
        hours: 12,
      },
    ],
  }
}
