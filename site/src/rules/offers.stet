// What can be done instead, when a showing doesn't fit or outlasts its case.
import unicode
import ./calendar { Day, Period }
import ./item { Item, Showing }
import ./lighting { Lighting }
import ./longest_run { longest_run, open_days }
import ./objections { allows, are_apart, can_add }
import ./register { Booking, Register }

pub table Remedy | is_shorter: Bool {
  leave_early    | true
  join_late      | true
  middle_part    | true
  dimmer_case    | false
  other_opening  | false
  companion      | false
}

pub data Offer { remedy: Remedy, booking: Booking }

// Whether a showing fits as it was asked for, and what could be booked in its place.
pub data Advice { fits: Bool, offers: List<Offer> = [] }

// No day of it comes after its case's last.
pub spec fn Offer.keeps_to_its_case(self, lighting: Lighting) -> Bool {
  showing = @booking.showing
  every day in showing.period.first..=showing.period.last { lighting.is_in_use(showing.case, day) }
}

// Whether an object can have this showing as well as those that it has.
pub fn fits(lighting: Lighting, item: Item, showing: Showing, today: Day) -> Bool {
  claim result == (are_apart(item.showings) and can_add(lighting, item, showing, today))

  allows(lighting, item.showings, Item { ..item, showings: item.showings + [showing] }, today)
}

pub fn can_book(register: Register, booking: Booking, today: Day) -> Bool {
  item = register.item(booking.item) else return false
  fits(register.lighting, item, booking.showing, today)
}

// Some run of a showing's days would fit while its case is in use, and its place opens on at least
// one of them.
spec fn has_part_that_fits(lighting: Lighting, item: Item, wanted: Showing, today: Day) -> Bool {
  are_apart(item.showings) and any run: Period {
    wanted.period.includes(run)
      and lighting.is_in_use(wanted.case, run.last)
      and open_days(lighting.hours_in(wanted.case), run.first, run.last) > 0
      and can_add(lighting, item, wanted.during(run), today)
  }
}

pub fn advice_on(register: Register, wanted: Booking, today: Day) -> Advice {
  claim result.fits == can_book(register, wanted, today)
  claim every offer in result.offers { can_book(register, offer.booking, today) }
  claim every offer in result.offers { offer.keeps_to_its_case(register.lighting) }
  claim every offer in result.offers { not result.fits or offer.remedy == :leave_early }
  claim if wanted.showing.period.first >= today
      and register.item(wanted.item) is some(item)
      and has_part_that_fits(register.lighting, item, wanted.showing, today) {
    result.fits or any offer in result.offers { offer.remedy.is_shorter }
  }

  (lighting, showing) = (register.lighting, wanted.showing)
  item = register.item(wanted.item) else return Advice { fits: false }
  fits_as_asked = fits(lighting, item, showing, today)
  if fits_as_asked and not lighting.is_outlasted(showing.case, showing.period) {
    return Advice { fits: true }
  }

  var tried = List<Offer>()
  if leaving_early(lighting, item, showing, today) is some(part) {
    tried.push(offer_of(:leave_early, item, part))
  }

  // A showing that fits needs no other remedy, and the others would change days that have passed.
  tries_others = not fits_as_asked and showing.period.first >= today
  if tries_others { tried += other_candidates(register, item, showing, today) }
  var offers = tried.filter(offer => can_be_offered(register, offer.booking, today))

  // If neither end of the showing can be kept, there may be room between them.
  if tries_others
      and not offers.any(offer => offer.remedy.is_shorter)
      and longest_anywhere(lighting, item, showing, today) is some(part) {
    offers.push(offer_of(:middle_part, item, part))
  }

  Advice { fits: fits_as_asked, offers }
}

fn can_be_offered(register: Register, booking: Booking, today: Day) -> Bool {
  not register.lighting.is_outlasted(booking.showing.case, booking.showing.period)
    and can_book(register, booking, today)
}

// The longest showing that fits, wherever it lies among the wanted days when its case is in use.
fn longest_anywhere(lighting: Lighting, item: Item, wanted: Showing, today: Day) -> Showing? {
  proved require wanted.period.first >= today
  claim if result is some(part) {
    fits(lighting, item, part, today) and lighting.is_in_use(part.case, part.period.last)
  }

  claim if result is none { not has_part_that_fits(lighting, item, wanted, today) }

  in_use = wanted.during(try lighting.days_in_use(wanted.case, wanted.period))
  part = wanted.during(try longest_run(lighting, item, in_use, none, today))
  if fits(lighting, item, part, today) { part } else { none }
}

// A later start, the dimmer cases and the stand-ins, whether or not they could be booked.
fn other_candidates(register: Register, item: Item, wanted: Showing, today: Day) -> List<Offer> {
  var found = List<Offer>()
  if joining_late(register.lighting, item, wanted, today) is some(part) {
    found.push(offer_of(:join_late, item, part))
  }

  found + in_dimmer_cases(register.lighting, item, wanted) + stand_ins(register, item, wanted)
}

fn offer_of(remedy: Remedy, item: Item, showing: Showing) -> Offer {
  Offer { remedy, booking: Booking { item: item.id, showing } }
}

fn in_dimmer_cases(lighting: Lighting, item: Item, wanted: Showing) -> List<Offer> {
  too_much = lighting.dose_during(wanted.case, wanted.period)
  lighting.cases
    .filter(case => case.place == lighting.place_of(wanted.case))
    .filter(case => lighting.dose_during(case.id, wanted.period) < too_much)
    .map(case => offer_of(:dimmer_case, item, Showing { ..wanted, case: case.id }))
}

// A book's other openings, and then the other objects in its companion set.
fn stand_ins(register: Register, item: Item, wanted: Showing) -> List<Offer> {
  var found = item.openings
    .filter(opening => wanted.opening != opening.id)
    .map(opening => offer_of(:other_opening, item, Showing { ..wanted, opening: opening.id }))
  for companion in companions_of(register, item) {
    for opening in companion.ways_to_show() {
      found.push(offer_of(:companion, companion, Showing { ..wanted, opening }))
    }
  }

  found
}

pub fn companions_of(register: Register, item: Item) -> List<Item> {
  if item.companion_set.is_blank() { return [] }
  set = unicode.name_key(item.companion_set)
  register.items.filter(
    other => other.id != item.id and unicode.name_key(other.companion_set) == set
  )
}

// The longest showing that fits, begins when the wanted one does, and ends by its case's last day.
pub fn leaving_early(lighting: Lighting, item: Item, wanted: Showing, today: Day) -> Showing? {
  in_use = try lighting.days_in_use(wanted.case, wanted.period)
  longest_from_one_end(
    lighting,
    item,
    in_use,
    today,
    days => wanted.before(wanted.period.first + days),
  )
}

// The longest showing that fits and ends when the wanted one does.
pub fn joining_late(lighting: Lighting, item: Item, wanted: Showing, today: Day) -> Showing? {
  longest_from_one_end(
    lighting,
    item,
    wanted.period,
    today,
    days => wanted.since(wanted.period.last - days + 1),
  )
}

// `longest_run` only takes coming days, but a showing that begins in the past can be offered an
// earlier end. So this puts each try through the booking's own check, which lets past days stand.
// Fewer days never give more light or take more of a journey, so it can search by halves. A part in
// which its place never opens would fit, but is no use to anyone.
fn longest_from_one_end(
  lighting: Lighting,
  item: Item,
  whole: Period,
  today: Day,
  part_of: fn(Int) -> Showing?,
) -> Showing? {
  var fitting = 0, too_long = whole.days() + 1
  while too_long - fitting > 1 {
    days = (fitting + too_long) / 2
    if fits(lighting, item, try part_of(days), today) { fitting = days } else { too_long = days }
  }

  part = try part_of(fitting)
  if lighting.hours_in(part.case).during(part.period) > 0 { part } else { none }
}
