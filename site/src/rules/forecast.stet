// What would happen if a showing were booked.
import ./agreement { lux_to_agree }
import ./calendar { Day }
import ./item { Item, Showing }
import ./journeys { Absence, absences }
import ./lighting { Lighting, Lux }
import ./offers { Advice, Offer, Remedy, advice_on }
import ./register { Booking, Register, changed_elsewhere }
import ./standing { Standing, standings_around, tightest }

const most_of_each_remedy = 3

// An offer, with how it would leave its object.
pub data Choice { offer: Offer, standing: Standing }

pub data Forecast {
  // The object, with the showing among its others.
  item: Item,
  showing: Showing,
  standings: List<Standing>,
  // Another showing that it would meet.
  clash: Showing?,
  // The showings elsewhere that it would leave too few days to travel from or to.
  too_near: List<Absence>,
  fits: Bool,
  // A booking that doesn't fit can still be saved if it makes nothing worse.
  can_save: Bool,
  choices: List<Choice>,
  // This is none for a showing that begins in the past, or has no open day.
  lux_to_agree: Lux?,
}

// `cleared` is the saved register without whatever the booking replaces.
pub fn Forecast.new(saved: Register, cleared: Register, wanted: Booking, today: Day) -> Forecast {
  claim if succeeds {
    every it in result.choices { it.offer.keeps_to_its_case(cleared.lighting) }
  }

  var after = copy cleared
  after.book(wanted)
  item = after.item(wanted.item) else fail changed_elsewhere
  others = cleared.item(wanted.item) else fail changed_elsewhere
  Advice { fits, offers } = advice_on(cleared, wanted, today)
  Forecast {
    item,
    showing: wanted.showing,
    standings: standings_around(after.lighting, item, wanted.showing, today),
    clash: cleared.showings_of(item.id)
      .first_where(it => it.period.overlaps(wanted.showing.period)),
    too_near: too_near(after.lighting, item, wanted.showing, today),
    fits,
    can_save: fits or (after != saved and saved.permits(after, today)),
    choices: best_choices(cleared, offers, today),
    lux_to_agree: if wanted.showing.period.first < today {
      none
    } else {
      lux_to_agree(cleared.lighting, others, wanted.showing)
    },
  }
}

// The nearest on each side, of those whose journey needs one of a showing's coming days.
fn too_near(lighting: Lighting, item: Item, showing: Showing, today: Day) -> List<Absence> {
  coming = showing.since(today)?.period else return []
  met = absences(lighting, item.showings, lighting.place_of(showing.case), today)
    .filter(it => it.meets(coming))
    .sorted_by(it => it.showing.period.first)
  earlier = met.last_where(it => it.showing.period.last < coming.first)
  later = met.first_where(it => it.showing.period.first > coming.last)
  [earlier, later].filter_map(it => it)
}

// The gentlest few of each remedy.
fn best_choices(register: Register, offers: [Offer], today: Day) -> List<Choice> {
  claim every it in result { offers.has(it.offer) }

  all = offers
    .filter_map(offer => weigh(register, offer, today))
    .sorted_by(it => it.standing.percent())
  Remedy.all.flat_map(remedy => {
    var alike = all.filter(it => it.offer.remedy == remedy)
    alike.truncate(most_of_each_remedy)
    alike
  })
}

fn weigh(register: Register, offer: Offer, today: Day) -> Choice? {
  var item = copy (try register.item(offer.booking.item))
  item.add(offer.booking.showing)
  Choice {
    offer,
    standing: tightest(standings_around(register.lighting, item, offer.booking.showing, today)),
  }
}
