// What a curator should look at. Only a fact can leave an object over its allowance, or a journey
// short.
import ./calendar { Day }
import ./item { Item, Showing }
import ./journeys { Journey, short_journeys }
import ./lighting { Lighting }
import ./objections { overexposes }
import ./standing { Standing, standings_around, tightest }

pub type Concern =
  | misfit(Showing, Standing)  // A booking that no longer fits.
  | overexposed(Standing)      // An excess that has already been received.
  | short_journey(Journey)
  | outlasts_case(Showing)  // A showing that hasn't ended, and runs past its case's last day.
  | unmeasured(showing: Showing, days: Int)  // A showing that hasn't ended, and lacks readings.

// A case needs no readings after its last day.
spec fn lacks_readings(lighting: Lighting, showing: Showing, today: Day) -> Bool {
  showing.period.last >= today and any day in showing.period.first..=showing.period.last {
    lighting.is_in_use(showing.case, day) and lighting.is_unmeasured(showing.case, day)
  }
}

spec fn outlasts_its_case(lighting: Lighting, showing: Showing, today: Day) -> Bool {
  showing.period.last >= today and any day in showing.period.first..=showing.period.last {
    not lighting.is_in_use(showing.case, day)
  }
}

// `now` is the standing of the object's most exposed surface.
pub fn concerns_about(lighting: Lighting, item: Item, now: Standing, today: Day) -> List<Concern> {
  claim now.is_over() == any it in result { it is :misfit(_, _) | :overexposed(_) }
  claim every journey: Journey {
    result.has(:short_journey(journey)) == journey.is_short(lighting, item.showings, today)
  }

  claim every showing in item.showings {
    if lacks_readings(lighting, showing, today) {
      any it in result { it is :unmeasured(flagged, _) and flagged == showing }
    }
  }

  claim every it in result {
    if it is :unmeasured(showing, _) {
      item.showings.has(showing) and lacks_readings(lighting, showing, today)
    }
  }

  claim every showing: Showing {
    result.has(:outlasts_case(showing))
      == (item.showings.has(showing) and outlasts_its_case(lighting, showing, today))
  }

  var found = if now.is_over() { misfits(lighting, item, today) } else { [] }
  if now.is_over() and found.is_empty() { found.push(:overexposed(now)) }
  found += short_journeys(lighting, item.showings, today).map(it => Concern.short_journey(it))
  for showing in item.showings {
    if showing.period.last < today { continue }
    if lighting.is_outlasted(showing.case, showing.period) { found.push(:outlasts_case(showing)) }

    in_use = lighting.days_in_use(showing.case, showing.period) else continue
    days = lighting.unmeasured_days(showing.case, in_use)
    prove (days > 0) == lacks_readings(lighting, showing, today)
    if days > 0 { found.push(:unmeasured(showing, days)) }
  }

  found
}

fn misfits(lighting: Lighting, item: Item, today: Day) -> List<Concern> {
  item.showings
    .filter(showing => {
      others = item.without(showing).showings
      item.surfaces().any(surface => overexposes(lighting, others, item.showings, surface, today))
    })
    .map(
      showing => Concern.misfit(showing, tightest(standings_around(lighting, item, showing, today)))
    )
}
