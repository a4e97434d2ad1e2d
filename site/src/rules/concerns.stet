// What a curator should look at. Only a corrected fact can leave an object over its allowance.
import ./calendar { Day }
import ./item { Item, Showing }
import ./lighting { Lighting }
import ./offers { fits }
import ./standing { Standing, standings_around, tightest }

pub type Concern =
  | misfit(Showing, Standing)                // A booking that no longer fits.
  | overexposed(Standing)                    // An excess that has already been received.
  | unmeasured(showing: Showing, days: Int)  // A showing that hasn't ended, and lacks readings.

// `now` is the standing of the object's most exposed surface.
pub fn concerns_about(lighting: Lighting, item: Item, now: Standing, today: Day) -> List<Concern> {
  var found = if now.is_over() { misfits(lighting, item, today) } else { [] }
  if now.is_over() and found.is_empty() { found.push(:overexposed(now)) }
  for showing in item.showings {
    if showing.period.last < today { continue }
    days = lighting.unmeasured_days(showing.case, showing.period)
    if days > 0 { found.push(:unmeasured(showing, days)) }
  }

  found
}

fn misfits(lighting: Lighting, item: Item, today: Day) -> List<Concern> {
  item.showings
    .filter(showing => not fits(lighting, item.without(showing), showing, today))
    .map(
      showing => Concern.misfit(showing, tightest(standings_around(lighting, item, showing, today)))
    )
}
