// Cuts an object's plans back until they fit. Days that have passed are never cut.
import ./calendar { Day }
import ./item { Item, Showing }
import ./lighting { Lighting }
import ./offers { fits, joining_late, leaving_early }

// Showings that aren't among the `settled` ones give way first, so an extension never takes light
// that was promised to another exhibition. After those, the latest give way.
pub fn shortened(lighting: Lighting, item: Item, settled: [Showing], today: Day) -> Item {
  var kept = copy item
  for wanted in item.showings.sorted_by(it => (settled.has(it), -it.period.first)) {
    kept.showings.retain(it => it != wanted)
    if fitting_part(lighting, kept, wanted, today) is some(part) { kept.showings.push(part) }
  }

  kept.showings.sort_by(it => it.period.first)
  kept
}

fn fitting_part(lighting: Lighting, item: Item, wanted: Showing, today: Day) -> Showing? {
  if wanted.period.last < today or fits(lighting, item, wanted, today) { return wanted }
  if leaving_early(lighting, item, wanted, today) is some(part) and part.period.last >= today {
    return part
  }

  wanted.before(today) else joining_late(lighting, item, wanted, today)
}
