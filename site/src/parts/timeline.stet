// The pieces that every drawing of time shares.
import ../desk
import ../rules/calendar { Period, date_of }
import ../rules/item { Item, Showing }
import ../words
import ./scale { Scale, Tick }

// A label further along than this, in percent, would be cut off.
const last_label_at = 93.0

// With `names_ends`, a first or last year that has no label gets one at the edge. Each of those has
// a box that reaches to the nearest tick, and the style sheet hides it if that's too narrow.
pub view Axis(scale: Scale, names_ends: Bool = false) {
  live ticks = scale.ticks().filter(it => scale.at(it.day) < last_label_at)

  <div class="axis" aria-hidden="true">
    if names_ends and unnamed_year(scale.first, @ticks) is some(year) {
      <div class="first-year" style.width="{scale.at(@ticks.first()?.day else scale.last)}%">
        <span>{year}</span>
      </div>
    }
    for tick in @ticks {
      <span class="tick" style.--at="{scale.at(tick.day)}%">{tick.label}</span>
    }
    if names_ends and unnamed_year(scale.last, @ticks) is some(year) {
      <div class="last-year" style.left="{scale.at(@ticks.last()?.day else scale.first)}%">
        <span>{year}</span>
      </div>
    }
  </div>
}

fn unnamed_year(day: Int, ticks: [Tick]) -> Text? {
  year = "{date_of(day).year}"
  if ticks.any(it => it.label == year) { none } else { year }
}

pub view Gridlines(scale: Scale) {
  for tick in scale.ticks() {
    <span class="gridline" style.left="{scale.at(tick.day)}%"></span>
  }
  if scale.has(desk.today) {
    <span class="gridline today" style.left="{scale.at(desk.today)}%"></span>
  }
}

// Showings as bars, which are hatched wherever their case has no reading.
pub view Lane(scale: Scale, item: Item, showings: [Showing]) {
  <div class="lane">
    <Gridlines scale={scale}/>
    for i, showing in showings key i {
      tip = describe(item, showing)
      if showing.before(desk.today) is some(past) {
        <Bar scale={scale} days={past.period} class="received" data-tip={tip}/>
      }
      if showing.since(desk.today) is some(rest) {
        <Bar scale={scale} days={rest.period} class="planned" data-tip={tip}/>
      }
      for gap in desk.register.lighting.gaps(showing.case, showing.period) key gap.first {
        <Bar scale={scale} days={gap} class="assumed" data-tip="No reading: {words.period(gap)}"/>
      }
    }
  </div>
}

pub view Bar(scale: Scale, days: Period, ...span) {
  if days.last >= scale.first and days.first <= scale.last {
    <span
      class="bar"
      style.left="{scale.at(days.first)}%"
      style.width="{scale.width(days.first, days.last)}%"
      ...
    ></span>
  }
}

pub view Legend() {
  <p class="legend">
    <span><i class="received"></i>"Received"</span>
    <span><i class="planned"></i>"Planned"</span>
    <span><i class="assumed"></i>"No reading"</span>
    <span><i class="today"></i>"Today"</span>
  </p>
}

fn describe(object: Item, showing: Showing) -> Text {
  words.joined([
    desk.register.exhibition_title(showing.exhibition),
    words.shown_at(object, showing.opening),
    desk.register.case_name(showing.case),
    words.period(showing.period),
  ])
}
