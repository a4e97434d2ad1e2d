// A chart of the light in the span that ends on each day. The allowance holds wherever the curve is
// under its line.
import ../desk
import ../rules/exposure { ledger_of }
import ../rules/item { Item }
import ../rules/ledger { Ledger, Span }
import ../rules/lighting { units_per_lux_hour }
import ../rules/standing { Standing }
import ../words
import ./scale { Scale }
import ./timeline { Axis, Gridlines, Lane }

const most_points = 240
const most_levels = 5
const days_in_a_long_step = 30

data Point { x: F64, light: Int }

// `standing` has the surface to draw, and the span to mark until the pointer or a key picks
// another.
pub view RollingChart(item: Item, standing: Standing) {
  var pointed: Int? = none

  live days = standing.surface.allowance.span_days()
  live limit = standing.surface.allowance.limit()
  live lit = item.showings.filter(it => it.lights(standing.surface))
  live ledger = ledger_of(desk.register.lighting, @lit, standing.surface)
  live scale = scale_for(@ledger, standing.span, desk.today)
  live total = curve(@ledger, @days, @scale, @scale.last)
  live received = curve(@ledger, @days, @scale, desk.today - 1)
  live top = max(@limit, @total.map(it => it.light).max() else 0) * 6 / 5
  live levels = levels_to(@top / units_per_lux_hour)
  live marked = if @pointed is some(last) { span_to(@ledger, @days, last) } else { standing.span }

  fn step(event: KeyEvent) {
    if event.alt or event.ctrl or event.meta { return }
    day = match event.key {
      "ArrowLeft" | "ArrowDown" => @marked.last - 1
      "ArrowRight" | "ArrowUp" => @marked.last + 1
      "PageDown" => @marked.last - days_in_a_long_step
      "PageUp" => @marked.last + days_in_a_long_step
      "Home" => @scale.first
      "End" => @scale.last
      else => return
    }

    @pointed = day.clamp(@scale.first, @scale.last)
    event.prevent_default()
  }

  <figure class="rolling" style.--digits={words.light(@top).char_count()}>
    <figcaption>
      <strong>{words.light(@marked.light)}</strong>
      " in the span {words.dates(@marked.first, @marked.last)}"
    </figcaption>
    <div
      class="plot"
      role="slider"
      tabindex="0"
      aria-label="The day on which the span ends"
      aria-valuemin={@scale.first}
      aria-valuemax={@scale.last}
      aria-valuenow={@marked.last}
      aria-valuetext="{words.day(@marked.last)}: {words.light(@marked.light)}"
      on.keydown={step(event)}
      on.blur={@pointed = none}
      on.pointermove={@pointed = @scale.day_at(event.x / event.width)}
      on.pointerleave={@pointed = none}
    >
      <span
        class="marked"
        style.left="{@scale.at(@marked.first)}%"
        style.width="{@scale.width(@marked.first, @marked.last)}%"
      ></span>
      <Gridlines scale={@scale}/>
      for level in @levels {
        <span class="level" style.bottom="{F64(level * units_per_lux_hour) * 100.0 / F64(@top)}%">
          <small>{words.light(level * units_per_lux_hour)}</small>
        </span>
      }
      <svg
        viewBox="0 0 100 100"
        preserveAspectRatio="none"
        role="img"
        aria-label="The light in the span that ends on each day"
      >
        <polygon class="total" points={outline(@total, 0, @top)}/>
        <polygon class="past" points={outline(@received, 0, @top)}/>
        <polygon class="excess" points={outline(@total, @limit, @top)}/>
      </svg>
      <span class="limit" style.bottom="{F64(@limit) * 100.0 / F64(@top)}%">
        <small>"Allowance: {words.allowed(standing.surface.allowance)}"</small>
      </span>
    </div>
    <Lane scale={@scale} item={item} showings={@lit}/>
    <Axis scale={@scale}/>
  </figure>
}

// Round numbers of lux hours for the vertical scale, from 0 to no more than `highest`.
fn levels_to(highest: Int) -> List<Int> {
  var power = 1
  loop {
    if [power, 2 * power, 5 * power].first_where(it => highest / it < most_levels) is some(step) {
      return List.filled_by(highest / step + 1, i => i * step)
    }

    power *= 10
  }
}

expect levels_to(1) == [0, 1]
expect levels_to(72_000) == [0, 20_000, 40_000, 60_000]
expect levels_to(100_000) == [0, 50_000, 100_000]

fn span_to(light: Ledger, days: Int, last: Int) -> Span {
  Span { first: last - days + 1, last, light: light.between(last - days + 1, last) }
}

// The chart runs on until the last of the light has left the span.
fn scale_for(light: Ledger, marked: Span, today: Int) -> Scale {
  days = marked.last - marked.first + 1
  margin = days / 12
  if light.end() == light.first {
    return Scale { first: today - margin, last: today + days + margin }
  }

  Scale { first: min(light.first, today) - margin, last: max(light.end() + days, today) + margin }
}

// Each point is the highest of the days that it stands for, so that no peak is smoothed away. Light
// after the day `until` is left out.
fn curve(light: Ledger, days: Int, along: Scale, until: Int) -> List<Point> {
  step = along.days().ceil_div(most_points)
  var points = List<Point>(), highest = 0
  for day in along.first..=along.last {
    highest = max(highest, light.between(day - days + 1, min(day, until)))
    if (day - along.first) % step == 0 or day == along.last {
      points.push(Point { x: along.at(day), light: highest })
      highest = 0
    }
  }

  points
}

// The shape between a curve and a floor, wherever the curve is the higher.
fn outline(points: [Point], floor: Int, top: Int) -> Text {
  (some(first), some(last)) = (points.first(), points.last()) else return ""
  corners = [Point { x: first.x, light: floor }] + points + [Point { x: last.x, light: floor }]
  corners
    .map(it => {
      y = 100.0 - F64(max(it.light, floor)) * 100.0 / F64(top)
      "{it.x.to_fixed(2)},{y.to_fixed(2)}"
    })
    .join(" ")
}
