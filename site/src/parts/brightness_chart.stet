import ../desk
import ../rules/calendar { Period, latest_day }
import ../rules/item { Showing }
import ../rules/lighting { Case }
import ../words
import ./scale { Scale }
import ./timeline { Axis, Gridlines }

const days_ahead = 90

// A narrower column, in percent of the chart, has no room for its figure.
const least_labeled_width = 4.0

// The brightness that's counted for each day that a case is in use, measured or assumed.
pub view BrightnessChart(case: Case, showings: [Showing]) {
  live periods = case.readings.map(it => it.period) + showings.map(it => it.period)
  live first = min(desk.today, @periods.map(it => it.first).min() else desk.today)
  live last =
    min(max(desk.today, @periods.map(it => it.last).max() else desk.today) + days_ahead, latest_day)
  live scale = Scale { first: @first, last: @last }
  live in_use = desk.register.lighting.days_in_use(case.id, Period { first: @first, last: @last })
  live stretches = @in_use.map(days => desk.register.lighting.stretches(case.id, days)) else []
  live top = F64(desk.register.lighting.assumed_lux(case)) * 1.2

  <div>
    <div class="plot">
      <Gridlines scale={@scale}/>
      for stretch in @stretches key stretch.period.first {
        width = @scale.width(stretch.period.first, stretch.period.last)
        <span
          class="stretch"
          class.assumed={stretch.is_assumed}
          style.left="{@scale.at(stretch.period.first)}%"
          style.width="{width}%"
          style.height="{F64(stretch.lux) * 100.0 / @top}%"
          data-tip="{words.brightness(stretch.lux, stretch.is_assumed)}, {words.period(stretch.period)}"
        >
          if width >= least_labeled_width { <small>{stretch.lux.with_commas()}</small> }
        </span>
      }
    </div>
    <Axis scale={@scale}/>
  </div>
}
