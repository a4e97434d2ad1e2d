import ../desk
import ../parts/meter { Meter }
import ../parts/rolling_chart { RollingChart }
import ../rules/forecast { Forecast }
import ../rules/offers { Offer }
import ../rules/register { Booking }
import ../rules/standing { tightest }
import ../words

// Says whether a showing fits, and offers what would. Choosing an offer only fills in the form.
pub view ForecastPanel(forecast: Forecast, on.choose: Booking) {
  live worst = tightest(forecast.standings)
  live outlasted_day =
    desk.register.lighting.outlasted_day(forecast.showing.case, forecast.showing.period)
  live tone: Literal = if not forecast.can_save {
    "danger"
  } else if @worst.is_over() or not forecast.too_near.is_empty() {
    "warning"
  } else {
    "success"
  }

  <div class="stack forecast" tabindex="-1">
    <p class="alert verdict {@tone}" role="status">{verdict(forecast)}</p>
    <p class="sum muted">{reckoning(forecast)}</p>
    if @outlasted_day is some(last) {
      <p class="warning">
        "This runs past its case's last day in use, {words.day(last)}, and that light is still counted."
      </p>
    }
    if forecast.lux_to_agree is some(lux) {
      <p class="agreed">
        "Lux to agree: "
        <strong>
          if lux == 0 { "even 1 lux is too much" } else { "{words.brightness(lux, false)} at most" }
        </strong>
      </p>
    }
    if forecast.clash is none {
      <RollingChart item={forecast.item} standing={@worst}/>
      if forecast.standings.size > 1 {
        <div class="row spread">
          for i, each in forecast.standings key i {
            <span class="surface">
              "{words.surface(forecast.item, each.surface.opening)} " <Meter standing={each}/>
            </span>
          }
        </div>
      }
    }
    if not forecast.fits or not forecast.choices.is_empty() {
      <div class="offers">
        <h3>
          if forecast.fits {
            "This would end by its case's last day"
          } else if not forecast.choices.is_empty() {
            "These would fit"
          } else if forecast.showing.period.first < desk.today {
            "Remedies are for a showing that begins today or later"
          } else {
            "No shorter showing, dimmer case or companion would fit"
          }
        </h3>
        for i, choice in forecast.choices key i {
          (kind, detail) = describe(choice.offer)
          <button type="button" class="plain offer" on.click={on.choose(choice.offer.booking)}>
            <span class="what"><strong>"{kind}: "</strong> {detail}</span>
            <Meter standing={choice.standing}/>
          </button>
        }
      </div>
    }
  </div>
}

fn verdict(found: Forecast) -> Text {
  if found.clash is some(other) {
    return "It's already in {desk.register.exhibition_title(other.exhibition)}, {words.period(other.period)}."
  }

  worst = found.standings.min_by(it => it.left()) else panic("a showing lights something")
  var reasons = found.too_near.map(it => {
    way = if it.showing.period.first < found.showing.period.first { "from" } else { "to" }
    "The journey {way} {words.stop(desk.register, it.showing)} needs {it.travel_days.with_noun("free day", "free days")}."
  })

  if worst.is_over() {
    reasons.push("This leaves {words.part(found.item, worst)} {words.excess(worst)}.")
  }

  if reasons.is_empty() {
    return "This fits, with {words.light_left(worst.left())} to spare."
  }

  if found.can_save {
    why = if found.too_near.is_empty() {
      "plans no more light there"
    } else {
      "makes that no worse"
    }

    reasons.push("It can be saved, since it {why}.")
  }

  reasons.join(" ")
}

fn reckoning(found: Forecast) -> Text {
  (lighting, case, period) = (desk.register.lighting, found.showing.case, found.showing.period)
  unmeasured = lighting.unmeasured_days(case, period)
  words.joined([
    period.days().with_noun("day", "days"),
    "{words.duration(lighting.hours_in(case).during(period))} lit",
    words.light(lighting.dose_during(case, period)),
    if unmeasured == 0 { "" } else { "no reading for {unmeasured.with_noun("day", "days")}" },
  ])
}

fn describe(offer: Offer) -> (Text, Text) {
  showing = offer.booking.showing
  object = desk.register.item(offer.booking.item) else return ("", "")
  opening = words.shown_at(object, showing.opening)
  days = "{words.period(showing.period)} ({showing.period.days().with_noun("day", "days")})"
  match offer.remedy {
    :leave_early => ("Take it off early", days)
    :join_late => ("Put it up later", days)
    :middle_part => ("Put it up later and take it off early", days)
    :dimmer_case => ("Dimmer case", desk.register.case_name(showing.case))
    :other_opening => ("Another opening", opening)
    :companion => ("Rested companion", words.joined([object.title, opening]))
  }
}
