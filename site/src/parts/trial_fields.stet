import ../desk
import ../readiness
import ../rules/calendar { Day }
import ../rules/rest { Trial }
import ../words

// The showing that "can go on show" is worked out for.
pub view TrialFields() {
  <p class="trial">
    "For a showing of"
    <input
      aria-label="Weeks on show"
      inputmode="numeric"
      value={readiness.trial.weeks}
      on.change={readiness.set_trial(Trial { ..readiness.trial, weeks: value })}
    />
    "weeks at"
    <input
      aria-label="Lux on show"
      inputmode="numeric"
      value={readiness.trial.lux}
      on.change={readiness.set_trial(Trial { ..readiness.trial, lux: value })}
    />
    if desk.register.lighting.venues.is_empty() { "lux" } else { "lux at the museum" }
  </p>
}

pub fn when_ready(next: Day?) -> Text {
  day = next else return "Only shorter or dimmer"
  if day == desk.today { "Today" } else { words.day(day) }
}
