import ../desk
import ../rules/calendar { Day }
import ../rules/rest { Trial }
import ../words

// The showing that "can go on show" is worked out for.
pub view TrialFields() {
  <p class="trial">
    "For a showing of"
    <input
      aria-label="Weeks on show"
      inputmode="numeric"
      value={desk.trial.weeks}
      on.change={desk.set_trial(Trial { ..desk.trial, weeks: value })}
    />
    "weeks at"
    <input
      aria-label="Lux on show"
      inputmode="numeric"
      value={desk.trial.lux}
      on.change={desk.set_trial(Trial { ..desk.trial, lux: value })}
    />
    if desk.register.lighting.venues.is_empty() { "lux" } else { "lux at the museum" }
  </p>
}

pub fn when_ready(next: Day?) -> Text {
  day = next else return "Only shorter or dimmer"
  if day == desk.today { "Today" } else { words.day(day) }
}
