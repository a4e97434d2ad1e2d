// The page's state: the saved register, and what's worked out from it.
import locale
import storage
import ./rules/calendar { Day, day_of }
import ./rules/rest { Trial }
import ./rules/sample { sample_register }
import ./rules/summary { summarize }

pub var today = current_day()
pub var trial = Trial {}

live saved = storage.slot("register", sample_register(@today), area: :unsent)

pub live register = @saved.value

pub live summaries = Map.of(@register.items, it => {
  (Int(it.id), summarize(@register.lighting, it, @trial, @today))
})

fn current_day() -> Day {
  date = locale.local_date(Clock.now()) else panic("the device has no date")
  day_of(date) else panic("the device's clock is centuries out")
}

// A register may be left open overnight.
task follow_the_date {
  loop {
    await sleep(1m)
    @today = current_day()
  }
}

pub fn set_trial(wanted: Trial) { @trial = wanted }
