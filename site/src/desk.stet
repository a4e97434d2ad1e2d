// The page's state: the saved register, and what's worked out from it.
import locale
import storage
import extra/undo
import ./rules/calendar { Day, day_of }
import ./rules/register { Refusal, Register, changed_elsewhere }
import ./rules/rest { Trial }
import ./rules/sample { sample_register }
import ./rules/saved_register { SavedRegister }
import ./rules/summary { summarize }

pub var today = current_day()
pub var trial = Trial {}
pub var history = undo.History<SavedRegister>.new(max_steps: 50)

// Undo is forgotten when another tab saves, since it would erase that tab's work.
live saved = storage.slot(
  "register",
  whole(sample_register(@today)),
  area: :unsent,
  shows_notice: false,
  on.outside_change: @history.clear(),
)

pub live has_failed = @saved.has_failed
pub live is_unreadable = @saved.is_unreadable
pub live is_first_visit = @saved.found is none

pub live register = @saved.value.register

pub live bookings = @register.bookings()

pub live summaries = Map.of(@register.items, it => {
  (Int(it.id), summarize(@register.lighting, it, @trial, @today))
})

fn current_day() -> Day {
  date = locale.local_date(Clock.now()) else panic("the device has no date")
  day_of(date) else panic("the device's clock is centuries out")
}

// An earlier day's steps are forgotten, since undoing one could erase light received since.
fn check_the_date() {
  day = current_day()
  if day != @today { @history.clear() }
  @today = day
}

// A register may be left open overnight.
task follow_the_date {
  loop {
    await sleep(1m)
    check_the_date()
  }
}

pub fn set_trial(wanted: Trial) { @trial = wanted }

// `after` was made from `before`, so it would erase whatever another tab has saved since. It was
// made on `day`, so on a later one it could erase light that has been received since.
pub fn accept(before: Register, after: Register, day: Day) {
  claim if succeeds { SavedRegister.accept(proposed: after, today: day) returned _ }

  check_the_date()
  if @today != day {
    fail Refusal { reason: "A new day has begun. Look again before you save." }
  }

  @saved.change(newest => {
    if newest.register != before { fail changed_elsewhere }
    newest.accept(after, day)
  })

  if after != before { @history.record(whole(before)) }
}

// The computer may have only just woken, or another tab may have saved something that this one
// hasn't yet heard of.
pub fn catch_up() {
  check_the_date()
  @saved.read_again()
}

// A whole register is taken as it is, and the overview shows any excess that it has.
pub fn replace_all(other: Register) {
  catch_up()
  @history.record(@saved.value)
  @saved.set(whole(other))
}

fn whole(other: Register) -> SavedRegister {
  SavedRegister.of(other) else panic("only a draft can have an object in two places")
}

pub fn step_back() {
  catch_up()
  var restored = copy @saved.value
  if @history.undo(edit restored) { @saved.set(restored) }
}

pub fn step_forward() {
  catch_up()
  var restored = copy @saved.value
  if @history.redo(edit restored) { @saved.set(restored) }
}
