// The register that the page shows, and the four ways to save it: an edit, a replacement, Undo and
// Redo.
import extra/undo
import ./clock { local_clock }
import ./rules/calendar { Day }
import ./rules/register { Refusal, Register, changed_elsewhere }
import ./rules/sample { sample_register }
import ./rules/saved_register { SavedRegister }
import ./store { register_store, unread_text }

pub const unreadable = Refusal {
  reason: "The saved register can't be read, so nothing can be changed until it's replaced under Backups.",
}

pub var history = undo.History<SavedRegister>.new(max_steps: 50)

// An earlier day's steps are forgotten, since undoing one could erase light received since.
live clock = local_clock(on.new_day: @history.clear())
pub live today = @clock.today

// They're also forgotten when another tab saves, since undoing one would erase that tab's work.
live saved = register_store(as_saved(sample_register(@today)), on.outside_change: @history.clear())

pub live register = @saved.value.register
pub live bookings = @register.bookings()

pub live has_failed = @saved.has_failed
pub live is_overtaken = @saved.is_overtaken
pub live is_unreadable = @saved.is_unreadable
pub live is_first_visit = @saved.is_first_visit

// The computer may have only just woken, or another tab may have saved something that this one
// hasn't yet heard of.
pub fn catch_up() {
  @clock.catch_up()
  @saved.catch_up()
  if @is_unreadable { @history.clear() }
}

// `after` was made from `before`, so it would erase whatever another tab has saved since. It was
// made on `day`, so on a later one it could erase light that has been received since.
pub fn accept(before: Register, after: Register, day: Day) {
  claim if succeeds { SavedRegister.accept(proposed: after, today: day) returned _ }

  catch_up()
  if @is_unreadable { fail unreadable }
  if @today != day {
    fail Refusal { reason: "A new day has begun. Look again before you save." }
  }

  @saved.change(newest => {
    if newest.register != before { fail changed_elsewhere }
    newest.accept(after, day)
  })

  if after != before and not @is_overtaken { @history.record(as_saved(before)) }
}

// A whole register is taken as it is, and the overview shows any excess that it has. Replacing a
// damaged save has no step of Undo, since that would go back to the sample.
pub fn replace_all(other: Register) {
  catch_up()
  replacement = as_saved(other)
  match unread_text() {
    some(damaged) => @saved.set_aside(damaged, replacement)
    none => @history.record(@saved.newest())
  }

  @saved.overwrite(replacement)
}

pub fn step_back() {
  catch_up()
  var restored = copy @saved.value
  if @history.undo(edit restored) { @saved.overwrite(restored) }
}

pub fn step_forward() {
  catch_up()
  var restored = copy @saved.value
  if @history.redo(edit restored) { @saved.overwrite(restored) }
}

fn as_saved(other: Register) -> SavedRegister {
  SavedRegister.of(other) else panic("only a draft can have an object in two places")
}
