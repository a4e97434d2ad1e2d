// The page's state: the saved register, and what's worked out from it.
import json
import storage
import extra/undo
import ./clock { local_clock }
import ./rules/calendar { Day }
import ./rules/register { Refusal, Register, changed_elsewhere }
import ./rules/sample { sample_register }
import ./rules/saved_register { SavedRegister }

const storage_key = "register"

pub const unreadable = Refusal {
  reason: "The saved register can't be read, so nothing can be changed until it's replaced under Backups.",
}

pub var history = undo.History<SavedRegister>.new(max_steps: 50)

// An earlier day's steps are forgotten, since undoing one could erase light received since.
live clock = local_clock(on.new_day: @history.clear())
pub live today = @clock.today

// Undo is forgotten when another tab saves, since it would erase that tab's work.
live saved = storage.slot(
  storage_key,
  whole(sample_register(@today)),
  area: :unsent,
  shows_notice: false,
  on.outside_change: @history.clear(),
)

// A slot with an unsaved change takes no notice of other tabs, so the page has to. `failed` has the
// text that was stored at the time, and it's `overtaken` once another tab has saved since.
type LastSave = succeeded | failed(stored: Text?) | overtaken

var last_save = LastSave.succeeded
live other_tabs = storage.watch(storage_key, on.outside_change: check_other_tabs())

pub live has_failed = @saved.has_failed
pub live is_overtaken = @last_save == :overtaken
pub live is_unreadable = @saved.is_unreadable
pub live is_first_visit = @saved.found is none and not @is_unreadable

pub live register = @saved.value.register

pub live bookings = @register.bookings()

fn stored_text() -> Text? { Storage.get(:unsent, storage_key) }

fn check_other_tabs() {
  if @last_save is :failed(stored) and stored != stored_text() {
    @last_save = :overtaken
    @history.clear()
  }
}

fn note_the_save() {
  @last_save = if @has_failed { :failed(stored_text()) } else { :succeeded }
}

// `after` was made from `before`, so it would erase whatever another tab has saved since. It was
// made on `day`, so on a later one it could erase light that has been received since.
pub fn accept(before: Register, after: Register, day: Day) {
  claim if succeeds { SavedRegister.accept(proposed: after, today: day) returned _ }

  catch_up()
  if @is_unreadable { fail unreadable }
  if @today != day {
    fail Refusal { reason: "A new day has begun. Look again before you save." }
  }

  @saved.change(newest => {
    if newest.register != before { fail changed_elsewhere }
    newest.accept(after, day)
  })

  // Unsaved changes build on each other, so the first of them is the one that can be overtaken.
  if @last_save == :succeeded or not @has_failed { note_the_save() }
  if after != before and not @is_overtaken { @history.record(whole(before)) }
}

// The computer may have only just woken, or another tab may have saved something that this one
// hasn't yet heard of.
pub fn catch_up() {
  @clock.catch_up()
  check_other_tabs()
  @saved.read_again()
  if @is_unreadable { @history.clear() }
}

// What's stored, if it can't be read as a register.
pub fn unread_text() -> Text? {
  text = try stored_text()
  if json.try_decode<SavedRegister>(text) is none { text } else { none }
}

// A whole register is taken as it is, and the overview shows any excess that it has.
pub fn replace_all(other: Register) {
  catch_up()
  if unread_text() is some(text) {
    // The slot won't write over such text with the sample, or if there's no room for a copy of it.
    // There's no step of Undo, since it would go back to the sample.
    _ = Storage.set(:unsent, "{storage_key}.unread", text)
    if Storage.set(:unsent, storage_key, json.encode(other)) { @saved.read_again() }
  } else if @is_overtaken
      and json.try_decode<SavedRegister>(stored_text() else "") is some(theirs) {
    @history.record(theirs)
  } else {
    @history.record(@saved.value)
  }

  overwrite(whole(other))
}

fn overwrite(other: SavedRegister) {
  @saved.set(other)
  note_the_save()
}

fn whole(other: Register) -> SavedRegister {
  SavedRegister.of(other) else panic("only a draft can have an object in two places")
}

pub fn step_back() {
  catch_up()
  var restored = copy @saved.value
  if @history.undo(edit restored) { overwrite(restored) }
}

pub fn step_forward() {
  catch_up()
  var restored = copy @saved.value
  if @history.redo(edit restored) { overwrite(restored) }
}
