// Keeps the register in the browser's storage, which can fill up, be damaged or have other writers.
import json
import storage
import ./rules/register { Refusal }
import ./rules/saved_register { SavedRegister }

const storage_key = "register"

// `fallback` is shown while nothing that can be read is stored.
pub helper register_store(fallback: SavedRegister, on.outside_change) {
  live slot = storage.slot(
    storage_key,
    fallback,
    area: :unsent,
    shows_notice: false,
    on.outside_change: on.outside_change(),
  )

  // This includes any changes that couldn't be saved.
  pub live value = @slot.value
  pub live is_unreadable = @slot.is_unreadable
  pub live is_first_visit = @slot.found is none and not @is_unreadable
  pub live has_failed = @slot.has_failed
  pub live is_overtaken = @has_failed and @has_changed_since

  // A slot whose save has failed takes no notice of other tabs, so they're watched here. These two
  // are set afresh at a failure, and only read while it lasts.
  var stored_at_failure: Text? = none
  var has_changed_since = false
  live other_tabs = storage.watch(storage_key, on.outside_change: check_other_tabs())

  fn note_any_failure() {
    if @has_failed {
      (@stored_at_failure, @has_changed_since) = (stored_text(), false)
    }
  }

  fn check_other_tabs() {
    if @has_failed and not @has_changed_since and stored_text() != @stored_at_failure {
      @has_changed_since = true
      on.outside_change()
    }
  }

  pub fn catch_up() {
    check_other_tabs()
    @slot.read_again()
  }

  // Unsaved changes build on each other, so the first of them is the one that can be overtaken.
  pub fn change(make_change: pure fn(edit SavedRegister) fails Refusal) {
    had_failed = @has_failed
    @slot.change(make_change)
    if not had_failed { note_any_failure() }
  }

  pub fn overwrite(other: SavedRegister) {
    @slot.set(other)
    note_any_failure()
  }

  // This is another tab's register if that has overtaken this one, and otherwise this tab's.
  pub fn newest() -> SavedRegister {
    if not @is_overtaken { return @value }
    json.try_decode<SavedRegister>(stored_text() else "") else @value
  }

  // Keeps a copy of damaged text if there's room, and stores a register in its place. The slot
  // won't do that itself for the sample, or if there's no room for the copy.
  pub fn set_aside(damaged: Str, replacement: SavedRegister) {
    _ = Storage.set(:unsent, "{storage_key}.unread", damaged)
    if Storage.set(:unsent, storage_key, json.encode(replacement)) { @slot.read_again() }
  }
}

fn stored_text() -> Text? { Storage.get(:unsent, storage_key) }

// What's stored, if it can't be read as a register.
pub fn unread_text() -> Text? {
  text = try stored_text()
  if json.try_decode<SavedRegister>(text) is none { text } else { none }
}
