// Every change goes the same way: from a form, to a review of the objects that it affects, and then
// into the register.
import router
import widgets/dialog
import widgets/toasts
import ./desk
import ./forms/editor { Editor }
import ./rules/calendar { Day }
import ./rules/proposal { Proposal }
import ./rules/register { Refusal, Register }

pub var open_editor: Editor? = none
pub var in_review: Proposal? = none
pub var refusal = ""

// What the page says once the change is saved.
var when_saved = ""

pub fn open(take wanted: Editor) {
  close()
  @open_editor = wanted
}

pub fn close() { (@open_editor, @in_review, @refusal) = (none, none, "") }

// The form stays open under its review, so going back finds it as it was left.
pub fn leave_review() { @in_review = none }

task close_on_leaving {
  restart on router.url

  close()
}

// Ids are random, so that two tabs never give out the same one.
pub fn new_id() -> Int { Random.below(1 << 48) }

// A change that affects no object is saved at once.
pub fn propose(done: Str, change: fn(edit Register) fails Refusal) {
  after = drafted(done, change) else return
  proposed = Proposal(desk.register, after, desk.today)
  if proposed.impacts.is_empty() {
    save(proposed.before, after, proposed.today)
  } else {
    @in_review = proposed
  }
}

// Saves a change with no review, when the curator has already seen what it does.
pub fn make(done: Str, change: fn(edit Register) fails Refusal) {
  if drafted(done, change) is some(after) { save(desk.register, after, desk.today) }
}

fn drafted(done: Str, change: fn(edit Register) fails Refusal) -> Register? {
  (@refusal, @when_saved) = ("", done)
  if desk.is_unreadable {
    tell(desk.unreadable)
    return none
  }

  if @open_editor is some(form) and not form.is_current(desk.register) {
    @refusal = "This has been changed or deleted in another tab. Cancel, and look at it again."
    return none
  }

  var draft = copy desk.register
  change(edit draft) catch refused {
    tell(refused)
    return none
  }

  draft
}

pub fn save(before: Register, after: Register, day: Day) {
  desk.accept(before, after, day) catch refused { return tell(refused) }
  if not desk.has_failed { toasts.show(@when_saved, kind: :success) }
  close()
}

pub fn confirm_deletion(question: Str, detail: Str) -> Bool {
  await dialog.confirm(question, detail: detail, accept: "Delete it", is_destructive: true)
}

fn tell(refused: Refusal) {
  @in_review = none
  if @open_editor is none {
    toasts.show(refused.reason, kind: :error)
  } else {
    @refusal = refused.reason
  }
}
