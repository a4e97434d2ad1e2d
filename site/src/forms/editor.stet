// The form that's open, and the frame that all the forms share.
import widgets/dialog
import ../changes
import ../rules/hours { SpecialDays, Timetable, Week }
import ../rules/item { Item }
import ../rules/lighting { AssumedLux, Case, CaseId, Place, Reading, Venue }
import ../rules/register { Booking, Exhibition, Register }
import ./booking_form { BookingEntry, BookingForm }
import ./case_forms { AssumptionForm, CaseForm, ReadingForm }
import ./exhibition_form { ExhibitionForm }
import ./hours_forms { FirstWeekForm, SpecialDaysForm, TimetableForm }
import ./item_form { ItemForm }
import ./review { Review }
import ./venue_form { VenueForm }

// A form is given the record that it edits, or none when it's adding one.
pub type Editor =
  | item(Item?)
  | case(Case?)
  | reading(CaseId, Reading?)
  | assumption(AssumedLux)
  | venue(Venue?)
  | first_week(Place, Week)
  | timetable(Place, Timetable?)
  | special_days(Place, SpecialDays?)
  | exhibition(Exhibition?)
  | booking(start: BookingEntry, replaced: Booking?)

// Whether the register still has the record as the form was given it. If it doesn't, saving the
// form would undo another tab's work. No form holds an object's showings or a case's readings, and
// a venue's form doesn't hold the hours that it already has.
pub fn Editor.is_current(self, register: Register) -> Bool {
  lighting = register.lighting
  match self {
    :item(some(saved)) =>
      register.item(saved.id) is some(now) and Item { ..now, showings: saved.showings } == saved
    :case(some(saved)) =>
      lighting.case(saved.id) is some(now) and Case { ..now, readings: saved.readings } == saved
    :reading(case, some(saved)) => lighting.case(case) is some(now) and now.readings.has(saved)
    :assumption(saved) => lighting.least_assumed_lux == saved
    :venue(some(saved)) =>
      lighting.venue(saved.id) is some(now) and Venue { ..now, hours: saved.hours } == saved
    :first_week(place, saved) => lighting.hours_at(place).first_week == saved
    :timetable(place, some(saved)) => lighting.hours_at(place).timetables.has(saved)
    :special_days(place, some(saved)) => lighting.hours_at(place).special_days.has(saved)
    :exhibition(some(saved)) => register.exhibitions.has(saved)
    :booking(_, some(saved)) => register.showings_of(saved.item).has(saved.showing)
    :item(none) | :case(none) | :reading(_, none) | :venue(none) | :timetable(_, none) => true
    :special_days(_, none) | :exhibition(none) | :booking(_, none) => true
  }
}

pub view Editors() {
  if changes.open_editor is some(open) {
    match open {
      :item(saved) => <ItemForm key={saved?.id} saved={saved}/>
      :case(saved) => <CaseForm key={saved?.id} saved={saved}/>
      :reading(case, saved) => <ReadingForm key={saved?.id} case={case} saved={saved}/>
      :assumption(saved) => <AssumptionForm saved={saved}/>
      :venue(saved) => <VenueForm key={saved?.id} saved={saved}/>
      :first_week(place, saved) => <FirstWeekForm place={place} saved={saved}/>
      :timetable(place, saved) => <TimetableForm key={saved?.from} place={place} saved={saved}/>
      :special_days(place, saved) => <SpecialDaysForm key={saved?.id} place={place} saved={saved}/>
      :booking(start, replaced) => <BookingForm start={start} replaced={replaced}/>
      :exhibition(saved) => <ExhibitionForm key={saved?.id} saved={saved}/>
    }
  }
  if changes.in_review is some(proposal) { <Review proposal={proposal}/> }
}

// A stray click outside an AlertDialog doesn't close it, so a half-filled form is safe.
pub view FormDialog(
  title: Str,
  submit: Str = "Save",
  can_save: Bool = true,
  is_wide: Bool = false,
  children: view(),
  on.save,
) {
  <dialog.AlertDialog
    aria-label={title}
    class={if is_wide { "editor broad" } else { "editor" }}
    on.close={changes.close()}
  >
    <form on.submit={if can_save { on.save() }}>
      <h2>{title}</h2>
      children()
      if not changes.refusal.is_empty() {
        <p class="alert danger" role="alert">{changes.refusal}</p>
      }
      <footer>
        <button type="button" on.click={changes.close()}>"Cancel"</button>
        <button class="primary" disabled={not can_save}>{submit}</button>
      </footer>
    </form>
  </dialog.AlertDialog>
}
