// The form that's open, and the frame that all the forms share.
import widgets/dialog
import ../changes
import ../rules/hours { SpecialDays, Timetable }
import ../rules/item { Item }
import ../rules/lighting { Case, CaseId, Reading }
import ../rules/register { Booking, Exhibition }
import ./booking_form { BookingEntry, BookingForm }
import ./case_forms { AssumptionForm, CaseForm, ReadingForm }
import ./exhibition_form { ExhibitionForm }
import ./hours_forms { FirstWeekForm, SpecialDaysForm, TimetableForm }
import ./item_form { ItemForm }
import ./review { Review }

// A form is given none when it's adding a record.
pub type Editor =
  | item(Item?)
  | case(Case?)
  | reading(CaseId, Reading?)
  | assumption
  | first_week
  | timetable(Timetable?)
  | special_days(SpecialDays?)
  | exhibition(Exhibition?)
  | booking(start: BookingEntry, replaced: Booking?)

pub view Editors() {
  if changes.open_editor is some(open) {
    match open {
      :item(saved) => <ItemForm key={saved?.id} saved={saved}/>
      :case(saved) => <CaseForm key={saved?.id} saved={saved}/>
      :reading(case, saved) => <ReadingForm key={saved?.id} case={case} saved={saved}/>
      :assumption => <AssumptionForm/>
      :first_week => <FirstWeekForm/>
      :timetable(saved) => <TimetableForm key={saved?.from} saved={saved}/>
      :special_days(saved) => <SpecialDaysForm key={saved?.id} saved={saved}/>
      :booking(start, replaced) => <BookingForm start={start} replaced={replaced}/>
      :exhibition(saved) => <ExhibitionForm key={saved?.id} saved={saved}/>
    }
  }
  if changes.in_review is some(proposal) { <Review proposal={proposal}/> }
}

// A stray click outside an AlertDialog doesn't close it, so a half-filled form is safe.
pub view FormDialog(
  title: Str,
  submit: Str = "Save",
  can_save: Bool = true,
  is_wide: Bool = false,
  children: view(),
  on.save,
) {
  <dialog.AlertDialog
    aria-label={title}
    class={if is_wide { "editor broad" } else { "editor" }}
    on.close={changes.close()}
  >
    <form on.submit={if can_save { on.save() }}>
      <h2>{title}</h2>
      children()
      if not changes.refusal.is_empty() {
        <p class="alert danger" role="alert">{changes.refusal}</p>
      }
      <footer>
        <button type="button" on.click={changes.close()}>"Cancel"</button>
        <button class="primary" disabled={not can_save}>{submit}</button>
      </footer>
    </form>
  </dialog.AlertDialog>
}
