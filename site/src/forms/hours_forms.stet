import time
import ../changes
import ../desk
import ../rules/calendar { date_of }
import ../rules/edits
import ../rules/hours { Hours, OpeningHours, SpecialDays, Timetable, Week }
import ../rules/lighting { Place }
import ../rules/register { Refusal }
import ../words
import ./editor { FormDialog }
import ./entries { PeriodEntry, PeriodFields, dated, filled, named }

pub fn propose_hours(done: Str, place: Place, change: fn(edit OpeningHours) fails Refusal) {
  changes.propose(done, it => edits.change_hours(edit it, place, change))
}

fn entries_of(week: Week) -> List<Hours?> { week.map(it => some(it)) }

pub fn week_from(typed: [Hours?]) -> Week {
  typed.map(it => filled(it, "each day's hours, or 0 if it's closed"))
}

pub view WeekFields(edit typed: List<Hours?>) {
  <fieldset>
    <legend>"Hours with the lights on, where 7.5 is seven and a half"</legend>
    <div class="week">
      for i, name in words.weekdays key i {
        <label>{name} <input inputmode="decimal" value={edit @typed[i]}/></label>
      }
    </div>
  </fieldset>
}

pub view FirstWeekForm(place: Place, saved: Week) {
  var typed = entries_of(saved)

  fn save() {
    propose_hours("The hours are saved.", place, it => it.first_week = week_from(@typed))
  }

  <FormDialog title="Correct the first hours" on.save={save()}>
    <WeekFields typed={edit @typed}/>
    <small class="muted">
      "This changes past light too. For hours that begin on a date, add new hours instead."
    </small>
  </FormDialog>
}

pub view TimetableForm(place: Place, saved: Timetable?) {
  var from: time.Date? = date_of(saved?.from else desk.today)
  var typed =
    entries_of(saved?.week else desk.register.lighting.hours_at(place).week_on(desk.today))

  fn save() {
    propose_hours("The hours are saved.", place, it => {
      edits.save_timetable(
        edit it,
        Timetable { from: dated(@from), week: week_from(@typed) },
        saved?.from,
      )
    })
  }

  <FormDialog
    title={if saved is none { "New weekly hours" } else { "Correct weekly hours" }}
    on.save={save()}
  >
    <label>"Beginning on" <input type="date" value={edit @from}/></label>
    <WeekFields typed={edit @typed}/>
  </FormDialog>
}

pub view SpecialDaysForm(place: Place, saved: SpecialDays?) {
  var id = saved?.id else changes.new_id()
  var reason: Text = saved?.reason else ""
  var days = saved.map(it => PeriodEntry.of(it.period)) else PeriodEntry.starting(desk.today, 1)
  var lit: Hours? = saved?.hours

  fn entered() -> SpecialDays {
    SpecialDays {
      id: @id,
      reason: named(@reason, "a reason"),
      period: @days.entered(),
      hours: filled(@lit, "the hours, or 0 if it's closed"),
    }
  }

  <FormDialog
    title="Special days"
    on.save={propose_hours(
      "The special days are saved.",
      place,
      it => edits.save_special_days(edit it, entered()),
    )}
  >
    <label>"Why they differ" <input value={edit @reason}/></label>
    <PeriodFields entry={edit @days}/>
    <label>
      "Hours of light each day"
      <input inputmode="decimal" placeholder="0 if it's closed" value={edit @lit}/>
    </label>
  </FormDialog>
}
