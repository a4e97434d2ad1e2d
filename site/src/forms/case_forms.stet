import time
import ../changes
import ../desk
import ../rules/calendar { date_of }
import ../rules/edits
import ../rules/lighting { AssumedLux, Case, CaseId, Lux, Place, Reading }
import ./editor { FormDialog }
import ./entries { PeriodEntry, PeriodFields, dated, filled, named }

pub view CaseForm(saved: Case?) {
  var id = saved?.id else CaseId(changes.new_id())
  var name: Text = saved?.name else ""
  var gallery: Text = saved?.gallery else ""
  var place: Place = saved?.place
  var last_day: time.Date? = saved?.last_day.map(it => date_of(it))

  fn save() {
    changes.propose("The case is saved.", it => {
      last = @last_day.map(date => dated(date))
      edits.save_case(edit it, @id, named(@name, "a name"), @gallery, @place, last)
    })
  }

  <FormDialog title={if saved is none { "New case" } else { "Edit case" }} on.save={save()}>
    <label>"Name" <input value={edit @name}/></label>
    <label>
      "Place"
      <select value={edit @place}>
        <option value="">"The museum"</option>
        for venue in desk.register.lighting.venues {
          <option value="{Int(venue.id)}">{venue.name}</option>
        }
      </select>
    </label>
    if saved is some(was) and was.place != @place {
      <small class="muted">
        "This corrects all of the case's days, past ones too. If it has really moved, add a new case instead."
      </small>
    }
    <label>"Gallery" <input value={edit @gallery}/></label>
    <label>"Last day in use" <input type="date" value={edit @last_day}/></label>
    <small class="muted">"Leave this blank unless the case is being retired."</small>
  </FormDialog>
}

pub view ReadingForm(case: CaseId, saved: Reading?) {
  var id = saved?.id else changes.new_id()
  var lux: Lux? = saved?.lux
  var days = saved.map(it => PeriodEntry.of(it.period)) else PeriodEntry.starting(desk.today, 365)

  fn save() {
    changes.propose("The reading is saved.", it => {
      edits.save_reading(edit it, case, Reading {
        id: @id,
        lux: filled(@lux, "the brightness"),
        period: @days.entered(),
      })
    })
  }

  <FormDialog
    title={if saved is none { "New reading" } else { "Correct a reading" }}
    on.save={save()}
  >
    <label>"Brightness in lux" <input inputmode="numeric" value={edit @lux}/></label>
    <PeriodFields entry={edit @days} first="Measured on" last="Holds until"/>
    <small class="muted">"A later reading takes over for good from its own date."</small>
  </FormDialog>
}

pub view AssumptionForm(saved: AssumedLux) {
  var lux: AssumedLux? = saved

  fn save() {
    changes.propose("The assumed brightness is saved.", it => {
      it.lighting.least_assumed_lux = filled(@lux, "the brightness")
    })
  }

  <FormDialog title="Days with no reading" on.save={save()}>
    <label>"Least lux to assume" <input inputmode="numeric" value={edit @lux}/></label>
    <small class="muted">
      "A case that has ever read higher is counted at its highest reading."
    </small>
  </FormDialog>
}
