import ../changes
import ../desk
import ../rules/edits
import ../rules/lighting { AssumedLux, Case, CaseId, Lux, Reading }
import ./editor { FormDialog }
import ./entries { PeriodEntry, PeriodFields, filled, named }

pub view CaseForm(saved: Case?) {
  var id = saved?.id else CaseId(changes.new_id())
  var name: Text = saved?.name else ""
  var gallery: Text = saved?.gallery else ""

  fn save() {
    changes.propose(
      "The case is saved.",
      it => edits.save_case(edit it, @id, named(@name, "a name"), @gallery),
    )
  }

  <FormDialog title={if saved is none { "New case" } else { "Edit case" }} on.save={save()}>
    <label>"Name" <input value={edit @name}/></label>
    <label>"Gallery or venue" <input value={edit @gallery}/></label>
  </FormDialog>
}

pub view ReadingForm(case: CaseId, saved: Reading?) {
  var id = saved?.id else changes.new_id()
  var lux: Lux? = saved?.lux
  var days = saved.map(it => PeriodEntry.of(it.period)) else PeriodEntry.starting(desk.today, 365)

  fn save() {
    changes.propose("The reading is saved.", it => {
      edits.save_reading(edit it, case, Reading {
        id: @id,
        lux: filled(@lux, "the brightness"),
        period: @days.entered(),
      })
    })
  }

  <FormDialog
    title={if saved is none { "New reading" } else { "Correct a reading" }}
    on.save={save()}
  >
    <label>"Brightness in lux" <input inputmode="numeric" value={edit @lux}/></label>
    <PeriodFields entry={edit @days} first="Measured on" last="Holds until"/>
    <small class="muted">"A later reading takes over for good from its own date."</small>
  </FormDialog>
}

pub view AssumptionForm(saved: AssumedLux) {
  var lux: AssumedLux? = saved

  fn save() {
    changes.propose("The assumed brightness is saved.", it => {
      it.lighting.least_assumed_lux = filled(@lux, "the brightness")
    })
  }

  <FormDialog title="Days with no reading" on.save={save()}>
    <label>"Least lux to assume" <input inputmode="numeric" value={edit @lux}/></label>
    <small class="muted">
      "A case that has ever read higher is counted at its highest reading."
    </small>
  </FormDialog>
}
