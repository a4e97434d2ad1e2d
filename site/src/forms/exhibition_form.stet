import ../changes
import ../desk
import ../readiness
import ../rules/item { ExhibitionId }
import ../rules/register { Exhibition }
import ../rules/scheduling { save_exhibition }
import ./editor { FormDialog }
import ./entries { PeriodEntry, PeriodFields, named }

pub view ExhibitionForm(saved: Exhibition?) {
  var id = saved?.id else ExhibitionId(changes.new_id())
  var title: Text = saved?.title else ""
  var days = saved.map(it => PeriodEntry.of(it.period))
    else PeriodEntry.starting(desk.today, readiness.trial.days())

  fn save() {
    changes.propose("The exhibition is saved.", it => {
      entered = Exhibition { id: @id, title: named(@title, "a title"), period: @days.entered() }
      save_exhibition(edit it, entered, desk.today)
    })
  }

  <FormDialog
    title={if saved is none { "New exhibition" } else { "Edit exhibition" }}
    on.save={save()}
  >
    <label>"Title" <input value={edit @title}/></label>
    <PeriodFields entry={edit @days} first="Opens" last="Closes"/>
    if saved is not none {
      <div class="row">
        "Extend by"
        for weeks in [1, 2, 4, 8] {
          <button
            type="button"
            class="small"
            on.click={@days.last = @days.last?.plus_days(7 * weeks)}
          >
            {weeks.with_noun("week", "weeks")}
          </button>
        }
      </div>
      <small class="muted">
        "Showings that open or close with the exhibition follow its dates. Before it opens, moving both dates the same way moves every showing. You'll see each object that's affected before anything is saved."
      </small>
    }
  </FormDialog>
}
