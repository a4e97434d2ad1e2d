import ../changes
import ../rules/edits
import ../rules/hours { Hours, OpeningHours }
import ../rules/lighting { TravelDays, Venue, VenueId }
import ./editor { FormDialog }
import ./entries { filled, named }
import ./hours_forms { WeekFields, week_from }

// A new venue's week starts blank, so that no loan is counted at hours that nobody gave.
pub view VenueForm(saved: Venue?) {
  var id = saved?.id else VenueId(changes.new_id())
  var name: Text = saved?.name else ""
  var travel_days: TravelDays? = saved?.travel_days
  var typed: List<Hours?> = List.filled(7, none)

  fn entered() -> Venue {
    Venue {
      id: @id,
      name: named(@name, "a name"),
      travel_days: filled(@travel_days, "the travel days"),
      hours: saved?.hours else OpeningHours { first_week: week_from(@typed) },
    }
  }

  <FormDialog
    title={if saved is none { "New venue" } else { "Edit venue" }}
    on.save={changes.propose("The venue is saved.", it => edits.save_venue(edit it, entered()))}
  >
    <label>"Name" <input value={edit @name}/></label>
    <label>"Travel days" <input inputmode="numeric" value={edit @travel_days}/></label>
    <small class="muted">
      "The free days that an object needs to get there, and again to get back."
    </small>
    if saved is none { <WeekFields typed={edit @typed}/> }
  </FormDialog>
}
