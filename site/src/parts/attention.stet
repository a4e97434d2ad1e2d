import ../changes
import ../desk
import ../readiness
import ../forms/booking_form { change_booking }
import ../rules/concerns { Concern, concerns_about }
import ../rules/item { Item }
import ../rules/register { Booking }
import ../words
import ./item_name { ItemName }

data Notice { item: Item, concern: Concern }

fn notices_for(item: Item) -> List<Notice> {
  summary = readiness.summaries.get(Int(item.id)) else return []
  concerns_about(desk.register.lighting, item, summary.standing, desk.today)
    .map(concern => Notice { item, concern })
}

// What needs attention among these objects, with the missing readings last.
pub view Attention(items: [Item]) {
  live notices =
    items.flat_map(it => notices_for(it)).sorted_by(it => it.concern is :unmeasured(_, _))

  if not @notices.is_empty() {
    <ul class="attention" aria-label="Needs attention">
      for i, notice in @notices key i { <Line item={notice.item} concern={notice.concern}/> }
    </ul>
  }
}

view Line(item: Item, concern: Concern) {
  <li class.grave={concern is not :unmeasured(_, _)}>
    <ItemName item={item} detail={explain(item, concern)}/>
    match concern {
      :misfit(showing, _) | :outlasts_case(showing) => <FindRemedy
        booking={Booking { item: item.id, showing }}
      />
      :short_journey(journey) => <FindRemedy
        booking={Booking { item: item.id, showing: journey.to }}
      />
      :unmeasured(showing, _) => <button on.click={changes.open(:reading(showing.case, none))}>
        "Add a reading"
      </button>
      :overexposed(_) => {}
    }
  </li>
}

view FindRemedy(booking: Booking) {
  <button on.click={change_booking(booking)}>"Find a remedy"</button>
}

fn explain(object: Item, concern: Concern) -> Text {
  match concern {
    :misfit(showing, standing) => {
      "{desk.register.exhibition_title(showing.exhibition)} would leave {words.part(object, standing)} {words.excess(standing)}."
    }
    :overexposed(standing) =>
      "Past showings have left {words.part(object, standing)} {words.excess(standing)}."
    :short_journey(journey) => words.shortfall(desk.register, journey)
    :outlasts_case(showing) => {
      "Its showing in {desk.register.exhibition_title(showing.exhibition)} runs past the last day in use of {desk.register.case_name(showing.case)}, and that light is still counted."
    }
    :unmeasured(showing, days) => {
      "{desk.register.case_name(showing.case)} has no reading for {days.with_noun("day", "days")} of its showing, so that light is assumed."
    }
  }
}
