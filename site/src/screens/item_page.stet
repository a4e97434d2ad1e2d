import router
import widgets/tabs
import ../app { Layout, NotFound }
import ../changes
import ../desk
import ../readiness
import ../forms/booking_form { BookingEntry }
import ../parts/attention { Attention }
import ../parts/item_name { Emblem, ItemName }
import ../parts/meter { Meter }
import ../parts/rolling_chart { RollingChart }
import ../parts/showings_table { ShowingsTable }
import ../parts/timeline { Legend }
import ../parts/trial_fields { TrialFields, when_ready }
import ../rules/edits
import ../rules/exposure { ledger_of }
import ../rules/item { Item, ItemId, OpeningId }
import ../rules/offers { companions_of }
import ../rules/register { Booking }
import ../rules/rest { Start, next_showing, next_showing_at }
import ../rules/standing { Standing, past_excess, standing_now }
import ../words

view ItemPage(id: Int) at "/objects/{id}" in Layout {
  if desk.register.item(ItemId(id)) is some(object) {
    <Details object={object}/>
  } else {
    <NotFound/>
  }
}

action delete(id: ItemId) {
  skip if running

  if await changes.confirm_deletion(
    "Delete this object?",
    "Its showings and its record of light go with it.",
  ) {
    changes.propose("The object is deleted.", it => edits.remove_item(edit it, id))
    if desk.register.item(id) is none { router.push("/objects") }
  }
}

view Details(object: Item) {
  <title>"{object.title} · Light Register"</title>
  <header>
    <div class="row titled">
      <Emblem item={object}/>
      <hgroup>
        <h1>{object.title}</h1>
        <p>
          "{words.joined([object.medium.label, object.maker, object.number])} "
          if readiness.summaries.get(Int(object.id)) is some(summary) {
            <span class="badge {summary.state.tone}">{summary.state.label}</span>
          }
        </p>
      </hgroup>
    </div>
    <div class="row">
      <button class="ghost" on.click={delete(object.id)}>"Delete"</button>
      <button on.click={changes.open(:item(object))}>"Edit"</button>
      <button
        class="primary"
        on.click={changes.open(:booking(BookingEntry {}.with_item(object.id), none))}
      >
        "Book a showing"
      </button>
    </div>
  </header>
  <Attention items={[object]}/>
  <Surfaces item={object}/>
  <section>
    <h2>"Showings"</h2>
    <ShowingsTable
      bookings={object.showings.map(showing => Booking { item: object.id, showing })}
      subject={:item}
      empty="It has never been shown."
    />
  </section>
  <Companions item={object}/>
}

view Surfaces(item: Item) {
  var chosen: OpeningId? = none

  live standings =
    item.surfaces().map(it => standing_now(desk.register.lighting, item.showings, it, desk.today))
  live shown = @standings.first_where(it => it.surface.opening == @chosen) else @standings[0]

  if item.openings.is_empty() {
    <Exposure item={item} standing={@shown}/>
  } else {
    <tabs.Tabs
      id="surfaces"
      aria-label="Binding and openings"
      items={@standings}
      selected={@shown}
      on.select={@chosen = value.surface.opening}
    >
      view label(each) {
        "{words.surface(item, each.surface.opening)} "
        <span class="badge" class.danger={each.is_over()}>"{each.percent()}%"</span>
      }
    </tabs.Tabs>
    <tabs.Panel id="surfaces"><Exposure item={item} standing={@shown}/></tabs.Panel>
  }
}

view Exposure(item: Item, standing: Standing) {
  live lighting = desk.register.lighting
  live next = if standing.surface.opening is some(opening) {
    next_showing_at(@lighting, item, opening, readiness.trial, desk.today)
      .map(day => Start { day, opening })
  } else {
    next_showing(@lighting, item, readiness.trial, desk.today)
  }

  live excess =
    past_excess(ledger_of(@lighting, item.showings, standing.surface), standing.surface, desk.today)

  <div class="stack exposure">
    <dl class="stats">
      <div><dt>"Received in fullest span"</dt><dd>{words.light(standing.received)}</dd></div>
      <div><dt>"Planned in that span"</dt><dd>{words.light(standing.planned())}</dd></div>
      if standing.is_over() {
        <div>
          <dt>"Over its allowance by"</dt><dd class="danger">{words.light(-standing.left())}</dd>
        </div>
      } else {
        <div><dt>"Left in that span"</dt><dd>{words.light_left(standing.left())}</dd></div>
      }
    </dl>
    <RollingChart item={item} standing={standing}/>
    <div class="row spread">
      <Legend/>
      <small class="muted">
        "The curve is the light in the span that ends on each day, in lux hours. Point at any day, or use the arrow keys."
      </small>
    </div>
    if @excess is some(past) and not standing.is_over() {
      <p class="alert warning">"It was {words.excess(past)}."</p>
    }
    <div class="card row spread ready">
      <p>
        "Can go on show: "
        <strong class="next">{when_ready(@next?.day)}</strong>
        if standing.surface.opening is none and @next?.opening is some(opening) {
          ", open at {words.surface(item, opening)}"
        }
      </p>
      <TrialFields/>
    </div>
  </div>
}

view Companions(item: Item) {
  live others = companions_of(desk.register, item)

  if not @others.is_empty() {
    <section>
      <h2>"Companions in {item.companion_set}"</h2>
      <ul class="list">
        for other in @others {
          summary = readiness.summaries.get(Int(other.id)) else continue
          <li>
            <div><ItemName item={other} detail={summary.state.label}/></div>
            <Meter standing={summary.standing}/>
          </li>
        }
      </ul>
    </section>
  }
}
