import router
import ../app { Layout, NotFound }
import ../changes
import ../desk
import ../rules/edits
import ../rules/lighting { Venue, VenueId }
import ./opening_hours { PlaceHours }

view VenuePage(id: Int) at "/venues/{id}" in Layout {
  if desk.register.lighting.venue(VenueId(id)) is some(venue) {
    <Details venue={venue}/>
  } else {
    <NotFound/>
  }
}

action delete(id: VenueId) {
  skip if running

  if await changes.confirm_deletion("Delete this venue?", "Its hours go with it.") {
    changes.propose("The venue is deleted.", it => edits.remove_venue(edit it, id))
    if desk.register.lighting.venue(id) is none { router.push("/venues") }
  }
}

view Details(venue: Venue) {
  live cases = desk.register.lighting.cases.filter(it => it.place == venue.id)

  <title>"{venue.name} · Light Register"</title>
  <header>
    <hgroup>
      <h1>{venue.name}</h1>
      <p>{venue.travel_days.with_noun("travel day", "travel days")}</p>
    </hgroup>
    <div class="row">
      if @cases.is_empty() {
        <button class="ghost" on.click={delete(venue.id)}>"Delete"</button>
      }
      <button on.click={changes.open(:venue(venue))}>"Edit"</button>
      <button class="primary" on.click={changes.open(:timetable(venue.id, none))}>
        "Add new hours"
      </button>
    </div>
  </header>
  <PlaceHours place={venue.id}/>
  <section>
    <h2>"Cases"</h2>
    if @cases.is_empty() {
      <p class="muted">
        "It has none yet. Add one under "
        <a href="/cases">"Cases"</a>
        ", with this venue as its place."
      </p>
    } else {
      <ul class="list">
        for case in @cases { <li><a href="/cases/{Int(case.id)}">{case.name}</a></li> }
      </ul>
      <small class="muted">"A venue that has cases can't be deleted."</small>
    }
  </section>
}
