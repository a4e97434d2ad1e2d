import router
import ../app { Layout, NotFound }
import ../changes
import ../desk
import ../forms/booking_form { BookingEntry }
import ../parts/scale { Scale }
import ../parts/schedule { Schedule }
import ../parts/showings_table { ShowingsTable }
import ../rules/calendar { Period }
import ../rules/item { ExhibitionId, Item }
import ../rules/register { Booking, Exhibition }
import ../rules/scheduling { can_remove, remove_exhibition }
import ../words
import ./exhibitions { Stage }

view ExhibitionPage(id: Int) at "/exhibitions/{id}" in Layout {
  if desk.register.exhibition(ExhibitionId(id)) is some(exhibition) {
    <Details exhibition={exhibition}/>
  } else {
    <NotFound/>
  }
}

action delete(id: ExhibitionId) {
  skip if running

  if await changes.confirm_deletion("Delete this exhibition?", "All its bookings are canceled.") {
    changes.make("The exhibition is deleted.", it => remove_exhibition(edit it, id, desk.today))
    if desk.register.exhibition(id) is none { router.push("/exhibitions") }
  }
}

// Each place's hours over the whole run, in the order in which the places are first used.
fn hours_of_light(bookings: [Booking], run: Period) -> Text {
  lighting = desk.register.lighting
  places = Set.of(bookings.map(it => lighting.place_of(it.showing.case))).into_list()
  if places.all(it => it is none) {
    return "{words.duration(lighting.hours.during(run))} of light"
  }

  words.joined(places.map(place => {
    lit = words.duration(lighting.hours_at(place).during(run))
    "{lit} of light at {desk.register.place_name(place)}"
  }))
}

view Details(exhibition: Exhibition) {
  live run = exhibition.period
  live bookings = desk.bookings.filter(it => it.showing.exhibition == exhibition.id)
  live lineup = desk.register.items
    .map(object => Item {
      ..object,
      showings: object.showings.filter(it => it.exhibition == exhibition.id),
    })
    .filter(object => not object.showings.is_empty())

  <title>"{exhibition.title} · Light Register"</title>
  <header>
    <hgroup>
      <h1>{exhibition.title}</h1>
      <p>
        "{words.period(@run)} · {hours_of_light(@bookings, @run)} "
        <Stage run={@run}/>
      </p>
    </hgroup>
    <div class="row">
      if can_remove(desk.register, exhibition.id, desk.today) {
        <button class="ghost" on.click={delete(exhibition.id)}>"Delete"</button>
      }
      <button on.click={changes.open(:exhibition(exhibition))}>"Extend or edit"</button>
      <button
        class="primary"
        on.click={changes.open(:booking(BookingEntry {}.with_exhibition(exhibition.id), none))}
      >
        "Book an object"
      </button>
    </div>
  </header>
  if not @lineup.is_empty() {
    <Schedule scale={Scale { first: @run.first, last: @run.last }} items={@lineup}/>
  }
  <section>
    <h2>"Showings"</h2>
    <ShowingsTable bookings={@bookings} subject={:exhibition} empty="Nothing is booked yet."/>
  </section>
}
