import ../app { Layout }
import ../changes
import ../desk
import ../readiness
import ../forms/booking_form { BookingEntry }
import ../parts/attention { Attention }
import ../parts/scale { Scale }
import ../parts/schedule { Schedule }
import ../rules/item { Item }
import ../words

const most_rows = 25

table Reach | label: Str | years_back: Int | years_ahead: Int {
  near      | "2 years"  | 1               | 1
  middle    | "5 years"  | 3               | 2
  far       | "15 years" | 10              | 5
}

view Overview() at "/" in Layout {
  <title>"Light Register"</title>
  <header>
    <hgroup>
      <h1>"Light on the collection"</h1>
      <p>
        "{words.day(desk.today)}. Light is counted in lux hours: 50 lux for 8 hours is 400 lx·h."
      </p>
    </hgroup>
    if not desk.register.items.is_empty() {
      <button class="primary" on.click={changes.open(:booking(BookingEntry {}, none))}>
        "Book a showing"
      </button>
    }
  </header>
  if desk.register.items.is_empty() {
    <FirstSteps/>
  } else {
    <Counts/>
    <Attention items={desk.register.items}/>
    <Showings/>
  }
}

view Counts() {
  live states = readiness.summaries.values().map(it => it.state)

  <dl class="stats">
    <div>
      <dt>"On show"</dt><dd>"{desk.bookings.count(it => it.showing.period.has(desk.today))}"</dd>
    </div>
    <div>
      <dt>"Bookings ahead"</dt>
      <dd>"{desk.bookings.count(it => it.showing.period.first > desk.today)}"</dd>
    </div>
    <div><dt>"Resting"</dt><dd>"{@states.count(it => it == :resting)}"</dd></div>
    <div>
      <dt>"Over allowance"</dt>
      <dd class.danger={@states.has(:over)}>"{@states.count(it => it == :over)}"</dd>
    </div>
  </dl>
}

fn percent_used(object: Item) -> Int {
  readiness.summaries.get(Int(object.id))?.standing.percent() else 0
}

view Showings() {
  var reach = Reach.middle

  live scale = Scale {
    first: desk.today - 365 * @reach.years_back,
    last: desk.today + 365 * @reach.years_ahead,
  }

  live ranked = desk.register.items.sorted_by(it => -percent_used(it))

  <section>
    <header>
      <h2>"Nearest their limit"</h2>
      <div class="segmented" role="group" aria-label="Years shown">
        for each in Reach.all {
          <button aria-pressed={each == @reach} on.click={@reach = each}>{each.label}</button>
        }
      </div>
    </header>
    <Schedule scale={@scale} items={@ranked[..min(@ranked.size, most_rows)]} names_ends={true}/>
    if @ranked.size > most_rows {
      <p><a href="/objects">"See all {@ranked.size.with_commas()} objects"</a></p>
    }
  </section>
}

view FirstSteps() {
  <div class="empty">
    <h2>"There are no objects yet"</h2>
    <p>"Check the opening hours, then add a case, an object and an exhibition to show it in."</p>
    <div class="row">
      <a class="button" href="/hours">"Check the hours"</a>
      <a class="button" href="/cases">"Go to cases"</a>
      <button class="primary" on.click={changes.open(:item(none))}>"Add an object"</button>
    </div>
  </div>
}
