import fields { Fields }
import extra/data_table { column }
import ../app { Layout }
import ../changes
import ../desk
import ../parts/short_table { ShortTable }
import ../rules/hours { Hundredths }
import ../rules/lighting { Venue }
import ../words

data Row { id: Int, name: Text, travel_days: Int, weekly: Hundredths, cases: Int }
Row is Fields

fn row_for(venue: Venue) -> Row {
  Row {
    id: Int(venue.id),
    name: venue.name,
    travel_days: venue.travel_days,
    weekly: Hundredths.units(venue.hours.week_on(desk.today).sum(it => it.units)),
    cases: desk.register.lighting.cases.count(it => it.place == venue.id),
  }
}

view Venues() at "/venues" in Layout {
  live columns = [
    column("name", "Venue"),
    column("travel_days", "Travel days"),
    column("weekly", "Hours a week"),
    column("cases", "Cases"),
  ]
  live rows = desk.register.lighting.venues.map(it => row_for(it))
  live table = data_table.table(@rows, row => "{row.id}", @columns, default_sort: "name")

  <title>"Venues · Light Register"</title>
  <header>
    <hgroup>
      <h1>"Venues"</h1>
      <p>"The places that borrow. A loan's light is counted at its venue's own hours."</p>
    </hgroup>
    <button class="primary" on.click={changes.open(:venue(none))}>"Add a venue"</button>
  </header>
  <ShortTable table={@table} label="Venues" empty="There are no venues yet.">
    view cell(row, field) {
      match field {
        "name" => <a class="row-link" href="/venues/{row.id}">{row.name}</a>
        "weekly" => "{words.duration(row.weekly)}"
        else => "{@table.cell_text(row, field)}"
      }
    }
  </ShortTable>
}
