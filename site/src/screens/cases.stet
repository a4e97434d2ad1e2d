import fields { Fields }
import time
import extra/data_table { column }
import ../app { Layout }
import ../changes
import ../desk
import ../parts/short_table { ShortTable }
import ../rules/calendar { date_of }
import ../rules/lighting { Case }
import ../words

// A retired case has no `lux` and no `until`.
data Row {
  id: Int,
  name: Text,
  gallery: Text,
  lux: Int?,
  is_assumed: Bool,
  until: time.Date?,
  retirement: Text,
  objects: Int,
}

Row is Fields

fn row_for(case: Case) -> Row {
  brightness = desk.register.lighting.brightness_on(case.id, desk.today)
  reading = if brightness is none { none } else { case.reading_on(desk.today) }
  Row {
    id: Int(case.id),
    name: case.name,
    gallery: words.joined([desk.register.venue_name(case.place), case.gallery]),
    lux: brightness?.lux,
    is_assumed: brightness?.is_assumed else false,
    until: reading.map(it => date_of(case.holds_until(it))),
    retirement: words.retirement(case, desk.today),
    objects: desk.bookings.count(
      it => it.showing.case == case.id and it.showing.period.has(desk.today)
    ),
  }
}

view Cases() at "/cases" in Layout {
  live columns = [
    column("name", "Case"),
    column("gallery", "Gallery or venue"),
    column("lux", "Brightness today"),
    column("until", "Reading holds until"),
    column("objects", "Objects in it"),
  ]
  live rows = desk.register.lighting.cases.map(it => row_for(it))
  live table = data_table.table(@rows, row => "{row.id}", @columns, default_sort: "lux")

  <title>"Cases · Light Register"</title>
  <header>
    <hgroup>
      <h1>"Cases"</h1>
      <p>"The walls and cases where objects are shown, and how bright each one is."</p>
    </hgroup>
    <button class="primary" on.click={changes.open(:case(none))}>"Add a case"</button>
  </header>
  <ShortTable table={@table} label="Cases" empty="There are no cases yet.">
    view cell(row, field) {
      match field {
        "name" => <a class="row-link" href="/cases/{row.id}">{row.name}</a>
        "lux" => <span class="lines">
          if row.lux is some(lux) { <span>{words.brightness(lux, row.is_assumed)}</span> }
          if not row.retirement.is_empty() { <small>{row.retirement}</small> }
        </span>
        "until" => if row.until is some(date) {
          "{words.day(date.day_number())}"
        } else if row.is_assumed {
          <span class="badge warning">"No reading"</span>
        }
        else => "{@table.cell_text(row, field)}"
      }
    }
  </ShortTable>
  <div class="card row spread">
    <span>
      "A day with no reading is never counted as dark. It counts as "
      <strong>"{desk.register.lighting.least_assumed_lux.with_commas()} lux"</strong>
      ", or as the case's highest reading if that's more."
    </span>
    <button on.click={changes.open(:assumption(desk.register.lighting.least_assumed_lux))}>
      "Change this"
    </button>
  </div>
}
