import fields { Fields }
import router
import time
import extra/data_table { actions_column, column }
import widgets/menus { MenuItem }
import ../app { Layout, NotFound }
import ../changes
import ../desk
import ../parts/brightness_chart { BrightnessChart }
import ../parts/row_menu { RowMenu }
import ../parts/short_table { ShortTable }
import ../parts/showings_table { ShowingsTable }
import ../rules/calendar { date_of }
import ../rules/edits
import ../rules/lighting { Case, CaseId }
import ../words

view CasePage(id: Int) at "/cases/{id}" in Layout {
  if desk.register.lighting.case(CaseId(id)) is some(case) {
    <Details case={case}/>
  } else {
    <NotFound/>
  }
}

action delete(id: CaseId) {
  skip if running

  if await changes.confirm_deletion("Delete this case?", "Its readings go with it.") {
    changes.propose("The case is deleted.", it => edits.remove_case(edit it, id))
    if desk.register.lighting.case(id) is none { router.push("/cases") }
  }
}

view Details(case: Case) {
  live bookings = desk.bookings.filter(it => it.showing.case == case.id)
  live brightness = desk.register.lighting.brightness_on(case.id, desk.today)
  live now = words.joined([
    @brightness.map(it => "{words.brightness(it.lux, it.is_assumed)} today") else "",
    words.retirement(case, desk.today),
  ])

  <title>"{case.name} · Light Register"</title>
  <header>
    <hgroup>
      <h1>{case.name}</h1>
      <p>{words.joined([desk.register.venue_name(case.place), case.gallery, @now])}</p>
    </hgroup>
    <div class="row">
      if @bookings.is_empty() {
        <button class="ghost" on.click={delete(case.id)}>"Delete"</button>
      }
      <button on.click={changes.open(:case(case))}>"Edit"</button>
      <button
        class.primary={case.is_in_use(desk.today)}
        on.click={changes.open(:reading(case.id, none))}
      >
        "Add a reading"
      </button>
    </div>
  </header>
  <div>
    <BrightnessChart case={case} showings={@bookings.map(it => it.showing)}/>
    <small class="muted">
      "Hatched days have no reading, and count as {desk.register.lighting.assumed_lux(case).with_commas()} lux."
      if @bookings.any(it => desk.register.lighting.is_outlasted(case.id, it.showing.period)) {
        " Showings still count their light after its last day."
      }
    </small>
  </div>
  <section class="readings">
    <h2>"Readings"</h2>
    <Readings case={case}/>
  </section>
  <section>
    <h2>"Showings"</h2>
    <ShowingsTable bookings={@bookings} subject={:case} empty="Nothing has been shown here."/>
  </section>
}

data Row { id: Int, first: time.Date, last: time.Date, lux: Int }
Row is Fields

view Readings(case: Case) {
  live columns = [
    column("first", "Taken"), column("last", "Until"), column("lux", "Brightness"),
    actions_column("Options"),
  ]
  live rows = case.readings.map(it => Row {
    id: it.id,
    first: date_of(it.period.first),
    last: date_of(it.period.last),
    lux: it.lux,
  })

  live table = data_table.table(@rows, row => "{row.id}", @columns, default_sort: "-first")

  fn remove(id: Int) {
    changes.propose("The reading is removed.", it => edits.remove_reading(edit it, case.id, id))
  }

  <ShortTable table={@table} label="Readings" empty="This case has never been measured.">
    view cell(row, field) {
      reading = case.readings.first_where(it => it.id == row.id) else return
      match field {
        "first" => "{words.day(reading.period.first)}"
        "last" => <span class="lines">
          <span>{words.day(reading.period.last)}</span>
          if case.replaced_on(reading) is some(day) {
            <small>"Replaced on {words.day(day)}"</small>
          }
        </span>
        "lux" => "{reading.lux.with_commas()} lux"
        else => <RowMenu subject="the reading of {words.day(reading.period.first)}">
          <MenuItem on.click={changes.open(:reading(case.id, reading))}>"Correct"</MenuItem>
          <MenuItem on.click={remove(reading.id)}>"Remove"</MenuItem>
        </RowMenu>
      }
    }
  </ShortTable>
}
