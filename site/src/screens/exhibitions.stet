import fields { Fields }
import time
import extra/data_table { column }
import ../app { Layout }
import ../changes
import ../desk
import ../parts/item_name { Emblem }
import ../parts/short_table { ShortTable }
import ../rules/calendar { Period, date_of }
import ../rules/item { ExhibitionId }
import ../words

const most_emblems = 6

data Row { id: Int, title: Text, first: time.Date }
Row is Fields

view Exhibitions() at "/exhibitions" in Layout {
  live columns = [
    column("title", "Exhibition"),
    column("first", "Dates"),
    column("stage", "Stage", has_data: false),
    column("objects", "Objects", has_data: false),
  ]
  live rows = desk.register.exhibitions.map(it => Row {
    id: Int(it.id),
    title: it.title,
    first: date_of(it.period.first),
  })

  live table = data_table.table(@rows, row => "{row.id}", @columns, default_sort: "-first")

  <title>"Exhibitions · Light Register"</title>
  <header>
    <hgroup>
      <h1>"Exhibitions"</h1>
      <p>
        "Every showing belongs to one. Enter past exhibitions and loans too, so that their light counts."
      </p>
    </hgroup>
    <button class="primary" on.click={changes.open(:exhibition(none))}>"Add an exhibition"</button>
  </header>
  <ShortTable table={@table} label="Exhibitions" empty="There are no exhibitions yet.">
    view cell(row, field) {
      exhibition = desk.register.exhibition(ExhibitionId(row.id)) else return
      match field {
        "title" => <a class="row-link" href="/exhibitions/{row.id}">{row.title}</a>
        "first" => "{words.period(exhibition.period)}"
        "stage" => <Stage run={exhibition.period}/>
        else => <Lineup id={exhibition.id}/>
      }
    }
  </ShortTable>
}

pub view Stage(run: Period) {
  if run.last < desk.today {
    <span class="badge">"Closed"</span>
  } else if run.first > desk.today {
    <span class="badge booked">"Planned"</span>
  } else {
    <span class="badge primary">"Open"</span>
  }
}

view Lineup(id: ExhibitionId) {
  live objects =
    desk.register.items.filter(object => object.showings.any(it => it.exhibition == id))

  <span class="row lineup" style.--emblem-size="1.8rem" style.--gap="0.3rem">
    for object in @objects[..min(@objects.size, most_emblems)] { <Emblem item={object}/> }
    <span class="muted">{@objects.size.with_noun("object", "objects")}</span>
  </span>
}
