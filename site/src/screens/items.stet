import fields { Fields }
import time
import extra/data_table { DataTable, column }
import ../app { Layout }
import ../changes
import ../desk
import ../readiness
import ../parts/item_name { ItemName }
import ../parts/meter { Meter }
import ../parts/trial_fields { TrialFields, when_ready }
import ../rules/calendar { date_of }
import ../rules/item { Item, ItemId }
import ../words

data Row {
  id: Int,
  title: Text,
  detail: Text,
  medium: Text,
  state: Text,
  percent: Int,
  next: time.Date?,
}

Row is Fields

fn row_for(object: Item) -> Row? {
  summary = try readiness.summaries.get(Int(object.id))
  Row {
    id: Int(object.id),
    title: object.title,
    detail: words.joined([object.maker, object.number]),
    medium: object.medium.label,
    state: summary.state.label,
    percent: summary.standing.percent(),
    next: summary.next.map(day => date_of(day)),
  }
}

view Items() at "/objects" in Layout {
  live columns = [
    column("title", "Object", also_shows: ["detail"]),
    column("medium", "Medium", filter: true),
    column("state", "State", filter: true),
    column("percent", "Allowance used"),
    column("next", "Can go on show"),
  ]
  live rows = desk.register.items.filter_map(it => row_for(it))
  live table = data_table.table(@rows, row => "{row.id}", @columns, default_sort: "-percent")

  <title>"Objects · Light Register"</title>
  <header>
    <hgroup>
      <h1>"Objects"</h1>
      <p>"Each bar is the object's fullest span that hasn't ended, with its bookings counted."</p>
    </hgroup>
    <button class="primary" on.click={changes.open(:item(none))}>"Add an object"</button>
  </header>
  <DataTable table={@table} label="Objects" empty="There are no objects yet.">
    view filters() { <TrialFields/> }
    view cell(row, field) {
      object = desk.register.item(ItemId(row.id)) else return
      summary = readiness.summaries.get(row.id) else return
      match field {
        "title" => <ItemName item={object} detail={row.detail}/>
        "state" => <span class="badge {summary.state.tone}">{row.state}</span>
        "percent" => <Meter standing={summary.standing}/>
        "next" => <span class="next">{when_ready(summary.next)}</span>
        else => "{@table.cell_text(row, field)}"
      }
    }
  </DataTable>
}
