import text_search
import widgets/combobox
import ../desk
import ../rules/item { ExhibitionId, ItemId, OpeningId }
import ../rules/lighting { CaseId }
import ../words
import ./entries { PeriodEntry }

pub view ItemField(chosen: ItemId?, on.choose: ItemId?) {
  var typed = ""

  live title = desk.register.items.first_where(it => it.id == chosen).map(it => copy it.title)
  live matches = desk.register.items
    .filter(it => chosen is not none or text_search.contains("{it.title} {it.number}", @typed))
    .map(it => it.id)

  <label>
    "Object"
    <combobox.Combobox
      text={@title else @typed}
      options={@matches}
      mode={:auto_highlight}
      placeholder="Title or accession number"
      no_options="No object matches."
      on.input={
        @typed = value
        on.choose(none)
      }
      on.pick={on.choose(value)}
    >
      view row(id) {
        object = desk.register.item(id) else return
        <span>"{object.title} " <small class="muted">{object.number}</small></span>
      }
    </combobox.Combobox>
  </label>
}

pub view OpeningField(item: ItemId?, edit chosen: OpeningId?) {
  book =
    desk.register.items.first_where(it => it.id == item and not it.openings.is_empty()) else return

  <label>
    "Open at"
    <select value={edit @chosen}>
      for opening in book.openings { <option value="{Int(opening.id)}">{opening.label}</option> }
      <option value="">"Closed, showing only its binding"</option>
    </select>
  </label>
}

pub view ExhibitionField(chosen: ExhibitionId?, on.choose: ExhibitionId?) {
  <label>
    "In exhibition"
    <select value={chosen} on.change={on.choose(value)}>
      <option value="">
        if desk.register.exhibitions.is_empty() {
          "Add one under Exhibitions first"
        } else {
          "Choose…"
        }
      </option>
      for exhibition in desk.register.exhibitions.sorted_by(it => -it.period.first) {
        <option value="{Int(exhibition.id)}">{exhibition.title}</option>
      }
    </select>
  </label>
}

// A chosen case that's left out comes back if the dates do, since a date changes at each key.
pub view CaseField(days: PeriodEntry, edit chosen: CaseId?) {
  live listed = desk.register.lighting.cases.map(it => it.id).filter(id => is_listed(id, days))

  <label>
    "Display case"
    <select value={@listed.first_where(id => id == @chosen)} on.change={@chosen = value}>
      <option value="">
        if desk.register.lighting.cases.is_empty() {
          "Add one under Cases first"
        } else {
          "Choose…"
        }
      </option>
      for case in @listed {
        <option value="{Int(case)}">
          {words.joined([desk.register.case_name(case), brightest(case, days)])}
        </option>
      }
    </select>
  </label>
}

// Every case is listed until the dates make sense.
pub fn is_listed(case: CaseId, days: PeriodEntry) -> Bool {
  period = days.entered() catch _ { return true }
  desk.register.lighting.is_in_use(case, period.first)
}

// This is empty until the dates make sense.
fn brightest(case: CaseId, days: PeriodEntry) -> Text {
  period = days.entered() catch _ { return "" }
  worst = desk.register.lighting.stretches(case, period).max_by(it => it.lux) else return ""
  words.brightness(worst.lux, worst.is_assumed)
}
