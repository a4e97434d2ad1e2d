import icons { Icon }
import text_search
import widgets/combobox
import ../changes
import ../desk
import ../rules/allowance { Allowance, LuxHours, Years }
import ../rules/edits { Answers }
import ../rules/item { Item, ItemId, Medium, Opening, OpeningId, Showing }
import ../words
import ./editor { FormDialog }
import ./entries { filled, named }

const usual_for_an_opening = Allowance { lux_hours: 32_000, years: 5 }

data AllowanceEntry { lux_hours: LuxHours?, years: Years? }
data OpeningEntry { key id: OpeningId, label: Text, allowance: AllowanceEntry }

fn entry_of(limit: Allowance) -> AllowanceEntry {
  AllowanceEntry { lux_hours: limit.lux_hours, years: limit.years }
}

fn AllowanceEntry.entered(self) -> Allowance {
  Allowance {
    lux_hours: filled(@lux_hours, "each allowance's lux hours"),
    years: filled(@years, "each allowance's years"),
  }
}

fn OpeningEntry.entered(self) -> Opening {
  Opening {
    id: @id,
    label: named(@label, "a name for each opening"),
    allowance: @allowance.entered(),
  }
}

fn blank_item() -> Item {
  Item {
    id: ItemId(changes.new_id()),
    title: "",
    medium: :watercolor,
    allowance: Medium.watercolor.usual_allowance,
  }
}

pub view ItemForm(saved: Item?) {
  var draft = saved else blank_item()
  var limit = entry_of(@draft.allowance)
  var openings = @draft.openings.map(it => OpeningEntry {
    id: it.id,
    label: it.label,
    allowance: entry_of(it.allowance),
  })

  var answers: Answers = Map()

  live is_book = @draft.medium == :book

  // Another tab may add a showing while the form is open, and that needs an answer too.
  live recorded = saved.map(it => Item { ..it, showings: desk.register.showings_of(it.id) })

  // An allowance that the curator has saved or typed is left alone.
  fn choose(medium: Medium) {
    if saved is none and @limit == entry_of(@draft.medium.usual_allowance) {
      @limit = entry_of(medium.usual_allowance)
    }

    @draft.medium = medium
  }

  fn entered() -> Item {
    Item {
      ..@draft,
      title: named(@draft.title, "a title"),
      allowance: @limit.entered(),
      openings: if @is_book { @openings.map(it => it.entered()) } else { [] },
    }
  }

  <FormDialog
    title={if saved is none { "New object" } else { "Edit object" }}
    on.save={changes.propose(
      "The object is saved.",
      it => edits.save_item(edit it, entered(), @answers),
    )}
  >
    <label>"Title" <input value={edit @draft.title}/></label>
    <div class="pair">
      <label>"Maker and date" <input value={edit @draft.maker}/></label>
      <label>"Accession number" <input value={edit @draft.number}/></label>
      <label>
        "Medium"
        <select value={@draft.medium} on.change={choose(value)}>
          for medium in Medium.all { <option value={medium.name}>{medium.label}</option> }
        </select>
      </label>
      <CompanionSet name={edit @draft.companion_set}/>
      <label>
        if @is_book { "Binding's lux hours" } else { "Lux hours allowed" }
        <input inputmode="numeric" value={edit @limit.lux_hours}/>
      </label>
      <label>"In any span of years" <input inputmode="numeric" value={edit @limit.years}/></label>
    </div>
    if @is_book {
      <Openings entries={edit @openings}/>
      if @recorded is some(book) and book.needs_answers(@openings.size) {
        <Questions showings={book.showings} openings={@openings} answers={edit @answers}/>
      }
    }
  </FormDialog>
}

view CompanionSet(edit name: Text) {
  live known = Set.of(desk.register.items.map(it => it.companion_set)).into_list()
  live matches = @known.filter(it => not it.is_blank() and text_search.contains(it, @name))

  <label>
    "Companion set"
    <combobox.Combobox
      text={@name}
      options={@matches}
      placeholder="Objects that can stand in"
      on.input={@name = value}
      on.pick={@name = value}
    >
      view row(set) { {set} }
    </combobox.Combobox>
  </label>
}

view Openings(edit entries: List<OpeningEntry>) {
  fn add() {
    limit = @entries.last()?.allowance else entry_of(usual_for_an_opening)
    @entries.push(OpeningEntry { id: OpeningId(changes.new_id()), label: "", allowance: limit })
  }

  <fieldset class="stack">
    <legend>"Openings, each with its own lux hours and years"</legend>
    for i, entry in @entries key entry.id {
      <div class="opening">
        <input
          aria-label="Opening {i + 1}"
          placeholder="Such as 12v–13r"
          value={edit @entries[i].label}
        />
        <input
          aria-label="Lux hours for opening {i + 1}"
          inputmode="numeric"
          value={edit @entries[i].allowance.lux_hours}
        />
        <input
          aria-label="Years for opening {i + 1}"
          inputmode="numeric"
          value={edit @entries[i].allowance.years}
        />
        <button
          type="button"
          class="ghost icon"
          aria-label="Remove opening {i + 1}"
          on.click={@entries.retain(it => it.id != entry.id)}
        >
          <Icon name={icons.x}/>
        </button>
      </div>
    }
    <div><button type="button" on.click={add()}>"Add an opening"</button></div>
  </fieldset>
}

// Asks how a book that's getting its first openings lay in each of its showings.
view Questions(showings: [Showing], openings: [OpeningEntry], edit answers: Answers) {
  live ways: List<OpeningId?> = openings.map(it => some(it.id)) + [none]

  fn chosen_for(showing: Showing) -> Int? { @ways.find(try @answers.get(showing)) }

  fn choose(showing: Showing, way: Int?) {
    if way is some(at) { @answers[showing] = @ways[at] } else { _ = @answers.swap_remove(showing) }
  }

  <fieldset class="stack">
    <legend>"Where it lay open, or will, in each showing"</legend>
    for showing in showings key showing.period.first {
      <label>
        "{desk.register.exhibition_title(showing.exhibition)}, {words.period(showing.period)}"
        <select value={chosen_for(showing)} on.change={choose(showing, value)}>
          <option value="">"Choose…"</option>
          for i, opening in openings key opening.id {
            <option value="{i}">
              if opening.label.is_blank() { "Opening {i + 1}" } else { {opening.label} }
            </option>
          }
          <option value="{openings.size}">"Closed, showing only its binding"</option>
        </select>
      </label>
    }
  </fieldset>
}
