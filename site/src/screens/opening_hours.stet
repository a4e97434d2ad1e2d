import fields { Fields }
import time
import extra/data_table { actions_column, column }
import widgets/menus { MenuItem }
import ../app { Layout }
import ../changes
import ../desk
import ../forms/hours_forms { propose_hours }
import ../parts/row_menu { RowMenu }
import ../parts/short_table { ShortTable }
import ../rules/calendar { Day, date_of }
import ../rules/hours { Hundredths, Week }
import ../rules/lighting { Place }
import ../words

view HoursPage() at "/hours" in Layout {
  <title>"Opening hours · Light Register"</title>
  <header>
    <hgroup>
      <h1>"Opening hours"</h1>
      <p>"Count all the time that the lights are on, including cleaning and evening events."</p>
    </hgroup>
    <button class="primary" on.click={changes.open(:timetable(none, none))}>"Add new hours"</button>
  </header>
  <PlaceHours place={none}/>
}

// The weeks and the special days of the museum, or of a venue.
pub view PlaceHours(place: Place) {
  live kept = desk.register.lighting.hours_at(place)
  live in_force = @kept.timetable_on(desk.today)?.from

  fn remove(from: Day) {
    propose_hours(
      "The hours are removed.",
      place,
      it => it.timetables.retain(each => each.from != from),
    )
  }

  <div class="weeks">
    <WeekCard title="From the beginning" week={@kept.first_week} is_in_force={@in_force is none}>
      <MenuItem on.click={changes.open(:first_week(place, @kept.first_week))}>"Correct"</MenuItem>
    </WeekCard>
    for timetable in @kept.timetables.sorted_by(it => it.from) {
      <WeekCard
        title="From {words.day(timetable.from)}"
        week={timetable.week}
        is_in_force={@in_force == timetable.from}
      >
        <MenuItem on.click={changes.open(:timetable(place, timetable))}>"Correct"</MenuItem>
        <MenuItem on.click={remove(timetable.from)}>"Remove"</MenuItem>
      </WeekCard>
    }
  </div>
  <section>
    <header>
      <h2>"Closures and late nights"</h2>
      <button on.click={changes.open(:special_days(place, none))}>"Add special days"</button>
    </header>
    <SpecialDaysTable place={place}/>
  </section>
}

// Its children are the items of its menu.
view WeekCard(title: Str, week: Week, is_in_force: Bool, children: view()) {
  live longest = max(1, week.map(it => it.units).max() else 0)

  <div class="card stack">
    <div class="row">
      <strong>{title}</strong>
      if is_in_force { <span class="badge primary">"In force"</span> }
      <span class="muted end weekly">
        "{words.duration(Hundredths.units(week.sum(it => it.units)))} a week"
      </span>
      <RowMenu subject={title}>children()</RowMenu>
    </div>
    <div class="weekdays">
      for i, lit in week key i {
        <div class="weekday">
          <small class="lit">
            if lit == 0 { "Closed" } else { "{words.duration(lit)}" }
          </small>
          <span class="received" style.height="{F64(lit.units) * 6.0 / F64(@longest)}rem"></span>
          <small class="muted">{words.weekdays[i]}</small>
        </div>
      }
    </div>
  </div>
}

data Row { id: Int, reason: Text, first: time.Date, lit: Hundredths }
Row is Fields

view SpecialDaysTable(place: Place) {
  live all = desk.register.lighting.hours_at(place).special_days
  live columns = [
    column("reason", "Reason"), column("first", "Dates"), column("lit", "Light each day"),
    actions_column("Options"),
  ]
  live rows = @all.map(it => Row {
    id: it.id,
    reason: it.reason,
    first: date_of(it.period.first),
    lit: it.hours,
  })

  live table = data_table.table(@rows, row => "{row.id}", @columns, default_sort: "-first")

  fn remove(id: Int) {
    propose_hours(
      "The special days are removed.",
      place,
      it => it.special_days.retain(each => each.id != id),
    )
  }

  <ShortTable
    table={@table}
    label="Closures and late nights"
    empty="Every day follows the weekly hours."
  >
    view cell(row, field) {
      special = @all.first_where(it => it.id == row.id) else return
      match field {
        "reason" => "{special.reason}"
        "first" => "{words.period(special.period)}"
        "lit" => "{words.duration(special.hours)}"
        else => <RowMenu subject={special.reason}>
          <MenuItem on.click={changes.open(:special_days(place, special))}>"Correct"</MenuItem>
          <MenuItem on.click={remove(special.id)}>"Remove"</MenuItem>
        </RowMenu>
      }
    }
  </ShortTable>
}
