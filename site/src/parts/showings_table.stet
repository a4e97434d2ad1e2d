import fields { Fields }
import time
import extra/data_table { actions_column, column }
import ../desk
import ../rules/calendar { date_of }
import ../rules/register { Booking }
import ../rules/standing { standings_around, tightest }
import ../words
import ./item_name { ItemName }
import ./meter { Meter }
import ./short_table { ShortTable }
import ./showing_menu { ShowingMenu }

// What a table's showings have in common, which then needs no column.
pub type Subject = item | exhibition | case

data Row { at: Int, item: Text, exhibition: Text, case: Text, first: time.Date, light: Int }
Row is Fields

fn row_for(at: Int, booking: Booking) -> Row {
  showing = booking.showing
  Row {
    at,
    item: desk.register.item(booking.item)?.title else "",
    exhibition: desk.register.exhibition_title(showing.exhibition),
    case: desk.register.case_name(showing.case),
    first: date_of(showing.period.first),
    light: desk.register.lighting.dose_during(showing.case, showing.period),
  }
}

pub view ShowingsTable(bookings: List<Booking>, subject: Subject, empty: Str) {
  live columns = [
    column("item", "Object", cell_class: "wrap"),
    column("exhibition", "Exhibition"),
    column("case", "Case", cell_class: "wrap"),
    column("first", "Dates", cell_class: "wrap"),
    column("light", "Light"),
    column("span", "Fullest span", numeric: true, has_data: false),
    actions_column("Options"),
  ].filter(it => it.field != subject.name)
  live rows = List.filled_by(bookings.size, at => row_for(at, bookings[at]))
  live table = data_table.table(@rows, row => "{row.at}", @columns, default_sort: "first")

  <ShortTable table={@table} label="Showings" empty={empty}>
    view cell(row, field) {
      if bookings.get(row.at) is some(booking) {
        <Cell booking={booking} row={row} field={field} subject={subject}/>
      }
    }
  </ShortTable>
}

view Cell(booking: Booking, row: Row, field: Str, subject: Subject) {
  object = desk.register.item(booking.item) else return
  showing = booking.showing
  opening = words.shown_at(object, showing.opening)

  match field {
    "item" => <ItemName
      item={object}
      detail={if opening.is_empty() { object.maker } else { opening }}
    />
    "exhibition" => <span class="lines">
      <a href="/exhibitions/{Int(showing.exhibition)}">{row.exhibition}</a>
      if subject == :item and not opening.is_empty() { <small>{opening}</small> }
    </span>
    "case" => <a href="/cases/{Int(showing.case)}">{row.case}</a>
    "first" => <span class="dates">{words.period(showing.period)}</span>
    "light" => {
      unmeasured = desk.register.lighting.unmeasured_days(showing.case, showing.period)
      <span class="lines">
        <span class="dose">{words.light(row.light)}</span>
        if unmeasured > 0 {
          <small class="warning">"{unmeasured.with_noun("day", "days")} assumed"</small>
        }
      </span>
    }
    "actions" => <ShowingMenu
      booking={booking}
      subject="{object.title} from {words.day(showing.period.first)}"
    />
    else => <Meter
      standing={tightest(standings_around(desk.register.lighting, object, showing, desk.today))}
    />
  }
}
