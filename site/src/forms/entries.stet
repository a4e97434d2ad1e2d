// Turns what's typed in a form into the register's values, or says what's wrong with it.
import time
import unicode
import ../rules/calendar { Day, Period, date_of, day_of }
import ../rules/register { Refusal }

pub fn filled<T>(take entry: T?, what: Str) -> T {
  entry else fail Refusal { reason: "Enter {what}." }
}

pub fn chosen<T>(take entry: T?, what: Str) -> T {
  entry else fail Refusal { reason: "Choose {what}." }
}

pub fn named(entry: Str, what: Str) -> Text {
  name = unicode.trim(entry)
  if name.is_empty() { fail Refusal { reason: "Enter {what}." } }
  name
}

// A date field gives none for a year that's half typed, as well as when it's blank.
pub fn dated(entry: time.Date?) -> Day {
  if entry is some(date) and day_of(date) is some(day) { return day }
  fail Refusal { reason: "Enter dates from 1900 to 2199." }
}

pub data PeriodEntry { first: time.Date?, last: time.Date? }

pub fn PeriodEntry.of(days: Period) -> PeriodEntry { PeriodEntry.starting(days.first, days.days()) }

pub fn PeriodEntry.starting(first: Int, days: Int) -> PeriodEntry {
  PeriodEntry { first: date_of(first), last: date_of(first + days - 1) }
}

pub fn PeriodEntry.entered(self) -> Period {
  Period.between(dated(@first), dated(@last))
    else fail Refusal { reason: "The last day can't be before the first." }
}

pub view PeriodFields(edit entry: PeriodEntry, first: Str = "First day", last: Str = "Last day") {
  <div class="pair">
    <label>{first} <input type="date" value={edit @entry.first}/></label>
    <label>{last} <input type="date" value={edit @entry.last}/></label>
  </div>
}
