// How the page writes dates and amounts.
import time
import ./rules/allowance { Allowance }
import ./rules/calendar { Period, date_of }
import ./rules/hours { Hundredths }
import ./rules/item { Item, OpeningId, Showing }
import ./rules/journeys { Journey }
import ./rules/lighting { Case, units_per_lux_hour }
import ./rules/register { Register }
import ./rules/standing { Standing }

pub const weekdays: List<Text> = ["Mon", "Tue", "Wed", "Thu", "Fri", "Sat", "Sun"]

pub fn day(number: Int) -> Text {
  date = date_of(number)
  "{date.day} {month(date.month)} {date.year}"
}

pub fn month(number: time.Month) -> Text { time.month_names[number - 1].first_bytes(3) }

pub fn dates(first: Int, last: Int) -> Text {
  if first == last { return day(first) }
  start = date_of(first)
  if start.year != date_of(last).year { return "{day(first)} – {day(last)}" }
  "{start.day} {month(start.month)} – {day(last)}"
}

pub fn period(days: Period) -> Text { dates(days.first, days.last) }

// Light is rounded up, and what's left of an allowance is rounded down.
pub fn light(units: Int) -> Text { "{units.ceil_div(units_per_lux_hour).with_commas()} lx·h" }

pub fn light_left(units: Int) -> Text { light(units - units.floor_mod(units_per_lux_hour)) }

pub fn brightness(lux: Int, is_assumed: Bool) -> Text {
  if is_assumed { "{lux.with_commas()} lux assumed" } else { "{lux.with_commas()} lux" }
}

// This is empty for a case that has no last day.
pub fn retirement(case: Case, today: Int) -> Text {
  last = case.last_day else return ""
  if case.is_in_use(today) { "In use until {day(last)}" } else { "Retired after {day(last)}" }
}

pub fn duration(lit: Hundredths) -> Text {
  (whole, rest) = ((lit.units / 100).with_commas(), lit.units % 100)
  if rest == 0 { return "{whole} h" }
  if rest % 10 == 0 { "{whole}.{rest / 10} h" } else { "{whole}.{rest.zero_pad(2)} h" }
}

pub fn allowed(limit: Allowance) -> Text {
  "{light(limit.limit())} in {limit.years.with_noun("year", "years")}"
}

pub fn excess(over: Standing) -> Text {
  "{light(-over.left())} over its allowance in the span {dates(over.span.first, over.span.last)}"
}

// A showing, as one end of a journey.
pub fn stop(register: Register, showing: Showing) -> Text {
  place = register.place_name(register.lighting.place_of(showing.case))
  "{register.exhibition_title(showing.exhibition)} at {place} ({period(showing.period)})"
}

pub fn shortfall(register: Register, journey: Journey) -> Text {
  route = "from {stop(register, journey.from)} to {stop(register, journey.to)}"
  has = journey.free_days().with_noun("day", "days")
  "Its journey {route} has {has}, and needs {journey.needed_days(register.lighting)}."
}

// The name of a book's opening or binding. It's empty for anything that has no openings.
pub fn surface(object: Item, opening: OpeningId?) -> Text {
  if opening is some(id) { return object.opening(id)?.label else "" }
  if object.openings.is_empty() { "" } else { "Binding" }
}

// What a sentence about an object calls the surface that a standing is for.
pub fn part(object: Item, of: Standing) -> Text {
  if object.openings.is_empty() { return "it" }
  if of.surface.opening is none {
    "the binding"
  } else {
    "the opening {surface(object, of.surface.opening)}"
  }
}

// How a book lies in a showing. It's empty for anything that has no openings.
pub fn shown_at(object: Item, opening: OpeningId?) -> Text {
  if opening is none and not object.openings.is_empty() {
    "Closed"
  } else {
    surface(object, opening)
  }
}

pub fn joined(parts: [Text]) -> Text { parts.filter(part => not part.is_empty()).join(" · ") }

expect [duration(7), duration(7.5), duration(7.05)] == ["7 h", "7.5 h", "7.05 h"]
expect dates(0, 0) == "1 Jan 1970"
expect dates(0, 40) == "1 Jan – 10 Feb 1970"
expect dates(-1, 0) == "31 Dec 1969 – 1 Jan 1970"
expect (light(123_401), light_left(123_499)) == ("1,235 lx·h", "1,234 lx·h")
