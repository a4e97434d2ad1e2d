// Places days along a drawing, as percentages of its width.
import time
import ../rules/calendar { date_of }
import ../words

pub data Scale { first: Int, last: Int } where first <= last

pub data Tick { key day: Int, label: Text }

const most_ticks = 7

pub fn Scale.days(self) -> Int { @last - @first + 1 }

pub fn Scale.has(self, day: Int) -> Bool { @first <= day <= @last }

// Where a day begins. One that's off the scale is at its edge.
pub fn Scale.at(self, day: Int) -> F64 {
  F64((day - @first).clamp(0, @days())) * 100.0 / F64(@days())
}

pub fn Scale.width(self, first: Int, last: Int) -> F64 { @at(last + 1) - @at(first) }

pub fn Scale.day_at(self, fraction: F64) -> Int {
  @first + (fraction * F64(@days())).floor().to_int_clamped(0, @days() - 1)
}

// The starts of months or years, spaced so that their labels have room.
pub fn Scale.ticks(self) -> List<Tick> {
  (from, to) = (month_number(@first - 1) + 1, month_number(@last))
  step =
    [1, 2, 3, 6, 12, 24, 60, 120, 240, 600].first_where(it => to - from < it * most_ticks) else 1200
  var found = List<Tick>()
  for number in from..=to {
    if number % step != 0 { continue }
    date = time.Date { year: number / 12, month: number % 12 + 1, day: 1 }
    label = if date.month == 1 { "{date.year}" } else { words.month(date.month) }
    found.push(Tick { day: date.day_number(), label })
  }

  found
}

fn month_number(day: Int) -> Int { date_of(day).year * 12 + date_of(day).month - 1 }

expect Scale { first: 0, last: 9 }.width(-5, 4) == 50.0

expect Scale { first: -10, last: 70 }.ticks().map(it => (it.day, it.label))
  == [(0, "1970"), (31, "Feb"), (59, "Mar")]

expect Scale { first: 1, last: 1500 }.ticks().map(it => it.label)
  == ["1971", "1972", "1973", "1974"]
