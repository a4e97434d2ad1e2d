import ./fixtures {
  bright, day, herbal, heron, roses, showing, three_cases, three_places, today, tulips, vault,
}
import ./hours { Hours, OpeningHours, SpecialDays, Timetable }
import ./item { Showing }
import ./offers { fits }
import ./allowance

// This is 14,000 lux hours, the same as a fortnight in the bright case.
const fortnight = Trial { weeks: 2, lux: 100 }

fn next_fortnight(item: Item) -> Day? { next_showing(three_cases(), item, fortnight, today)?.day }

expect next_fortnight(heron()) == today
expect next_showing(three_cases(), heron(), Trial { weeks: 5, lux: 100 }, today) is none

// Two dim years are more than one allowance, but no single span of them is.
expect next_showing(three_cases(), heron(), Trial { weeks: 104, lux: 8 }, today)?.day == today

test "a spent object returns as its old light begins to leave the span" {
  expect next_fortnight(heron([showing(bright, "2027-01-01", "2027-01-30")])) == day("2028-01-02")
}

test "an object that has never been shown waits for a future booking" {
  expect next_fortnight(heron([showing(bright, "2027-06-01", "2027-06-30")])) == day("2028-06-01")
}

test "an object with light to spare still waits until it's free" {
  expect next_fortnight(heron([showing(bright, "2027-03-10", "2027-03-11")])) == day("2027-03-12")
}

test "each opening has its own date" {
  book = herbal([showing(bright, "2027-01-01", "2027-01-20", opening: roses)])
  expect next_showing_at(three_cases(), book, roses, fortnight, today) == day("2028-01-02")
  expect next_showing_at(three_cases(), book, tulips, fortnight, today) == today
  expect next_fortnight(book) == today
}

fn in_bright_case(first: Int, days: Int) -> Showing {
  showing(bright, "2027-01-01", "2027-01-01").during(Period { first, last: first + days - 1 })
}

test "the date is the first that the booking rule would accept" (
  ago: u8,
  ahead: u8,
  shown: u8,
  booked: u8,
) {
  item = heron([
    in_bright_case(today - 40 - Int(ago), 1 + shown % 35),
    in_bright_case(today + 2 * Int(ahead), 1 + booked % 35),
  ])
  first = next_fortnight(item) else panic("a fortnight fits after a rest")
  expect fits(three_cases(), item, in_bright_case(first, 14), today)
  for earlier in [today, (today + first) / 2, first - 1] {
    if today <= earlier < first {
      expect not fits(three_cases(), item, in_bright_case(earlier, 14), today)
    }
  }
}

test "a showing that's too long now can wait for shorter opening hours" {
  var lighting = three_cases()
  lighting.hours.timetables.push(Timetable { from: day("2030-01-01"), week: [5, 5, 5, 5, 5, 5, 5] })

  // The 30,000 lux hours are 25 days of the old hours and 10 of the new.
  expect next_showing(lighting, heron(), Trial { weeks: 5, lux: 100 }, today)?.day
    == day("2029-12-07")
}

// A span is 52 weeks and 2 days, which is at most 10,500 lux hours unless both of those days are
// open. Only a showing of 53 weeks that begins on a Sunday has no span with 53 whole weekends.
test "a showing that's longer than the span may have to wait for its day of the week" {
  lighting = Lighting { hours: OpeningHours { first_week: [0, 0, 0, 0, 0, 10, 10] } }
  var item = Item { ..heron(), allowance: allowance.Allowance { lux_hours: 10_500, years: 1 } }
  if each(false, true) { item.add(showing(bright, "2020-01-01", "2020-01-01")) }
  expect next_showing(lighting, item, Trial { weeks: 53, lux: 10 }, today)?.day == day("2027-03-07")
}

fn next_week(take showings: List<Showing>) -> Day? {
  next_showing(three_places(), heron(showings), Trial { weeks: 1, lux: 50 }, today)?.day
}

test "the date leaves free the journey home from a loan, and the journey out to the next" {
  loan = showing(vault, "2027-02-20", "2027-03-10")
  expect next_week([loan]) == day("2027-03-14")
  expect next_week([loan, showing(vault, "2027-03-22", "2027-03-31")]) == day("2027-04-04")
  expect next_week([loan, showing(vault, "2027-03-23", "2027-03-31")]) == day("2027-04-04")
  expect next_week([loan, showing(vault, "2027-03-24", "2027-03-31")]) == day("2027-03-14")
}

test "an object whose loan has ended is still on its way, unless it has been shown at home since" {
  loan = showing(vault, "2027-02-20", "2027-02-27")
  expect next_week([loan]) == day("2027-03-03")
  expect next_week([loan, showing(bright, "2027-02-28", "2027-02-28")]) == today
}

test "a museum that has yet to open is taken to have the first hours that it will have" {
  var lighting = three_places()
  lighting.hours = OpeningHours {
    ..OpeningHours.daily(0),
    timetables: [
      Timetable { from: day("2029-01-01"), week: List.filled(7, 1) },
      Timetable { from: day("2027-06-01"), week: List.filled(7, 10) },
    ],
  }

  // The loan took all of its light, at 600 lux hours a day.
  spent = heron([showing(vault, "2027-01-01", "2027-02-19")])
  expect next_showing(lighting, spent, fortnight, today)?.day == day("2028-01-12")
}

// Hours that begin some days from today, either as the new weekly hours or as special days.
data Spell { ahead: u8, days: u8, hours: u8, is_weekly: Bool }

const spell_hours: List<Hours> = [0, 0, 6, 14]

fn Spell.lit(self) -> Hours { spell_hours[@hours % 4] }

fn Spell.period(self) -> Period {
  Period { first: today + @ahead % 60, last: today + @ahead % 60 + @days % 40 }
}

// The hours that a trial meets on a day, at a museum that begins with 10 and never has a day off.
fn imagined_hours(spells: [Spell], on: Int) -> Hours {
  weekly = spells.filter(it => it.is_weekly and it.lit() > 0 and it.period().first <= on)
  usual: Hours = weekly.max_by(it => it.period().first)?.lit() else 10
  longer = spells.filter(it => not it.is_weekly and it.period().has(on) and it.lit() > usual)
  longer.map(it => it.lit()).max() else usual
}

test "the date is the first that would fit with no closure, and can really be booked" (
  spells: [Spell; 4],
  ago: u8,
  shown: u8,
) {
  var real = three_cases(), imagined = three_cases()
  for id, it in spells {
    if it.is_weekly {
      real.hours.timetables.push(Timetable {
        from: it.period().first,
        week: List.filled(7, it.lit()),
      })
    } else {
      real.hours.special_days.push(SpecialDays {
        id,
        reason: "",
        period: it.period(),
        hours: it.lit(),
      })
    }
  }

  for from in today..today + 120 {
    hours = imagined_hours(spells, from)
    imagined.hours.timetables.push(Timetable { from, week: List.filled(7, hours) })
  }

  // Its old light begins to leave the span while the hours are changing.
  item = heron([in_bright_case(today - 366 + ago % 60, 12 + shown % 20)])
  first =
    next_showing(real, item, fortnight, today)?.day else panic("a fortnight fits after a rest")
  expect fits(real, item, in_bright_case(first, 14), today)
  expect fits(imagined, item, in_bright_case(first, 14), today)
  for earlier in today..first {
    expect not fits(imagined, item, in_bright_case(earlier, 14), today)
  }
}
