// Tries "Shorten and save" on generated museums, against a count of light and of travel days that
// shares no code with the rules.
import ./allowance { Allowance }
import ./calendar { Period }
import ./fixtures {
  bright, dim, harbor, herbal, heron, museum, museum_around, period, roses, showing, today, tulips,
  unmeasured, uplands,
}
import ./hours { OpeningHours }
import ./item { ExhibitionId, OpeningId, Showing }
import ./lighting { Place, Venue }
import ./register { Exhibition }
import ./scheduling { save_exhibition }

type Change = correct_reading | lower_allowance | extend | move | stretch_later | stretch_sooner

// One showing of the herbal, in an exhibition of its own.
data Stay { rest: u8, days: u8, case: u8, opening: u8 }

// The museum is closed on Mondays. Some showings are days apart, and some about a span.
fn museum_with(stays: [Stay], ago: Int) -> Register {
  var saved = Register { ..museum([herbal()]), exhibitions: [] }, first = today - ago
  saved.lighting.hours = OpeningHours { first_week: [0, 10, 10, 10, 10, 10, 10] }
  for i, stay in stays {
    first += stay.rest % 20 + if i > 0 and stay.rest % 3 == 2 { 345 } else { 0 }
    period = Period { first, last: first + stay.days % 25 }
    saved.exhibitions.push(Exhibition { id: ExhibitionId(i), title: "Show", period })
    saved.items[0].showings.push(Showing {
      exhibition: ExhibitionId(i),
      case: [bright, dim, unmeasured][stay.case % 3],
      period,
      opening: [some(roses), some(tulips), none][stay.opening % 3],
    })

    first = period.last + 1
  }

  saved
}

// The dim case is at Harbor, which is closed on Tuesdays. The unmeasured one is at Uplands, which
// is lit for half as long.
fn with_loans(take saved: Register, travel: (u8, u8)) -> Register {
  saved.lighting.venues = [
    Venue {
      id: harbor,
      name: "Harbor",
      travel_days: travel.0 % 12,
      hours: OpeningHours { first_week: [12, 0, 12, 12, 12, 12, 12] },
    },
    Venue {
      id: uplands,
      name: "Uplands",
      travel_days: travel.1 % 12,
      hours: OpeningHours.daily(5),
    },
  ]
  (saved.lighting.cases[1].place, saved.lighting.cases[2].place) = (harbor, uplands)
  saved
}

fn changed(saved: Register, change: Change, which: u8, by: (u8, u8)) -> Register {
  var draft = copy saved
  show = saved.exhibitions[which % saved.exhibitions.size]
  (sooner, later) = (Int(by.0) % 40, Int(by.1) % 40)
  Period { first, last } = show.period
  var dates = show.period
  match change {
    :correct_reading => draft.lighting.cases[which % 2].readings[0].lux = 100 + 2 * Int(by.0)
    :lower_allowance => draft.items[0].allowance.lux_hours = 500 * (1 + sooner)
    :extend => dates = Period { first: first - sooner, last: last + later }
    :move => dates = Period { first: first + later - sooner, last: last + later - sooner }
    :stretch_later => dates = Period {
      first: first + sooner % 8,
      last: last + sooner % 8 + 1 + later,
    }
    :stretch_sooner => dates = Period {
      first: first - later % 8 - 1 - sooner,
      last: last - later % 8,
    }
  }

  save_exhibition(edit draft, Exhibition { ..show, period: dates }, today)
  draft
}

// A showing on one of its days.
data Outing { day: Int, showing: Showing }

fn outings(register: Register) -> List<Outing> {
  register.items[0].showings
    .flat_map(it => List.filled_by(it.period.days(), i => {
      day = it.period.first + i
      Outing { day, showing: Showing { ..it, period: Period { first: day, last: day } } }
    }))
    .sorted_by(it => (it.day, Int(it.showing.exhibition)))
}

fn Outing.place(self, register: Register) -> Place {
  register.lighting.cases[Int(@showing.case) - 1].place
}

fn Outing.venue(self, register: Register) -> read Venue? {
  register.lighting.venues[Int(try @place(register)) - 1]
}

fn Outing.hours(self, register: Register) -> Int {
  week = @venue(register)?.hours.first_week else register.lighting.hours.first_week
  week[(@day - today).floor_mod(7)].units / 100
}

fn Outing.is_open(self, register: Register) -> Bool { @hours(register) > 0 }

fn Outing.lux_hours(self, register: Register) -> Int {
  lux = register.lighting.cases[Int(@showing.case) - 1].readings.first()?.lux else 200
  @hours(register) * lux
}

// Whether each day that's `new` leaves time to travel. Of the past, only the last day on show
// counts.
fn can_travel(register: Register, days: [Outing], is_new: fn(Outing) -> Bool) -> Bool {
  if register.lighting.venues.is_empty() { return true }
  from = days.map(it => it.day).filter(day => day < today).max() else today
  stops = days.filter(it => it.day >= from).map(it => {
    (
      it.day,
      it.place(register),
      Int(it.venue(register)?.travel_days else 0),
      it.day >= today and is_new(it),
    )
  })

  stops.all(((day, place, travel, is_added)) => {
    not is_added or stops.all(it => it.1 == place or (it.0 - day).abs() > travel + it.2)
  })
}

// Only days that could be cut count against a span, which leaves out the past and the `fixed` ones.
fn all_fit(register: Register, days: [Outing], fixed: [Outing] = []) -> Bool {
  book = register.items[0]
  Set.of(days.map(it => it.day)).size == days.size
    and can_travel(register, days, it => not fixed.has(it))
    and are_within(register, days, book.allowance, fixed)
    and book.openings.all(
      page => are_within(
        register,
        days.filter(it => it.showing.opening == page.id),
        page.allowance,
        fixed,
      )
    )
}

// Any span that's over can slide forward until it begins on a day on show.
fn are_within(register: Register, days: [Outing], allowance: Allowance, fixed: [Outing]) -> Bool {
  lit = days
    .filter(it => it.is_open(register))
    .map(it => (it.day, it.lux_hours(register), it.day < today or fixed.has(it)))
  lit.all(((first, _, _)) => {
    span = lit.filter(it => first <= it.0 < first + 366)
    span.sum(it => it.1) <= allowance.lux_hours or span.all(it => it.2)
  })
}

// What the binding, or else an opening, gets on a day.
fn lux_hours_on(register: Register, days: [Outing], opening: OpeningId?, day: Int) -> Int {
  days
    .filter(it => it.day == day and (opening is none or it.showing.opening == opening))
    .sum(it => it.lux_hours(register))
}

// The days that were booked and are still wanted, but for those of an exhibition that has moved.
fn booked_days(saved: Register, asked: Register) -> List<Outing> {
  wanted = outings(asked)
  outings(saved).filter(it => {
    at = Int(it.showing.exhibition)
    (was, now) = (saved.exhibitions[at].period, asked.exhibitions[at].period)
    same_way = (now.first - was.first) * (now.last - was.last) > 0
    has_moved = same_way and (was.first >= today or was.days() == now.days())
    wanted.has(it) and not has_moved
  })
}

// The new days, today or later, that come after their case's last.
fn retired_days(saved: Register, asked: Register) -> List<Outing> {
  booked = booked_days(saved, asked)
  outings(asked).filter(it => {
    last = asked.lighting.cases[Int(it.showing.case) - 1].last_day else it.day
    it.day >= today and it.day > last and not booked.has(it)
  })
}

// The booked days that have to stay, if the change is one that may only lose its new days.
fn fixed_days(saved: Register, asked: Register, can_be_saved: Bool) -> List<Outing> {
  if asked.exhibitions == saved.exhibitions { return [] }
  (had, wanted) = (outings(saved), outings(asked))
  gains_past_light = wanted.any(
    it => it.day < today
      and [none, it.showing.opening].any(
        part => lux_hours_on(asked, wanted, part, it.day) > lux_hours_on(saved, had, part, it.day)
      )
  )
  if gains_past_light or (can_be_saved and not had.all(it => wanted.has(it))) { return [] }
  booked_days(saved, asked)
}

// No run of a showing's coming days would fit that's better than the one it kept.
fn expect_longest(
  saved: Register,
  asked: Register,
  kept: [Outing],
  wanted: Showing,
  fixed: [Outing] = [],
) {
  coming =
    outings(asked).filter(it => it.showing.exhibition == wanted.exhibition and it.day >= today)
  (own, others) = (kept.filter(it => coming.has(it)), kept.filter(it => not coming.has(it)))
  was = saved.items[0].showings[Int(wanted.exhibition)].period
  retired = retired_days(saved, asked)

  // An extension isn't asked to give up booked days, nor a showing that's under way to break off.
  had = if wanted.period.days() > was.days() { booked_days(saved, asked) } else { [] }
  booked = own.filter(it => had.has(it))
  for from in 0..if wanted.period.first < today and booked.is_empty() { 1 } else { coming.size } {
    for to in from + 1..=coming.size {
      if retired.has(coming[to - 1]) { break }
      run = coming[from..to]
      is_better = run.count(it => it.is_open(asked)) > own.count(it => it.is_open(asked))
        or (0 < own.size < run.size and own.all(it => run.has(it)))
      if is_better and booked.all(it => run.has(it)) {
        expect not all_fit(asked, others + run, fixed)
        break
      }
    }
  }
}

test "shortening leaves plans that fit, and cuts no more than it must" (
  stays: [Stay; 3],
  ago: u8,
  change: Change,
  which: u8,
  by: (u8, u8),
) {
  saved = museum_with(stays, Int(ago) % 60 - 30)
  expect_a_fair_cut(saved, changed(saved, change, which, by))
}

test "shortening leaves time for each journey too" (
  stays: [Stay; 3],
  ago: u8,
  travel: (u8, u8),
  change: Change,
  which: u8,
  by: (u8, u8),
) {
  saved = with_loans(museum_with(stays, Int(ago) % 60 - 30), travel)
  expect_a_fair_cut(saved, changed(saved, change, which, by))
}

test "shortening gives no new day after a case's last, and cuts no other day for that" (
  stays: [Stay; 3],
  ago: u8,
  last_day: u8,
  change: Change,
  which: u8,
  by: (u8, u8),
) {
  var saved = museum_with(stays, Int(ago) % 60 - 30)
  changing = copy saved.items[0].showings[which % 3]
  saved.lighting.cases[Int(changing.case) - 1].last_day = changing.period.first + last_day % 50 - 15
  expect_a_fair_cut(saved, changed(saved, change, which, by))
}

test "a moved case or new travel days are never refused, and shortening mends what they break" (
  stays: [Stay; 3],
  ago: u8,
  travel: (u8, u8),
  moved: u8,
) {
  saved = with_loans(museum_with(stays, Int(ago) % 60 - 30), (0, 0))
  var asked = with_loans(saved, travel)
  asked.lighting.cases[moved % 3].place = [none, some(harbor), some(uplands)][moved / 3 % 3]
  proposal = Proposal(saved, asked, today)
  expect proposal.as_asked == asked
  expect proposal.impacts.any(it => not it.journeys.is_empty())
    == not can_travel(asked, outings(asked), _ => true)
  expect_a_fair_cut(saved, asked)
}

test "new dates are refused exactly when they clash or add a day that a journey needs" (
  stays: [Stay; 3],
  ago: u8,
  travel: (u8, u8),
  which: u8,
  by: (u8, u8),
) {
  var saved = with_loans(museum_with(stays, Int(ago) % 60 - 10), travel)
  saved.items[0].allowance.lux_hours = 1_000_000
  for edit page in saved.items[0].openings { page.allowance.lux_hours = 1_000_000 }
  asked = changed(saved, each(Change.extend, Change.move), which, (by.0 % 8, by.1 % 8))
  (had, wanted) = (outings(saved).map(it => (it.day, it.place(saved))), outings(asked))
  expect saved.permits(asked, today)
    == (Set.of(wanted.map(it => it.day)).size == wanted.size
      and can_travel(asked, wanted, it => not had.has((it.day, it.place(asked)))))
}

fn expect_a_fair_cut(saved: Register, asked: Register) {
  proposal = Proposal(saved, asked, today)
  wanted = outings(asked)
  past = wanted.filter(it => it.day < today)

  // The only change that can't be saved at all is one that clashes on days that have passed.
  expect (proposal.as_asked is none and proposal.cut_back is none) == not all_fit(asked, past)
  cut = proposal.cut_back else {
    expect all_fit(asked, wanted) or not all_fit(asked, past) or not all_fit(saved, outings(saved))
    return
  }

  kept = outings(cut)
  fixed = fixed_days(saved, asked, proposal.as_asked is not none)
  expect all_fit(asked, kept, fixed) and not all_fit(asked, wanted, fixed)
  expect fixed.all(it => kept.has(it))
  expect kept.filter(it => it.day < today) == past
  expect kept.all(it => wanted.has(it))
  expect retired_days(saved, asked).all(it => not kept.has(it))
  for booked in asked.items[0].showings { expect_longest(saved, asked, kept, booked, fixed) }
}

test "an extension by coming days costs no showing a day that it had, even one that's over" (
  stays: [Stay; 3],
  ago: u8,
  travel: (u8, u8),
  which: u8,
  by: (u8, u8),
) {
  at_home = museum_with(stays, Int(ago) % 60 - 40)
  saved = each(at_home, with_loans(at_home, travel))
  asked = changed(saved, :extend, which, by)
  if outings(asked).any(it => it.day < today and not outings(saved).has(it)) { return }
  proposal = Proposal(saved, asked, today)
  expect proposal.as_asked is not none or proposal.cut_back is not none
  if proposal.cut_back is some(cut) {
    kept = outings(cut)
    expect outings(saved).all(it => kept.has(it))
  }
}

test "after a correction, no showing gives way to a later one" (
  stays: [Stay; 3],
  ago: u8,
  lux: u8,
) {
  saved = museum_with(stays, Int(ago) % 60 - 30)
  asked = changed(saved, :correct_reading, 0, (lux, 0))
  cut = Proposal(saved, asked, today).cut_back else return
  for booked in asked.items[0].showings {
    expect_longest(saved, asked, outings(cut).filter(it => it.day <= booked.period.last), booked)
  }
}

test "a change that fits doesn't offer to cut a booking that's over in other years" {
  saved = museum([
    heron([showing(dim, "2027-04-01", "2027-04-30"), showing(bright, "2030-04-01", "2030-05-31")]),
  ])
  var asked = copy saved
  asked.lighting.cases[1].readings[0].lux = 30
  proposal = Proposal(saved, asked, today)
  expect proposal.impacts.size == 1 and proposal.cut_back is none
}

// Spring has the heron for 1 to 20 April, and its loan in 2030 is 10 days too long.
fn redated(first: Str, last: Str) -> Proposal {
  loan = Showing { ..showing(bright, "2030-07-01", "2030-08-09"), exhibition: ExhibitionId(2) }
  saved = museum_around(heron([showing(bright, "2027-04-01", "2027-04-20"), loan]))
  var asked = copy saved
  save_exhibition(
    edit asked,
    Exhibition { ..saved.exhibitions[0], period: period(first, last) },
    today,
  )
  Proposal(saved, asked, today)
}

test "new dates cut another booking only if they add light to the past" {
  (opens, kept, loaned) = each(
    ("2027-02-28", period("2027-02-28", "2027-02-28"), 30),
    ("2027-03-01", period("2027-03-22", "2027-04-20"), 40),
    ("2027-04-05", period("2027-04-05", "2027-05-04"), 40),
  )
  cut = redated(opens, "2027-05-15").cut_back else panic("no way to save it")
  expect cut.items[0].showings.last()?.period.days() == loaned
  expect cut.items[0].showings[0].period == kept
}

test "a showing that moves onto another's old days is still new" {
  loan = Showing { ..showing(dim, "2027-04-04", "2027-04-05"), exhibition: ExhibitionId(2) }
  saved = museum([
    heron([
      showing(dim, "2027-04-01", "2027-04-03"),
      loan,
      showing(dim, "2027-04-06", "2027-04-20"),
    ]),
  ])
  var asked = copy saved
  save_exhibition(
    edit asked,
    Exhibition { ..saved.exhibitions[0], period: period("2027-03-28", "2027-04-26") },
    today,
  )

  expect Proposal(saved, asked, today).cut_back?.items[0].showings
    == [showing(dim, "2027-03-28", "2027-03-30"), loan, showing(dim, "2027-04-06", "2027-04-16")]
}

// Spring lasts 60 days from `first`, and has the heron three times, in a case that's too bright.
fn in_rotation(stays: [(u8, u8)], first: Int) -> Register {
  var saved = museum([heron()]), next = first
  saved.items[0].allowance.lux_hours = 2_000
  saved.exhibitions[0].period = Period { first, last: first + 59 }
  for (rest, days) in stays {
    run = Period { first: next + 1 + rest % 5, last: next + 1 + rest % 5 + days % 12 }
    saved.items[0].showings.push(Showing { exhibition: ExhibitionId(1), case: bright, period: run })
    next = run.last + 1
  }

  saved
}

test "where an exhibition moved from makes no difference to what its showings keep" (
  stays: [(u8, u8); 3],
  by: u8,
  further: u8,
) {
  asked = in_rotation(stays, today + 30)
  way = each(-1, 1)
  var nearby = in_rotation(stays, today + 30 + way * (1 + by % 30))
  nearby.exhibitions[0].period.last += way * each(0, 1 + Int(further) % 5)
  from_nearby = Proposal(nearby, asked, today)
  from_afar = Proposal(in_rotation(stays, today + 1_000), asked, today)
  expect from_nearby.cut_back == from_afar.cut_back
}
