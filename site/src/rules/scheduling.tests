import ./fixtures { bright, day, heron, museum, period, showing, spring, today }

// April's exhibition has three showings, one after another.
fn rotation_after(first: Str, last: Str, on: Day = today) -> List<Period> {
  var draft = museum([
    heron([
      showing(bright, "2027-04-01", "2027-04-10"),
      showing(bright, "2027-04-11", "2027-04-20"),
      showing(bright, "2027-04-21", "2027-04-30"),
    ]),
  ])
  save_exhibition(
    edit draft,
    Exhibition { id: spring, title: "Spring", period: period(first, last) },
    on,
  )
  draft.items[0].showings.map(it => it.period)
}

test "an extension lengthens only the showings at the ends" {
  expect rotation_after("2027-03-30", "2027-05-05") == [
    period("2027-03-30", "2027-04-10"), period("2027-04-11", "2027-04-20"),
    period("2027-04-21", "2027-05-05"),
  ]
}

test "a postponement moves every showing" {
  expect rotation_after("2027-06-01", "2027-06-30") == [
    period("2027-06-01", "2027-06-10"), period("2027-06-11", "2027-06-20"),
    period("2027-06-21", "2027-06-30"),
  ]
}

test "once an exhibition has opened, its showings only move if its length stays the same" {
  expect rotation_after("2027-04-03", "2027-05-05", on: day("2027-04-01"))[1]
    == period("2027-04-13", "2027-04-22")
  expect rotation_after("2027-04-03", "2027-05-05", on: day("2027-04-02"))[1]
    == period("2027-04-11", "2027-04-20")
  expect rotation_after("2027-04-03", "2027-05-02", on: day("2027-04-02"))[1]
    == period("2027-04-13", "2027-04-22")
}

test "a later opening with the same close, or an earlier one, moves no showing" {
  expect rotation_after("2027-04-05", each("2027-04-30", "2027-04-25"))[..2]
    == [period("2027-04-05", "2027-04-10"), period("2027-04-11", "2027-04-20")]
}

test "an early close cuts one showing and drops the next" {
  expect rotation_after("2027-04-01", "2027-04-15")
    == [period("2027-04-01", "2027-04-10"), period("2027-04-11", "2027-04-15")]
}

test "an exhibition can be deleted only until it has given light" {
  var draft = museum([heron([showing(bright, "2027-04-01", "2027-04-10")])])
  expect remove_exhibition(edit draft, spring, day("2027-04-02")) fails Refusal { .. }
  remove_exhibition(edit draft, spring, day("2027-04-01"))
  expect draft.exhibitions.is_empty() and draft.bookings().is_empty()
}

// Three showings fill an exhibition, but for a gap of up to two days at each end.
test "when both dates move the same way, each day of a rotation keeps its distance from the opening" (
  ahead: u8,
  turns: [u8; 3],
  gaps: (u8, u8),
  by: (u8, u8),
) {
  opens = today + ahead % 3 * 20
  var draft = museum([heron()]), next = opens + gaps.0 % 3
  for turn in turns {
    run = Period { first: next, last: next + turn % 20 }
    draft.items[0].showings.push(Showing { exhibition: spring, case: bright, period: run })
    next = run.last + 1
  }

  was = Period { first: opens, last: next - 1 + gaps.1 % 3 }
  draft.exhibitions[0].period = was
  booked = draft.items[0].showings.map(it => it.period)
  way = each(1, -1)
  now = Period.between(was.first + way * (1 + by.0 % 60), was.last + way * (1 + by.1 % 60))
    else return
  save_exhibition(edit draft, Exhibition { id: spring, title: "Spring", period: now }, today)

  // Any more days at the end go to the showing that had the last one.
  for on in now.first - 70..=now.last + 70 {
    turn =
      booked.find_where(it => now.has(on) and it.has(min(was.first + on - now.first, was.last)))
    expect draft.items[0].showings.find_where(it => it.period.has(on)) == turn
  }
}
