import ./fixtures { bright, day, heron, museum, period, showing, spring }

// April's exhibition has three showings, one after another.
fn rotation_after(first: Str, last: Str) -> List<Period> {
  var draft = museum([
    heron([
      showing(bright, "2027-04-01", "2027-04-10"),
      showing(bright, "2027-04-11", "2027-04-20"),
      showing(bright, "2027-04-21", "2027-04-30"),
    ]),
  ])
  save_exhibition(edit draft, Exhibition {
    id: spring,
    title: "Spring",
    period: period(first, last),
  })

  draft.items[0].showings.map(it => it.period)
}

test "an extension lengthens only the showings at the ends" {
  expect rotation_after("2027-03-30", "2027-05-05") == [
    period("2027-03-30", "2027-04-10"), period("2027-04-11", "2027-04-20"),
    period("2027-04-21", "2027-05-05"),
  ]
}

test "a postponement moves every showing" {
  expect rotation_after("2027-06-01", "2027-06-30") == [
    period("2027-06-01", "2027-06-10"), period("2027-06-11", "2027-06-20"),
    period("2027-06-21", "2027-06-30"),
  ]
}

test "an early close cuts one showing and drops the next" {
  expect rotation_after("2027-04-01", "2027-04-15")
    == [period("2027-04-01", "2027-04-10"), period("2027-04-11", "2027-04-15")]
}

test "an exhibition can be deleted only until it has given light" {
  var draft = museum([heron([showing(bright, "2027-04-01", "2027-04-10")])])
  expect remove_exhibition(edit draft, spring, day("2027-04-02")) fails Refusal { .. }
  remove_exhibition(edit draft, spring, day("2027-04-01"))
  expect draft.exhibitions.is_empty() and draft.bookings().is_empty()
}
