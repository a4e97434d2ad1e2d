import ./fixtures { bright, day, dim, heron, museum, showing, today }

fn heron_in(case: CaseId, first: Str, last: Str) -> Booking {
  Booking { item: heron().id, showing: showing(case, first, last) }
}

test "a booking has to be within its exhibition, and in a case that exists" {
  var saved = museum([heron()])
  expect saved.book(heron_in(dim, "2027-04-20", "2027-05-01")) fails Refusal { .. }
  expect saved.book(heron_in(CaseId(99), "2027-04-01", "2027-04-02")) fails Refusal { .. }
}

test "releasing a booking keeps its earlier days, and booking the rest again joins them" {
  whole = heron_in(bright, "2027-04-01", "2027-04-30")
  var saved = museum([heron([whole.showing])])
  saved.release(whole, day("2027-04-11"))
  expect saved.bookings() == [heron_in(bright, "2027-04-01", "2027-04-10")]
  expect saved.release(whole, today) fails Refusal { .. }
  saved.book(heron_in(bright, "2027-04-11", "2027-04-30"))
  expect saved.bookings() == [whole]
  saved.release(whole, today)
  expect saved.bookings().is_empty()
}
