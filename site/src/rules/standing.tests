import ./fixtures { bright, day, herbal, heron, roses, showing, three_cases, today }

test "the fullest open span splits into what's received and what's planned" {
  item = heron([
    showing(bright, "2025-01-01", "2025-01-30"),
    showing(bright, "2027-02-26", "2027-03-04"),
    showing(bright, "2028-02-26", "2028-02-28"),
  ])
  found = tightest_now(three_cases(), item, today)
  expect (found.span.first, found.span.last) == (day("2027-02-28"), day("2028-02-28"))
  expect (found.received, found.planned(), found.left()) == (100_000, 700_000, 2_200_000)
  expect found.percent() == 27
}

test "a book stands as its most exposed surface does" {
  book = herbal([showing(bright, "2027-01-01", "2027-01-21", opening: roses)])
  found = tightest_now(three_cases(), book, today)
  expect found.surface.opening == roses and found.percent() == 105 and found.is_over()
}

test "an excess whose span has ended is remembered, but doesn't count now" {
  item = heron([showing(bright, "2020-01-01", "2020-01-31")])
  expect not tightest_now(three_cases(), item, today).is_over()
  days = ledger_of(three_cases(), item.showings, item.whole())
  expect past_excess(days, item.whole(), today)?.left() == -100_000
  expect past_excess(days, item.whole(), day("2020-01-31")) is none
}
