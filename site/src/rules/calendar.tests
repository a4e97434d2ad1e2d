import ./fixtures { day, period }

expect "{date_of(earliest_day)} {date_of(latest_day)}" == "1900-01-01 2199-12-31"
expect weekday(day("2027-03-01")) == 0
expect weekday(day("1969-12-28")) == 6
expect period("2028-02-01", "2028-03-01").days() == 30
expect Period.between(5, 4) is none

test "periods that share only their ends overlap" {
  march = period("2027-03-01", "2027-03-31")
  spring = period("2027-03-31", "2027-05-31")
  expect march.overlaps(spring)
  expect march.shared_with(spring) == period("2027-03-31", "2027-03-31")
  expect not march.overlaps(period("2027-04-01", "2027-04-30"))
}

test "a day is as far into its week as the calendar says" (chosen: Day) {
  expect day_of(date_of(chosen)) == chosen
  expect weekday(chosen) == chosen - date_of(chosen).monday().day_number()
}
