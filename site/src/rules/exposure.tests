import ./fixtures {
  bright, day, dim, herbal, heron, roses, showing, three_cases, tulips, unmeasured,
}
import ./item { Item }

fn lux_hours_by_surface(item: Item) -> List<Int> {
  item.surfaces().map(surface => {
    ledger = ledger_of(three_cases(), item.showings, surface)
    ledger.between(day("2000-01-01"), day("2099-01-01")) / 100
  })
}

expect lux_hours_by_surface(heron()) == [0]

test "showings add up in any order, and one with no reading counts the most" {
  item = heron([
    showing(dim, "2027-05-01", "2027-05-02"),
    showing(unmeasured, "2028-01-01", "2028-01-10"),
    showing(bright, "2026-01-01", "2026-01-03"),
  ])
  expect lux_hours_by_surface(item) == [500 + 20_000 + 3000]
}

test "a binding counts every showing, and an opening only its own" {
  book = herbal([
    showing(bright, "2027-01-01", "2027-01-01", opening: roses),
    showing(bright, "2027-02-01", "2027-02-02", opening: tulips),
    showing(bright, "2027-03-01", "2027-03-04"),
  ])
  expect lux_hours_by_surface(book) == [7000, 1000, 2000]
}
