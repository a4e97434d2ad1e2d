import ./fixtures { ledger_from }

test "the light between two days includes both, and there's none outside the ledger" {
  ledger = ledger_from(10, [1, 2, 4, 8])
  expect ledger.between(11, 12) == 6
  expect ledger.between(-100, 100) == 15
  expect ledger.between(13, 11) == 0
  expect (ledger.on(9), ledger.on(10), ledger.on(13), ledger.on(14)) == (0, 1, 8, 0)
}

test "a period's ledger has an amount for each of its days, and for no others" {
  ledger = Ledger.of(Period { first: 3, last: 5 }, day => 10 * day)
  expect [2, 3, 4, 5, 6].map(day => ledger.on(day)) == [0, 30, 40, 50, 0]
}

test "the fullest span may begin before the days that are asked about, or end after them" {
  ledger = ledger_from(0, [9, 9, 0, 0, 1, 0, 5, 6])
  expect ledger.fullest(3, 2, 4) == Span { first: 0, last: 2, light: 18 }
  expect ledger.fullest(3, 4, 5) == Span { first: 5, last: 7, light: 11 }
  expect ledger.fullest(3, 4, 20) == Span { first: 6, last: 8, light: 11 }
}
