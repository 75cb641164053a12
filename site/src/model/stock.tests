const next_year = Refurbishment { return_rate: 80, success_rate: 50, turnaround: 1 }

test "stock runs down, and refurbished boards top it up a year after they come back" {
  years = ledger(500, [100, 200, 50], next_year)
  expect years.map(it => it.opening) == [500, 400, 240]
  expect years.map(it => it.returned) == [80, 160, 40]
  expect years.map(it => it.arrivals) == [0, 40, 80]
  expect years.map(it => it.closing) == [400, 240, 270]
}

test "a repair that isn't made sends no board back, and isn't carried forward" {
  years = ledger(150, [100, 200, 50], next_year)
  expect years.map(it => it.issued) == [100, 90, 36]
  expect years.map(it => it.unmet) == [0, 110, 14]
}

test "a slow workshop delays the arrivals" {
  years = ledger(900, [100, 200, 50, 10, 10], Refurbishment { ..next_year, turnaround: 3 })
  expect years.map(it => it.arrivals) == [0, 0, 0, 40, 80]
}

test "with no order, there's never a board to refurbish" {
  years = ledger(0, [5, 5], Refurbishment { return_rate: 100, success_rate: 100, turnaround: 1 })
  expect years.map(it => it.unmet) == [5, 5]
}
