const next_year = Refurbishment { return_rate: 80, success_rate: 50, turnaround: 1 }

test "stock runs down, and refurbished boards top it up a year after they come back" {
  years = ledger(500, [100, 200, 50], next_year)
  expect years.map(it => it.opening) == [500, 400, 240]
  expect years.map(it => it.returned) == [80, 160, 40]
  expect years.map(it => it.arrivals) == [0, 40, 80]
  expect years.map(it => it.closing) == [400, 240, 270]
}

test "a repair that isn't made sends no board back, and isn't carried forward" {
  years = ledger(150, [100, 200, 50], next_year)
  expect years.map(it => it.issued) == [100, 90, 36]
  expect years.map(it => it.unmet) == [0, 110, 14]
}

test "a slow workshop delays the arrivals" {
  years = ledger(900, [100, 200, 50, 10, 10], Refurbishment { ..next_year, turnaround: 3 })
  expect years.map(it => it.arrivals) == [0, 0, 0, 40, 80]
}

test "with no order, there's never a board to refurbish" {
  years = ledger(0, [5, 5], Refurbishment { return_rate: 100, success_rate: 100, turnaround: 1 })
  expect years.map(it => it.unmet) == [5, 5]
}

const same_year = Refurbishment { ..next_year, turnaround: 0 }

test "a quick workshop's boards arrive, and are issued, in the year that they come back" {
  years = ledger(150, [100, 200, 50], same_year)
  expect years.map(it => it.opening) == [150, 90, 0]
  expect years.map(it => it.issued) == [100, 149, 0]
  expect years.map(it => it.returned) == [80, 119, 0]
  expect years.map(it => it.arrivals) == [40, 59, 0]
  expect years.map(it => it.unmet) == [0, 51, 50]
}

test "no repair is made with the board that it sends back itself" {
  perfect = Refurbishment { return_rate: 100, success_rate: 100, turnaround: 0 }
  expect ledger(0, [5, 5], perfect).map(it => it.unmet) == [5, 5]
  expect ledger(1, [most_needed, 5], perfect).map(it => (it.unmet, it.closing)) == [(0, 1), (0, 1)]

  // Two repairs would yield the second board, but the first alone yields none.
  expect ledger(1, [2], Refurbishment { ..perfect, success_rate: 50 })[0].issued == 1
}

test "a quick workshop's year is what making the repairs one at a time gives" (
  supply: u8,
  needs: [u8; 4],
  workshop: Refurbishment,
) {
  var shelf = Int(supply)
  for year in ledger(supply, needs.map(it => Count(it)), Refurbishment {
    ..workshop,
    turnaround: 0,
  }) {
    var issued = 0, returned = 0, arrivals = 0
    while issued < year.needed and shelf > 0 {
      issued += 1
      shelf -= 1
      if (returned + 1) * 1000 <= issued * workshop.return_rate.units { returned += 1 }
      if (arrivals + 1) * 1000 <= returned * workshop.success_rate.units {
        arrivals += 1
        shelf += 1
      }
    }

    expect [year.issued, year.returned, year.arrivals, year.closing]
      == [issued, returned, arrivals, shelf]
  }
}
