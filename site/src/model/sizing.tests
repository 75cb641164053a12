const next_year = Refurbishment { return_rate: 80, success_rate: 50, turnaround: 1 }

test "with no refurbishment, the order is the whole demand" {
  expect smallest_order(0, [100, 200, 50], Refurbishment { ..next_year, success_rate: 0 }) == 350
}

test "boards that arrive after the peak can't be counted against it" {
  // Demand less arrivals is 230 over the three years, but 260 after two.
  expect smallest_order(0, [100, 200, 50], next_year) == 260
}

test "stock on hand comes off the order, until there's none to place" {
  expect [60, 259, 260, 261].map(it => smallest_order(it, [100, 200, 50], next_year))
    == [200, 1, 0, 0]
}

test "no demand needs no order" {
  expect smallest_order(0, [], next_year) == 0 and smallest_order(0, [0, 0], next_year) == 0
}

test "a quick workshop's last board comes too late for the last repair" {
  same_year = Refurbishment { ..next_year, turnaround: 0 }

  // The 350 repairs yield 140 boards, and the last repair yields the last of them.
  expect smallest_order(0, [100, 200, 50], same_year) == 211
  expect smallest_order(0, [100, 200, 51], same_year) == 211
  expect smallest_order(0, [0, 0], same_year) == 0
}

test "even a perfect workshop needs one board to start with" {
  perfect = Refurbishment { return_rate: 100, success_rate: 100, turnaround: 0 }
  expect [0, 1].map(it => smallest_order(it, [100, 200, 50], perfect)) == [1, 0]
}

test "it's the first order that lasts, counting up from none" (
  needs: [u8; 10],
  some_on_hand: u16,
  refurbishment: Refurbishment,
) {
  demand = needs.map(need => Count(need))
  for on_hand in [0, OnHand(some_on_hand % 2000)] {
    var order = 0
    while stock.ledger(order + on_hand, demand, refurbishment).any(year => year.unmet > 0) {
      order += 1
    }

    expect smallest_order(on_hand, demand, refurbishment) == order
  }
}
