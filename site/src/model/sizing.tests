const next_year = Refurbishment { return_rate: 80, success_rate: 50, turnaround: 1 }

test "with no refurbishment, the order is the whole demand" {
  expect smallest_order([100, 200, 50], Refurbishment { ..next_year, success_rate: 0 }) == 350
}

test "boards that arrive after the peak can't be counted against it" {
  // Demand less arrivals is 230 over the three years, but 260 after two.
  expect smallest_order([100, 200, 50], next_year) == 260
}

test "no demand needs no order" {
  expect smallest_order([], next_year) == 0 and smallest_order([0, 0], next_year) == 0
}

test "it's the first order that lasts, counting up from none" (
  needs: [u8; 10],
  refurbishment: Refurbishment,
) {
  demand = needs.map(need => Count(need))
  var order = 0
  while stock.ledger(order, demand, refurbishment).any(year => year.unmet > 0) { order += 1 }
  expect smallest_order(demand, refurbishment) == order
}
