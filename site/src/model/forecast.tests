import ./costs { Costs }
import ./scenario { opening_scenario }

const free = Costs { ordered: 0, refurbished: 0, kept: 0, unmet: 0 }

fn cost_at(costs: Costs, order: Count) -> Count {
  Forecast(Scenario { ..opening_scenario, costs }).cost_of(order)
}

test "an order's cost is the sum of the four" {
  expect Forecast(opening_scenario).cost_of(47_607) == 2_627_629 * 100
}

test "each cost is charged on its own count, to the penny" {
  expect cost_at(Costs { ..free, ordered: 0.01 }, 47_607) == 47_607
  expect cost_at(Costs { ..free, refurbished: 0.01 }, 47_607) == 15_645
  expect cost_at(Costs { ..free, kept: 0.01 }, 47_607) == 244_337
  expect cost_at(Costs { ..free, unmet: 0.01 }, 24_186) == 29_686
}

test "stock on hand isn't bought again, but costs as much to keep" {
  expect Forecast(Scenario { ..opening_scenario, on_hand: 5000 }).cost_of(42_607)
    == (2_627_629 - 5000 * 40) * 100
}
