// The expected figures were worked out by a separate program, which tried each order in turn.
import ./curves
import ./fleet
import ./scenario { opening_scenario }

test "the opening scenario's demand peaks long after past sales would suggest" {
  projection = Projection(opening_scenario)
  expect projection.demand() == [2657, 3449, 4541, 5789, 6971, 7864, 8327, 8334, 7967, 7353]
  expect projection.peak() == (2034, 8334)
  expect projection.suggested_order() == 47_607
  expect projection.outcome.left_over() == 0 and projection.outcome.first_short_year() is none
}

test "one board fewer leaves a repair unmet in the last year" {
  outcome = Projection(Scenario { ..opening_scenario, order: :own(47_606) }).outcome
  expect outcome.unmet() == 1 and outcome.first_short_year() == 2036
}

test "an order that's sized on past sales runs out early" {
  outcome = Projection(Scenario { ..opening_scenario, order: :trend }).outcome
  expect outcome.order == 24_186
  expect outcome.unmet() == 29_686 and outcome.first_short_year() == 2032
}

test "stock on hand comes off both orders, and opens the ledger with the chosen one" {
  some_stock = Projection(Scenario { ..opening_scenario, on_hand: 5000 })
  expect some_stock.suggested_order() == 42_607 and some_stock.trend_order == 19_186
  expect some_stock.outcome.years == Projection(opening_scenario).outcome.years

  plenty = Projection(Scenario { ..opening_scenario, on_hand: 70_000 })
  expect plenty.suggested_order() == 0 and plenty.trend_order == 0
  expect plenty.outcome.left_over() == 22_393
}

test "the suggested order follows the turnaround" {
  var scenario = opening_scenario
  for turnaround, expected in [45_549, 47_607, 49_837, 52_170] {
    scenario.refurbishment.turnaround = turnaround
    expect Projection(scenario).suggested_order() == expected
  }
}

test "a small fleet's fractions of a failure add up to whole boards" {
  var small = opening_scenario
  for i in 0..15 { small.fleet.batches[i].installed = 80 }
  small.fleet.failures.wear_age = 16
  projection = Projection(small)
  expect projection.demand() == [6, 6, 6, 6, 7, 7, 8, 8, 9, 9]
  expect projection.suggested_order() == 60
}

test "a slowly climbing failure rate loses no demand" {
  var slow = opening_scenario
  slow.fleet.failures = curves.Failures {
    early_rate: 0,
    wear_age: 12,
    wear_years: 12,
    worn_rate: 3.5,
  }

  projection = Projection(slow)
  expect projection.demand().sum() == 4088
  expect projection.suggested_order() == 3217
}

test "any figures that can be entered give an order that just lasts" (
  installed: [fleet.YearlyFigure; 15],
  sales: [fleet.YearlyFigure; 15],
  failures: curves.Failures,
  median_life: curves.MedianLife,
  refurbishment: stock.Refurbishment,
  on_hand: stock.OnHand,
) {
  batches = List.filled_by(15, i => fleet.Batch { year: 2012 + i, installed: installed[i] })
  scenario = Scenario {
    fleet: fleet.Fleet { batches, failures, median_life },
    sales,
    refurbishment,
    order: :suggested,
  }

  for projection in [Projection(scenario), Projection(Scenario { ..scenario, on_hand })] {
    order = projection.suggested_order()
    expect projection.outcome.unmet() == 0
    expect order == 0 or projection.outcome_of(order - 1).unmet() > 0
  }
}
