import ./costs { Costs }
import ./curves
import ./fleet
import ./levers { Lever }
import ./scenario { opening_scenario }
import ./stock
import ./weights { Weights }

// The expected cost, the chance of lasting, and the expected unmet repairs and leftovers, as shown.
fn shown(scenario: Scenario, order: Count) -> List<Count> {
  it = Futures(scenario).prospects_of(order)
  [it.cost, it.chance_of_lasting, it.unmet, it.left_over].map(figure => figure.rounded())
}

fn best(scenario: Scenario) -> Count { Futures(scenario).best_value() }

test "the opening scenario's best value is larger than its suggested order" {
  expect shown(opening_scenario, 47_607) == [4_013_316, 60, 5540, 4728]
  expect shown(opening_scenario, 24_186) == [8_678_837, 0, 29_678, 0]
  expect best(opening_scenario) == 57_289
    and shown(opening_scenario, 57_289) == [3_522_381, 80, 1269, 10_723]
}

test "every future has the stock on hand" {
  some_stock = Scenario { ..opening_scenario, on_hand: 5000 }
  expect best(some_stock) == 52_289 and shown(some_stock, 52_289) == [3_322_381, 80, 1269, 10_723]
  plenty = Scenario { ..opening_scenario, on_hand: 70_000 }
  expect best(plenty) == 0 and shown(plenty, 0) == [1_166_421, 100, 0, 22_281]
}

test "the best value follows the cost of an unmet repair" {
  cheaper = Scenario { ..opening_scenario, costs: Costs { unmet: 120 } }
  expect best(cheaper) == 49_450 and shown(cheaper, 49_450) == [3_291_572, 60, 4609, 5834]
  expect best(Scenario { ..opening_scenario, costs: Costs { unmet: 1000 } }) == 66_825
  expect best(Scenario { ..opening_scenario, costs: Costs { unmet: 30 } }) == 0
}

test "a tie goes to the smaller order" {
  expect best(Scenario {
    ..opening_scenario,
    costs: Costs { ordered: 0, refurbished: 0, kept: 0, unmet: 0 },
  }) == 0
}

test "a future with no weight doesn't count" {
  same_wear = Scenario {
    ..opening_scenario,
    weights: Weights { variants: [0, 0, 2, 2, 2, 2, 2, 2] },
  }

  expect shown(same_wear, 47_607) == [3_624_052, 63, 3961, 3810]
  expect best(same_wear) == 57_289 and shown(same_wear, 57_289) == [3_272_527, 88, 249, 10_094]
  certain = Scenario { ..opening_scenario, weights: Weights { variants: [0, 0, 0, 0, 0, 0, 0, 0] } }
  expect best(certain) == 47_607 and shown(certain, 47_607) == [2_627_629, 100, 0, 0]
}

test "nor does one whose slider can't move" {
  late = Lever.wear_age.moved(opening_scenario, 16)
  expect best(late) == 11_662 and shown(late, 11_662) == [721_063, 89, 317, 1959]
}

test "the best value follows the turnaround" {
  var scenario = opening_scenario
  for turnaround, expected in [56_516, 57_289, 60_009, 62_851] {
    scenario.refurbishment.turnaround = turnaround
    expect best(scenario) == expected
  }
}

test "the largest costs are exact" {
  dearest = Scenario {
    ..opening_scenario,
    on_hand: 5_000_000,
    costs: Costs { ordered: 10_000, refurbished: 10_000, kept: 10_000, unmet: 10_000 },
    weights: Weights { current: 10, variants: [10, 10, 10, 10, 10, 10, 10, 10] },
  }

  expect shown(dearest, 999_999_999) == [110_497_807_583_333, 100, 0, 1_004_952_268]
  expect best(dearest) == 0
}

// The rest is a plain model, which shares only the demand and the sliders with the code.
const shifts: List<(Lever, Int)> = [
  (:wear_age, -2), (:wear_age, 2), (:worn_rate, 20), (:worn_rate, -20), (:median_life, 2),
  (:median_life, -2), (:success_rate, -20), (:success_rate, 20),
]

data PlainFuture { scenario: Scenario, demand: List<Count>, weight: Int }

fn plain_futures(scenario: Scenario) -> List<PlainFuture> {
  var counted: List<(Scenario, Int)> = [(scenario, scenario.weights.current)]
  for i, (lever, shift) in shifts {
    position = (lever.position(scenario) + shift).clamp(lever.least, lever.most)
    if position != lever.position(scenario) and scenario.weights.variants[i] > 0 {
      counted.push((lever.moved(scenario, position), scenario.weights.variants[i]))
    }
  }

  counted.map(((varied, weight)) => PlainFuture {
    scenario: varied,
    demand: List.filled_by(10, i => varied.fleet.demand(2027 + i)),
    weight,
  })
}

// The cost in pence, and the repairs that are unmet.
fn PlainFuture.run(self, order: Int) -> (Int, Int) {
  (costs, workshop) = (@scenario.costs, @scenario.refurbishment)
  var shelf = order + @scenario.on_hand, pence = order * costs.ordered.units, unmet = 0
  var arrivals = List.filled(13, 0)
  for year, needed in @demand {
    // What's on the shelf is issued, and then whatever has come back, until no more does.
    var issued = 0
    while issued < min(shelf + arrivals[year], needed) {
      issued = min(shelf + arrivals[year], needed)
      arrivals[year + workshop.turnaround] =
        issued * workshop.return_rate.units / 1000 * workshop.success_rate.units / 1000
    }

    shelf += arrivals[year] - issued
    unmet += needed - issued
    pence += arrivals[year] * costs.refurbished.units + shelf * costs.kept.units
  }

  (pence + unmet * costs.unmet.units, unmet)
}

fn PlainFuture.smallest_lasting(self) -> Int {
  var low = 0, high = @demand.sum()
  while low < high {
    middle = (low + high) / 2
    if @run(middle).1 == 0 { high = middle } else { low = middle + 1 }
  }

  low
}

test "the best value is the plain model's, whatever the assumptions, costs and weights" (
  failures: curves.Failures,
  median_life: curves.MedianLife,
  success_percent: u8,
  turnaround: stock.Turnaround,
  on_hand: u16,
  pence: [u16; 4],
  weighting: [u8; 9],
) {
  var scenario = Lever.success_rate.moved(opening_scenario, success_percent % 101)
  scenario.fleet = fleet.Fleet { ..opening_scenario.fleet, failures, median_life }
  scenario.refurbishment.turnaround = turnaround
  scenario.on_hand = on_hand

  // Unless a missed repair costs more than a board, the answer is nearly always 0.
  scenario.costs = Costs {
    ordered: costs.Price.units(pence[0]),
    refurbished: costs.Price.units(pence[1] / 2),
    kept: costs.Price.units(pence[2] / 20),
    unmet: costs.Price.units(Int(pence[3]) * 10),
  }

  scenario.weights = Weights {
    current: 1 + weighting[8] % 10,
    variants: List.filled_by(8, i => Weight(weighting[i] % 11)),
  }

  futures = plain_futures(scenario)
  suggested = futures.map(it => it.smallest_lasting())
  largest = suggested.max() else 0
  var cheapest = (Int.max_value(), 0)
  for order in (suggested + List.filled_by(101, percent => largest * percent / 100)).sorted() {
    cost = futures.sum(it => it.weight * it.run(order).0)
    if cost < cheapest.0 { cheapest = (cost, order) }
  }

  expect best(scenario) == cheapest.1
  expect Futures(scenario).prospects_of(cheapest.1).cost
    == Fraction { total: cheapest.0, divisor: 100 * futures.sum(it => it.weight) }
}
