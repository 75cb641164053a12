import json
import ./costs
import ./projection { Projection }
import ./scenario { opening_scenario }

// This is a plan as a browser saved it.
const sample = """
  \{"current":\{"fleet":\{"batches":[
  \{"year":2012,"installed":2400},\{"year":2013,"installed":3600},\{"year":2014,"installed":5200},
  \{"year":2015,"installed":8100},\{"year":2016,"installed":13500},\{"year":2017,"installed":22800},
  \{"year":2018,"installed":34600},\{"year":2019,"installed":41200},
  \{"year":2020,"installed":38400},\{"year":2021,"installed":29500},
  \{"year":2022,"installed":19700},\{"year":2023,"installed":13200},\{"year":2024,"installed":8900},
  \{"year":2025,"installed":5600},\{"year":2026,"installed":2800}],
  "failures":\{"early_rate":0.6,"wear_age":9,"wear_years":5,"worn_rate":9.0},"median_life":14},
  "sales":[11,41,62,124,188,347,521,809,990,1214,1298,1490,1601,1862,2127],
  "refurbishment":\{"return_rate":70.0,"success_rate":40.0,"turnaround":1},"order":\{"own":51000}}}
  """

test "a plan that a browser saved reads back" {
  expect json.decode<Plan>(sample) == Plan(Scenario { ..opening_scenario, order: :own(51_000) })
}

test "a saved plan with a character changed is either refused, or has an order that lasts" (
  at: u16,
  choice: u8,
) {
  characters = "0123456789-.e,"
  var bytes: List<u8> = copy sample.bytes
  bytes[at % bytes.size] = characters[choice % characters.size]
  plan = json.try_decode<Plan>(bytes.utf8_lossy()) else return
  projection = Projection(plan.current)
  expect projection.outcome_of(projection.suggested_order()).unmet() == 0
}

test "a plan from before there were costs opens with the starting stock, costs and weights" {
  scenario = json.decode<Plan>(sample).current
  expect scenario.on_hand == 0
  expect scenario.costs == costs.Costs { ordered: 40, refurbished: 15, kept: 2, unmet: 250 }
  expect scenario.weights.current == 4 and scenario.weights.variants == [2, 2, 2, 2, 2, 2, 2, 2]
}
