// The demand that follows from one set of assumptions, and how any order would fare against it.
import ./count { Count }
import ./outcome { Outcome, most_cost }
import ./scenario { Scenario }
import ./sizing { is_smallest_order, smallest_order }
import ./stock { is_in_range, is_ledger_of, largest_order }
import ./years { order_year, promised_year_count }

// `demand` has a figure for each promised year.
pub type Forecast {
  pub readonly scenario: Scenario,
  pub readonly demand: List<Count>,
  pub readonly suggested_order: Count,
}
  claim @demand.size == 10 and is_in_range(@demand)
  claim every year in 2027..=2036 { @demand[year - 2027] == @scenario.fleet.demand(year) }
  claim is_smallest_order(@suggested_order, @scenario.on_hand, @demand, @scenario.refurbishment)
  claim @suggested_order <= largest_order

pub fn Forecast.new(scenario: Scenario) -> Forecast {
  claim never panics
  claim identical(result.scenario, scenario)

  demand = List.filled_by(promised_year_count, i => scenario.fleet.demand(order_year + i))

  suggested_order = smallest_order(scenario.on_hand, demand, scenario.refurbishment)
  Forecast { scenario, demand, suggested_order }
}

pub fn Forecast.outcome_of(self, order: Count) -> Outcome {
  require order <= largest_order
  claim never panics
  claim result.order == order
  claim is_ledger_of(result.years, order + @scenario.on_hand, @demand, @scenario.refurbishment)
  claim (result.unmet() == 0) == (order >= @suggested_order)

  outcome = Outcome(order, @scenario, @demand)
  proof sizing.only_that_much_lasts(
    outcome.years, order, @suggested_order, @scenario.on_hand, @demand, @scenario.refurbishment,
  )
  outcome
}

// In pence, at this scenario's costs.
pub fn Forecast.cost_of(self, order: Count) -> Count {
  require order <= largest_order
  claim never panics
  claim result <= most_cost

  @outcome_of(order).cost(@scenario.costs)
}
