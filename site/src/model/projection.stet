// What follows from a scenario: its demand, the orders to choose from, and how the chosen one
// fares.
import ./percent { Count }
import ./scenario { Scenario }
import ./sizing { is_smallest_order, smallest_order }
import ./stock { StockYear, is_in_range, is_ledger_of, largest_order, ledger, most_needed }
import ./trend { extend_sales }
import ./years { order_year, past_year_count, promised_year_count, promised_years }

// How one order fares over the promised years.
pub type Outcome { pub readonly order: Count, pub readonly years: List<StockYear> }
  claim @years.size == 10
  claim every i in 0..10 {
    @years[i].opening == if i == 0 { @order } else { @years[i - 1].closing }
  }
  claim every year in @years { year.needed <= most_needed and year.arrivals <= most_needed }

pub fn Outcome.unmet(self) -> Count {
  claim never panics
  claim result == @years.sum(year => year.needed) - @years.sum(year => year.issued)
  claim (result == 0) == every year in @years { year.unmet == 0 }

  @years.sum(year => year.unmet)
}

pub fn Outcome.left_over(self) -> Count {
  claim never panics
  claim result == @years[9].closing
  claim result == @order + @years.sum(year => year.arrivals) - @years.sum(year => year.issued)

  @years[promised_year_count - 1].closing
}

pub fn Outcome.refurbished(self) -> Count {
  claim never panics

  // It accounts for every board that was issued or left over, and wasn't ordered.
  claim @order + result == @years.sum(year => year.issued) + @years[9].closing

  @years.sum(year => year.arrivals)
}

pub fn Outcome.first_short_year(self) -> Int? {
  claim never panics
  claim (result is none) == every year in @years { year.unmet == 0 }
  claim if result is some(short) {
    2027 <= short <= 2036
      and @years[short - 2027].unmet > 0
      and every earlier in 2027..short { @years[earlier - 2027].unmet == 0 }
  }

  @years.find_where(year => year.unmet > 0).map(i => order_year + i)
}

// `demand` and `trend` have a figure for each promised year.
pub type Projection {
  pub readonly scenario: Scenario,
  pub readonly demand: List<Count>,
  pub readonly suggested_order: Count,
  pub readonly trend: List<Count>,
  pub readonly trend_order: Count,
  pub readonly outcome: Outcome,
}
  claim @demand.size == 10 and @trend.size == 10
  claim every year in 2027..=2036 { @demand[year - 2027] == @scenario.fleet.demand(year) }
  claim is_smallest_order(@suggested_order, @demand, @scenario.refurbishment)
  claim is_smallest_order(@trend_order, @trend, @scenario.refurbishment)
  claim is_in_range(@demand) and is_in_range(@trend)
  // Every order fits the field for the planner's own figure.
  claim max(@suggested_order, @trend_order) <= largest_order and @outcome.order <= largest_order

pub fn Projection.new(scenario: Scenario) -> Projection {
  spec outcome = result.outcome
  claim never panics
  claim identical(result.scenario, scenario)
  claim every i in 0..10 { result.demand[i] == scenario.fleet.demand(2027 + i) }
  claim result.trend == extend_sales(scenario.sales)
  claim is_ledger_of(outcome.years, outcome.order, result.demand, scenario.refurbishment)
  claim if scenario.order is :suggested { outcome.order == result.suggested_order }
  claim if scenario.order is :trend { outcome.order == result.trend_order }
  claim if scenario.order is :own(boards) { outcome.order == boards }
  claim (outcome.unmet() == 0) == (outcome.order >= result.suggested_order)

  demand = List.filled_by(promised_year_count, i => {
    proof sum_bounds(scenario.fleet.batches, it => it.installed, 0, 5_000_000)
    scenario.fleet.demand(order_year + i)
  })

  trend = extend_sales(scenario.sales)
  suggested_order = smallest_order(demand, scenario.refurbishment)
  trend_order = smallest_order(trend, scenario.refurbishment)
  order: Count = match scenario.order {
    :suggested => suggested_order
    :trend => trend_order
    :own(boards) => boards
  }

  years = ledger(order, demand, scenario.refurbishment)
  proof sizing.only_that_much_lasts(years, order, suggested_order, demand, scenario.refurbishment)
  Projection {
    scenario,
    demand,
    suggested_order,
    trend,
    trend_order,
    outcome: Outcome { order, years },
  }
}

// How a different order would fare, if this projection came true.
pub fn Projection.outcome_of(self, order: Count) -> Outcome {
  require order <= largest_order
  claim never panics
  claim result.order == order
  claim is_ledger_of(result.years, order, @demand, @scenario.refurbishment)
  claim (result.unmet() == 0) == (order >= @suggested_order)

  years = ledger(order, @demand, @scenario.refurbishment)
  proof sizing.only_that_much_lasts(
    years, order, @suggested_order, @demand, @scenario.refurbishment,
  )
  Outcome { order, years }
}

// If demand did follow past sales, the order from them would be the smallest that lasts.
pub proof fn the_trend_order_just_covers_the_trend(projection: Projection, order: Count) {
  require order <= largest_order

  spec refurbishment = projection.scenario.refurbishment
  spec years = ledger(order, projection.trend, refurbishment)
  claim (every year in years { year.unmet == 0 }) == (order >= projection.trend_order)

  sizing.only_that_much_lasts(years, order, projection.trend_order, projection.trend, refurbishment)
}

// The boards that each batch needs over the promised years, oldest batch first.
pub fn Projection.shares(self) -> List<Count> {
  claim never panics
  claim result.size == past_year_count
  claim every i, share in result {
    share == promised_years.map(year => @scenario.fleet.shares(year)).sum(it => it.get(i) else 0)
  }

  // They add up to the ten years' demand, so none is over 100%.
  claim result.sum() == @demand.sum()
  claim every share in result { share <= @demand.sum() }

  yearly = promised_years.map(year => @scenario.fleet.shares(year))
  prove promised_years.size == 10 and every i in 0..10 { promised_years[i] == 2027 + i }
  prove every shares in yearly {
    shares.size == past_year_count and every share in shares { share <= 5_000_000 }
  }

  prove yearly.map(it => it.sum()) == @demand
  proof sum_by_rows_or_columns(
    range_list(0, past_year_count),
    yearly,
    (i, shares) => shares.get(i) else 0,
    i => yearly.sum(shares => shares.get(i) else 0),
    shares => shares.sum(),
  )
  List.filled_by(past_year_count, i => yearly.sum(shares => shares[i]))
}

// The promised year with the most demand, or the earliest if several tie, and that demand.
pub fn Projection.peak(self) -> (Int, Count) {
  claim never panics
  claim 2027 <= result.0 <= 2036 and @demand[result.0 - 2027] == result.1
  claim every needed in @demand { needed <= result.1 }
  claim every earlier in 2027..result.0 { @demand[earlier - 2027] < result.1 }

  var peak = (order_year, @demand[0])
  for i, needed in @demand {
    if needed > peak.1 { peak = (order_year + i, needed) }
  }

  peak
}
