// What follows from a scenario: its demand, the orders to choose from, and how the chosen one
// fares.
import ./count { Count }
import ./forecast { Forecast }
import ./futures { Future, Futures, Prospects }
import ./outcome { Outcome }
import ./scenario { Scenario }
import ./sizing { is_smallest_order, smallest_order }
import ./stock { is_in_range, is_ledger_of, largest_order }
import ./trend { extend_sales }
import ./years { order_year, past_year_count, promised_years }

// The scenario, its demand and its suggested order are in the futures' current forecast. `trend`
// has a figure for each promised year.
pub type Projection {
  futures: Futures,
  pub readonly trend: List<Count>,
  pub readonly trend_order: Count,
  pub readonly best_value: Count,
  pub readonly outcome: Outcome,
}
  claim @trend.size == 10 and is_in_range(@trend)
  claim is_smallest_order(@trend_order, @scenario().on_hand, @trend, @scenario().refurbishment)
  // Like the suggested order, these fit the field for the planner's own figure.
  claim @trend_order <= largest_order and @best_value <= largest_order

pub fn Projection.new(scenario: Scenario) -> Projection {
  spec chosen = result.outcome
  claim never panics
  claim identical(result.scenario(), scenario)
  claim result.trend == extend_sales(scenario.sales)
  claim identical(result.futures, Futures(scenario))
  claim result.best_value == result.futures.best_value()
  claim is_ledger_of(
    chosen.years,
    chosen.order + scenario.on_hand,
    result.demand(),
    scenario.refurbishment,
  )
  claim if scenario.order is :suggested { chosen.order == result.suggested_order() }
  claim if scenario.order is :trend { chosen.order == result.trend_order }
  claim if scenario.order is :best_value { chosen.order == result.best_value }
  claim if scenario.order is :own(boards) { chosen.order == boards }
  claim (chosen.unmet() == 0) == (chosen.order >= result.suggested_order())

  futures = Futures(scenario)
  forecast = futures.current()
  best_value = futures.best_value()
  trend = extend_sales(scenario.sales)
  trend_order = smallest_order(scenario.on_hand, trend, scenario.refurbishment)
  order: Count = match scenario.order {
    :suggested => forecast.suggested_order
    :trend => trend_order
    :best_value => best_value
    :own(boards) => boards
  }

  Projection { trend, trend_order, outcome: forecast.outcome_of(order), futures, best_value }
}

pub fn Projection.scenario(self) -> read Scenario { @futures.current().scenario }

// It has a figure for each promised year.
pub fn Projection.demand(self) -> read List<Count> { @futures.current().demand }

pub fn Projection.suggested_order(self) -> Count { @futures.current().suggested_order }

pub fn Projection.forecast_of(self, future: Future) -> read Forecast {
  @futures.forecast_of(future)
}

pub fn Projection.orders_to_try(self) -> List<Count> { @futures.orders_to_try() }

// How a different order would fare, if this projection came true.
pub fn Projection.outcome_of(self, order: Count) -> Outcome {
  require order <= largest_order
  claim never panics
  claim result.order == order
  claim is_ledger_of(
    result.years,
    order + @scenario().on_hand,
    @demand(),
    @scenario().refurbishment,
  )
  claim (result.unmet() == 0) == (order >= @suggested_order())

  @futures.current().outcome_of(order)
}

pub fn Projection.prospects_of(self, order: Count) -> Prospects { @futures.prospects_of(order) }

// What's expected of the chosen order.
pub fn Projection.prospects(self) -> Prospects { @prospects_of(@outcome.order) }

// Costs and weights never change demand, the suggested order, or how a given order's stock runs
// down.
pub proof fn costs_and_weights_change_no_boards(one: Projection, other: Projection, order: Count) {
  require order <= largest_order
  require other.scenario().fleet == one.scenario().fleet
    and other.scenario().on_hand == one.scenario().on_hand
  require other.scenario().refurbishment == one.scenario().refurbishment
  claim other.demand() == one.demand() and other.suggested_order() == one.suggested_order()
  claim other.outcome_of(order).years == one.outcome_of(order).years
}

// With all else the same, the suggested order at "Under a year" is never larger than at 1 year.
pub proof fn under_a_year_never_suggests_more(quick: Projection, slow: Projection) {
  spec (workshop, slower) = (quick.scenario().refurbishment, slow.scenario().refurbishment)

  require quick.scenario().fleet == slow.scenario().fleet
    and quick.scenario().on_hand == slow.scenario().on_hand
  require workshop.turnaround == 0 and slower.turnaround == 1
  require workshop.return_rate == slower.return_rate
    and workshop.success_rate == slower.success_rate

  claim quick.suggested_order() <= slow.suggested_order()

  sizing.under_a_year_never_takes_more(
    quick.suggested_order(),
    slow.suggested_order(),
    quick.scenario().on_hand,
    quick.demand(),
    workshop,
    slower,
  )
}

// If demand did follow past sales, the order from them would be the smallest that lasts.
pub proof fn the_trend_order_just_covers_the_trend(projection: Projection, order: Count) {
  require order <= largest_order

  spec scenario = projection.scenario()
  spec years = Outcome(order, scenario, projection.trend).years
  claim (every year in years { year.unmet == 0 }) == (order >= projection.trend_order)

  sizing.only_that_much_lasts(
    years, order, projection.trend_order, scenario.on_hand, projection.trend,
    scenario.refurbishment,
  )
}

// The boards that each batch needs over the promised years, oldest batch first.
pub fn Projection.shares(self) -> List<Count> {
  claim never panics
  claim result.size == past_year_count
  claim every i, share in result {
    share == promised_years.map(year => @scenario().fleet.shares(year)).sum(it => it.get(i) else 0)
  }

  // They add up to the ten years' demand, so none is over 100%.
  claim result.sum() == @demand().sum()
  claim every share in result { share <= @demand().sum() }

  yearly = promised_years.map(year => @scenario().fleet.shares(year))
  prove promised_years.size == 10 and every i in 0..10 { promised_years[i] == 2027 + i }
  prove every shares in yearly {
    shares.size == past_year_count and every share in shares { share <= 5_000_000 }
  }

  prove yearly.map(it => it.sum()) == @demand()
  proof sum_by_rows_or_columns(
    range_list(0, past_year_count),
    yearly,
    (i, shares) => shares.get(i) else 0,
    i => yearly.sum(shares => shares.get(i) else 0),
    shares => shares.sum(),
  )
  List.filled_by(past_year_count, i => yearly.sum(shares => shares[i]))
}

// The promised year with the most demand, or the earliest if several tie, and that demand.
pub fn Projection.peak(self) -> (Int, Count) {
  claim never panics
  claim 2027 <= result.0 <= 2036 and @demand()[result.0 - 2027] == result.1
  claim every needed in @demand() { needed <= result.1 }
  claim every earlier in 2027..result.0 { @demand()[earlier - 2027] < result.1 }

  var peak = (order_year, @demand()[0])
  for i, needed in @demand() {
    if needed > peak.1 { peak = (order_year + i, needed) }
  }

  peak
}
