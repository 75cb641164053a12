// The futures, an order weighed across them, and the order that's the best value.
import ./count { Count }
import ./forecast { Forecast }
import ./fraction { Fraction }
import ./outcome { most_cost, most_in_stock }
import ./scenario { Scenario }
import ./stock { largest_order, most_needed }
import ./variants { Variant }
import ./weights { Weight }

pub type Future = current | variant(Variant)

pub const all_futures: List<Future> = [Future.current] + Variant.all.map(it => Future.variant(it))

pub fn Future.label(self) -> Str {
  match self {
    :current => "Current assumptions"
    :variant(variant) => variant.label
  }
}

pub fn Future.least_weight(self) -> Weight {
  if self is :current { 1 } else { 0 }
}

pub fn Future.is_shown(self, scenario: Scenario) -> Bool {
  match self {
    :current => true
    :variant(variant) => variant.can_move(scenario)
  }
}

pub fn Future.applied_to(self, scenario: Scenario) -> Scenario {
  match self {
    :current => scenario
    :variant(variant) => variant.applied_to(scenario)
  }
}

pub proof fn each_future_is_listed_once(future: Future) {
  claim all_futures.count(it => it == future) == 1
}

// `weight` is 0 for a future that doesn't count, even if it's hidden and keeps another.
data WeighedFuture { forecast: Forecast, weight: Weight }

// There's an item for each of `all_futures`, so the current assumptions come first.
pub type Futures { all: List<WeighedFuture> }
  claim @all.size == 9 and @all[0].weight >= 1

pub fn Futures.new(scenario: Scenario) -> Futures {
  claim never panics
  claim every i, future in all_futures {
    identical(result.all[i].forecast.scenario, future.applied_to(scenario))
      and result.all[i].weight
        == if future.is_shown(scenario) { scenario.weights.of_future(future) } else { 0 }
  }

  Futures {
    all: all_futures.map(future => WeighedFuture {
      forecast: Forecast(future.applied_to(scenario)),
      weight: if future.is_shown(scenario) { scenario.weights.of_future(future) } else { 0 },
    }),
  }
}

// The forecast on the current assumptions.
pub fn Futures.current(self) -> read Forecast { @all[0].forecast }

pub fn Futures.forecast_of(self, future: Future) -> read Forecast {
  at = all_futures.find(future) else panic("every future is listed")
  @all[at].forecast
}

// What's expected of an order, in pounds, percent, repairs and boards.
pub data Prospects {
  cost: Fraction,
  chance_of_lasting: Fraction,
  unmet: Fraction,
  left_over: Fraction,
}

pub fn Futures.prospects_of(self, order: Count) -> Prospects {
  require order <= largest_order

  spec whole = @all.sum(it => it.weight)
  claim never panics
  claim result.cost.total == @weighted_cost(order) and result.cost.divisor == 100 * whole
  claim result.chance_of_lasting.total
    == 100 * @all.sum(it => if order >= it.forecast.suggested_order { it.weight } else { 0 })
  claim result.unmet.total == @all.sum(it => it.weight * it.forecast.outcome_of(order).unmet())
  claim result.left_over.total
    == @all.sum(it => it.weight * it.forecast.outcome_of(order).left_over())
  claim result.chance_of_lasting.divisor == whole
    and result.unmet.divisor == whole
    and result.left_over.divisor == whole

  var weight = 0, pence = 0, lasting = 0, unmet = 0, left_over = 0
  for done, future in @all {
    invariant pence == @all[..done].sum(it => it.weighted_cost(order))
    invariant 0 <= pence <= done * 10 * most_cost
    invariant 0 <= unmet <= done * 100 * most_needed and 0 <= left_over <= done * 10 * most_in_stock

    outcome = future.forecast.outcome_of(order)
    weight += future.weight
    pence += future.weight * outcome.cost(future.forecast.scenario.costs)
    if outcome.unmet() == 0 { lasting += future.weight }
    unmet += future.weight * outcome.unmet()
    left_over += future.weight * outcome.left_over()
  }

  Prospects {
    cost: Fraction { total: pence, divisor: 100 * weight },
    chance_of_lasting: Fraction { total: 100 * lasting, divisor: weight },
    unmet: Fraction { total: unmet, divisor: weight },
    left_over: Fraction { total: left_over, divisor: weight },
  }
}

// The expected cost in pence, times the total weight, which is the same for every order.
pub spec fn Futures.weighted_cost(self, order: Count) -> Int {
  @all.sum(it => it.weighted_cost(order))
}

spec fn WeighedFuture.weighted_cost(self, order: Count) -> Int {
  if order > largest_order { 0 } else { @weight * @forecast.cost_of(order) }
}

// An order may be listed more than once.
pub fn Futures.orders_to_try(self) -> List<Count> {
  claim never panics
  claim every order: Count { result.has(order) == @is_tried(order) }

  suggested = @all.filter(it => it.weight > 0).map(it => it.forecast.suggested_order)
  largest = @largest_suggested()
  steps = List.filled_by(101, percent => Count(largest * percent / 100))
  prove every order in suggested { @is_tried(order) }
  prove every percent in 0..=100 {
    steps[percent] == largest * percent / 100 and @is_tried(steps[percent])
  }

  suggested + steps
}

pub spec fn Futures.is_tried(self, order: Count) -> Bool {
  (any future in @all {
    future.weight > 0 and order == future.forecast.suggested_order
  }) or (any percent in 0..=100 { order == @largest_suggested() * percent / 100 })
}

fn Futures.largest_suggested(self) -> Count {
  claim never panics
  claim any future in @all {
    future.weight > 0 and future.forecast.suggested_order == result
  }

  claim every future in @all {
    future.weight == 0 or future.forecast.suggested_order <= result
  }

  @all.filter(it => it.weight > 0).map(it => it.forecast.suggested_order).max() else never
}

pub fn Futures.best_value(self) -> Count {
  claim never panics
  claim result <= largest_order and @is_tried(result)
  claim every order in 0..=largest_order {
    if @is_tried(order) {
      @weighted_cost(result) < @weighted_cost(order)
        or (@weighted_cost(result) == @weighted_cost(order) and result <= order)
    }
  }

  // She's never told to buy more than any future that she believes in could use.
  claim any future in @all {
    future.weight > 0 and result <= future.forecast.suggested_order
  }

  // Nor is it ever expected to cost her more than the suggested order, or than ordering nothing.
  claim @weighted_cost(result) <= @weighted_cost(@current().suggested_order)
  claim @weighted_cost(result) <= @weighted_cost(0)

  orders = @orders_to_try()
  orders.min_by(order => (@prospects_of(order).cost.total, order)) else never
}
