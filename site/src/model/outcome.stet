import ./costs { Costs, Price }
import ./count { Count }
import ./scenario { Scenario }
import ./stock { OnHand, StockYear, is_in_range, is_ledger_of, largest_order, ledger, most_needed }
import ./years { order_year, promised_year_count }

// No stock can grow past the largest supply and ten years of the most arrivals.
pub const most_in_stock = 2_000_000_000

// No order can cost more than this, in pence.
pub const most_cost = 30_000_000_000_000_000

// How one order fares over the promised years.
pub type Outcome {
  pub readonly order: Count,
  pub readonly on_hand: OnHand,
  pub readonly years: List<StockYear>,
}
  claim @years.size == 10 and @order <= largest_order
  claim every i in 0..10 {
    @years[i].opening == if i == 0 { @order + @on_hand } else { @years[i - 1].closing }
  }
  claim every year in @years { year.needed <= most_needed and year.arrivals <= most_needed }
  claim every year in @years { year.closing <= most_in_stock }

// The stock on hand and the refurbishment are those of the scenario that the order is tried on.
pub fn Outcome.new(order: Count, scenario: Scenario, demand: [Count]) -> Outcome {
  proved require order <= largest_order and demand.size == 10 and is_in_range(demand)
  claim never panics
  claim result.order == order and result.on_hand == scenario.on_hand
  claim is_ledger_of(result.years, order + scenario.on_hand, demand, scenario.refurbishment)

  on_hand = scenario.on_hand
  Outcome { order, on_hand, years: ledger(order + on_hand, demand, scenario.refurbishment) }
}

pub fn Outcome.unmet(self) -> Count {
  claim never panics
  claim result == @years.sum(year => year.needed) - @years.sum(year => year.issued)
  claim (result == 0) == every year in @years { year.unmet == 0 }
  claim result <= 10 * most_needed

  @years.sum(year => year.unmet)
}

pub fn Outcome.left_over(self) -> Count {
  claim never panics
  claim result == @years[9].closing and result <= most_in_stock
  claim result
    == @order + @on_hand + @years.sum(year => year.arrivals) - @years.sum(year => year.issued)

  @years[promised_year_count - 1].closing
}

pub fn Outcome.refurbished(self) -> Count {
  claim never panics

  // It accounts for every board that was issued or left over, and wasn't there at the start.
  claim @order + @on_hand + result == @years.sum(year => year.issued) + @years[9].closing

  @years.sum(year => year.arrivals)
}

pub fn Outcome.first_short_year(self) -> Int? {
  claim never panics
  claim (result is none) == every year in @years { year.unmet == 0 }
  claim if result is some(short) {
    2027 <= short <= 2036
      and @years[short - 2027].unmet > 0
      and every earlier in 2027..short { @years[earlier - 2027].unmet == 0 }
  }

  @years.find_where(year => year.unmet > 0).map(i => order_year + i)
}

// In pence, over the ten years.
pub fn Outcome.cost(self, costs: Costs) -> Count {
  claim never panics
  claim result
    == @order * costs.ordered.units + @years.sum(year => {
      year.arrivals * costs.refurbished.units
        + year.closing * costs.kept.units
        + year.unmet * costs.unmet.units
    })

  claim result <= most_cost

  proof sum_bounds(@years, year => year.arrivals, 0, most_needed)
  proof sum_bounds(@years, year => year.closing, 0, most_in_stock)
  charge(@order, costs.ordered)
    + charge(@refurbished(), costs.refurbished)
    + charge(@years.sum(year => year.closing), costs.kept)
    + charge(@unmet(), costs.unmet)
}

fn charge(count: Count, price: Price) -> Count {
  proved require count <= 10 * most_in_stock
  claim result == count * price.units and result <= count * 1_000_000

  count * price.units
}
