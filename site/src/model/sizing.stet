// The smallest order that lasts.
import ./count { Count }
import ./stock { OnHand, Refurbishment, StockYear, is_in_range, is_ledger_of, most_needed }

// While every repair is made, the boards that come back depend on demand alone. So the stock falls
// by the same amounts whatever was ordered, and the order has to cover as much of its deepest fall
// as the stock on hand doesn't. That fall may come before the last year, if refurbished boards
// later arrive faster than they're needed.
pub spec fn is_smallest_order(
  order: Count,
  on_hand: OnHand,
  demand: [Count],
  refurbishment: Refurbishment,
) -> Bool {
  supply = order + on_hand
  (every count in 0..=demand.size { deepest_fall_in(count, demand, refurbishment) <= supply })
    and (order == 0
      or any count in 0..=demand.size { deepest_fall_in(count, demand, refurbishment) == supply })
}

pub fn smallest_order(on_hand: OnHand, demand: [Count], refurbishment: Refurbishment) -> Count {
  proved require is_in_range(demand)
  claim never panics
  claim is_smallest_order(result, on_hand, demand, refurbishment)
  claim result <= 10 * most_needed

  var fall = 0, deepest = 0
  for i, needed in demand {
    invariant -i * most_needed <= fall <= deepest <= i * most_needed
    invariant fall == fall_after(i, demand, refurbishment)
    invariant every count in 0..=i { deepest_fall_in(count, demand, refurbishment) <= deepest }
    invariant any count in 0..=i { deepest_fall_in(count, demand, refurbishment) == deepest }

    if refurbishment.is_under_a_year() {
      deepest = max(deepest, fall + refurbishment.stock_for(needed))
    }

    fall += needed - full_arrivals(i, demand, refurbishment)
    deepest = max(deepest, fall)
  }

  max(deepest - on_hand, 0)
}

// The ledger has no unmet demand with the suggested order or any larger one, and has some with
// every smaller one.
pub proof fn only_that_much_lasts(
  years: [StockYear],
  order: Count,
  smallest: Count,
  on_hand: OnHand,
  demand: [Count],
  refurbishment: Refurbishment,
) {
  require is_ledger_of(years, order + on_hand, demand, refurbishment)
  require is_smallest_order(smallest, on_hand, demand, refurbishment)
  claim (every year in years { year.unmet == 0 }) == (order >= smallest)

  stock_follows_the_fall(years, demand.size, order + on_hand, demand, refurbishment)
}

// With all else the same, a turnaround of under a year never takes a larger order than 1 year does.
pub proof fn under_a_year_never_takes_more(
  quick_order: Count,
  slow_order: Count,
  on_hand: OnHand,
  demand: [Count],
  quick: Refurbishment,
  slow: Refurbishment,
) {
  require quick.turnaround == 0 and slow.turnaround == 1
  require quick.return_rate == slow.return_rate and quick.success_rate == slow.success_rate
  require is_smallest_order(quick_order, on_hand, demand, quick)
  require is_smallest_order(slow_order, on_hand, demand, slow)
  claim quick_order <= slow_order

  prove every count in 1..=demand.size {
    deepest_fall_in(count, demand, quick) <= deepest_fall_in(count, demand, slow)
  } by {
    arrivals_are_a_year_ahead(count, demand, quick, slow)
  }
}

proof fn arrivals_are_a_year_ahead(
  count: Int,
  demand: [Count],
  quick: Refurbishment,
  slow: Refurbishment,
) {
  require 1 <= count <= demand.size and quick.turnaround == 0 and slow.turnaround == 1
  require quick.return_rate == slow.return_rate and quick.success_rate == slow.success_rate
  claim fall_after(count, demand, quick) + quick.yield(demand[count - 1])
    == fall_after(count, demand, slow)

  if count > 1 { arrivals_are_a_year_ahead(count - 1, demand, quick, slow) }
}

// The refurbished boards that arrive in a year, if every repair is made.
fn full_arrivals(year: Size, demand: [Count], refurbishment: Refurbishment) -> Count {
  require year < demand.size

  if year < refurbishment.turnaround { return 0 }
  refurbishment.boards_from(demand[year - refurbishment.turnaround])
}

// How far the stock has fallen after `count` years in which every repair was made.
spec fn fall_after(count: Int, demand: [Count], refurbishment: Refurbishment) -> Int {
  if count <= 0 or count > demand.size { return 0 }
  source = count - 1 - refurbishment.turnaround
  returned = if source < 0 { 0 } else { demand[source] * refurbishment.return_rate.units / 1000 }
  arrivals = returned * refurbishment.success_rate.units / 1000
  fall_after(count - 1, demand, refurbishment) + demand[count - 1] - arrivals
}

// The stock is at its lowest just after a year's last repair. If boards are refurbished within the
// year, whatever that repair yields has yet to arrive.
spec fn deepest_fall_in(count: Int, demand: [Count], refurbishment: Refurbishment) -> Int {
  if count <= 0 or count > demand.size { return 0 }
  needed = demand[count - 1]
  to_come = if refurbishment.turnaround > 0 or needed == 0 {
    0
  } else {
    refurbishment.yield(needed) - refurbishment.yield(needed - 1)
  }

  fall_after(count, demand, refurbishment) + to_come
}

proof fn stock_follows_the_fall(
  years: [StockYear],
  count: Int,
  supply: Count,
  demand: [Count],
  refurbishment: Refurbishment,
) {
  require 0 <= count <= demand.size and is_ledger_of(years, supply, demand, refurbishment)

  spec has_lasted = every i in 0..count { years[i].unmet == 0 }
  claim has_lasted == every n in 0..=count { deepest_fall_in(n, demand, refurbishment) <= supply }
  claim if has_lasted and count > 0 {
    years[count - 1].closing == supply - fall_after(count, demand, refurbishment)
  }

  if count > 0 {
    stock_follows_the_fall(years, count - 1, supply, demand, refurbishment)
  }
}
