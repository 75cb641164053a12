// The stock of boards, from the day that the last order arrives.
import ./count { Count }
import ./percent { Percent, whole_share }

// In years, where 0 stands for under a year.
pub type Turnaround = Int where 0 <= it <= 3

pub const most_on_hand = 5_000_000

// The boards that the planner already has. They and the order are the first year's supply.
pub type OnHand = Int where 0 <= it <= most_on_hand

// A repair swaps a board from stock for a failed one. `return_rate` of those are sent back, and
// `success_rate` of the returns are refurbished, to arrive in stock `turnaround` years later.
pub data Refurbishment { return_rate: Percent, success_rate: Percent, turnaround: Turnaround }

// Whether a board can be refurbished, and issued again, in the year that it comes back.
pub fn Refurbishment.is_under_a_year(self) -> Bool { @turnaround == 0 }

// The boards that are refurbished from one year's repairs.
pub fn Refurbishment.boards_from(self, repairs: Count) -> Count {
  claim result == @yield(repairs) and result <= repairs

  whole_share(whole_share(repairs, @return_rate), @success_rate)
}

// The opening stock that a year's repairs take, if boards are refurbished within the year. The last
// repair has to be made before its own board comes back, so only the earlier ones can supply it.
pub fn Refurbishment.stock_for(self, repairs: Count) -> Count {
  if repairs == 0 { 0 } else { repairs - @boards_from(repairs - 1) }
}

// The repairs that are made before the shelf is empty, if boards are refurbished within the year.
// One board may go round millions of times, so this searches for the answer.
fn Refurbishment.repairs_from(self, opening: Count, needed: Count) -> Count {
  proved require needed <= most_needed
  claim never panics
  claim result <= needed
  claim result == 0 or result <= opening + @yield(result - 1)
  claim result <= opening + @yield(result)
  claim result == needed or result == opening + @yield(result)

  if @stock_for(needed) <= opening { return needed }
  if opening == 0 { return 0 }

  var possible: Count = 0, too_many = needed
  while too_many - possible > 1 {
    invariant possible < too_many <= needed
    invariant @stock_for(possible) <= opening < @stock_for(too_many)

    middle = (possible + too_many) / 2
    if @stock_for(middle) <= opening { possible = middle } else { too_many = middle }
  }

  possible
}

// One year's line in the ledger. Its arrivals can be issued during it.
pub type StockYear {
  pub readonly opening: Count,
  pub readonly arrivals: Count,
  pub readonly issued: Count,
  pub readonly closing: Count,
  pub readonly needed: Count,
  pub readonly unmet: Count,
  pub readonly returned: Count,
}
  claim @closing == @opening + @arrivals - @issued
  claim @needed == @issued + @unmet
  // Nobody is left without heat while there's a board on the shelf.
  claim @unmet == 0 or @closing == 0
  // A failed board only comes back if it was replaced.
  claim @returned <= @issued

fn run_year(opening: Count, arrivals: Count, needed: Count, return_rate: Percent) -> StockYear {
  issued = min(needed, opening + arrivals)
  StockYear {
    opening,
    arrivals,
    issued,
    closing: opening + arrivals - issued,
    needed,
    unmet: needed - issued,
    returned: whole_share(issued, return_rate),
  }
}

// Each year opens with what the one before left, and its only arrivals are refurbished from boards
// that came back a whole turnaround earlier. If that's in the same year, the year's last repair
// can't use the board that it sends back itself.
pub spec fn is_ledger_of(
  years: [StockYear],
  supply: Count,
  demand: [Count],
  refurbishment: Refurbishment,
) -> Bool {
  delay = refurbishment.turnaround
  years.size == demand.size and every i in 0..years.size {
    due = if i < delay { 0 } else { years[i - delay].returned }
    years[i].needed == demand[i]
      and years[i].opening == (if i == 0 { supply } else { years[i - 1].closing })
      and years[i].arrivals == due * refurbishment.success_rate.units / 1000
      and years[i].returned == years[i].issued * refurbishment.return_rate.units / 1000
      and (delay > 0
        or years[i].issued == 0
        or years[i].issued <= years[i].opening + refurbishment.yield(years[i].issued - 1))
  }
}

// The boards that are refurbished from this many repairs, as the rule gives them.
pub spec fn Refurbishment.yield(self, repairs: Int) -> Int {
  repairs * @return_rate.units / 1000 * @success_rate.units / 1000
}

// Even the largest fleet, of 15 batches of 5,000,000, can't need more boards than this in a year.
pub const most_needed = 75_000_000

// This is the most that the planner can enter. It's above what the largest fleet would need if
// every board failed every year.
pub const largest_order = 999_999_999

// No figure overflows on demand like this.
pub spec fn is_in_range(demand: [Count]) -> Bool {
  demand.size <= 10 and every needed in demand { needed <= most_needed }
}

// Runs a supply down through each year's demand. What's unmet is lost, and isn't carried forward.
pub fn ledger(supply: Count, demand: [Count], refurbishment: Refurbishment) -> List<StockYear> {
  proved require supply <= largest_order + most_on_hand and is_in_range(demand)
  claim never panics
  claim is_ledger_of(result, supply, demand, refurbishment)

  var years = List<StockYear>()
  for i, needed in demand {
    invariant every year in years { year.issued <= most_needed }
    invariant if i > 0 { years[i - 1].closing <= supply + i * most_needed }

    opening = years.last()?.closing else supply
    repairs: Count = if refurbishment.is_under_a_year() {
      refurbishment.repairs_from(opening, needed)
    } else if i < refurbishment.turnaround {
      0
    } else {
      years[i - refurbishment.turnaround].issued
    }

    arrivals = refurbishment.boards_from(repairs)
    years.push(run_year(opening, arrivals, needed, refurbishment.return_rate))
  }

  years
}

// By the end of any year, no more boards have been refurbished than have come back. If it takes a
// year or more, they had all come back before that year began.
pub proof fn nothing_is_refurbished_early(
  years: [StockYear],
  supply: Count,
  demand: [Count],
  refurbishment: Refurbishment,
  year: Size,
) {
  require is_ledger_of(years, supply, demand, refurbishment) and year < years.size

  spec arrived = years[..year + 1].sum(it => it.arrivals)
  claim arrived <= years[..year + 1].sum(it => it.returned)
  claim if refurbishment.turnaround > 0 { arrived <= years[..year].sum(it => it.returned) }

  arrivals_trail_returns(years, refurbishment.turnaround, year + 1)
}

// Nor is a board refurbished early within a year. After any number of a year's repairs, the next is
// made just if it's needed, and the opening stock and those earlier repairs have left it a board.
pub proof fn repairs_go_on_until_the_shelf_is_empty(
  years: [StockYear],
  supply: Count,
  demand: [Count],
  refurbishment: Refurbishment,
  year: Size,
  made: Count,
) {
  require is_ledger_of(years, supply, demand, refurbishment) and year < years.size
  require refurbishment.turnaround == 0 and made <= years[year].issued

  spec on_shelf = years[year].opening + refurbishment.yield(made) - made
  claim (made < years[year].issued) == (made < demand[year] and on_shelf > 0)
}

proof fn arrivals_trail_returns(years: [StockYear], delay: Turnaround, count: Int) {
  require 0 <= count <= years.size
  require every i in 0..years.size {
    years[i].arrivals <= if i < delay { 0 } else { years[i - delay].returned }
  }

  claim years[..count].sum(it => it.arrivals)
    <= years[..max(count - delay, 0)].sum(it => it.returned)

  if count > 0 { arrivals_trail_returns(years, delay, count - 1) }
}

// Every board that was supplied or refurbished has either been issued or is still on the shelf.
pub proof fn no_board_is_lost(
  years: [StockYear],
  supply: Count,
  demand: [Count],
  refurbishment: Refurbishment,
  year: Size,
) {
  require is_ledger_of(years, supply, demand, refurbishment) and year < years.size
  claim supply + years[..year + 1].sum(it => it.arrivals)
    == years[..year + 1].sum(it => it.issued) + years[year].closing
}
