// Everything that the planner can change.
import json { Json }
import ./costs { Costs }
import ./curves { Failures }
import ./fleet { Batch, Fleet, YearlyFigure }
import ./stock { OnHand, Refurbishment, largest_order }
import ./weights { Weights }
import ./years { PastYear, first_year, past_year_count }

pub type OwnOrder = Int where 0 <= it <= largest_order

// The first three follow the assumptions, while the planner's own figure stays as she set it.
pub type OrderChoice = suggested | trend | best_value | own(OwnOrder)

// There's a batch and a figure for boards sold for each past year, in order.
pub data Scenario {
  fleet: Fleet,
  sales: List<YearlyFigure>,
  refurbishment: Refurbishment,
  order: OrderChoice,
  on_hand: OnHand = 0,
  costs: Costs = Costs {},
  weights: Weights = Weights {},
}
  where sales.size == past_year_count
    and fleet.batches.size == past_year_count
    and every i in 0..past_year_count { fleet.batches[i].year == first_year + i }

pub Scenario is Json

pub type Measure = installed | sold

pub fn Scenario.figure(self, year: PastYear, measure: Measure) -> YearlyFigure {
  match measure {
    :installed => @fleet.batches[year - first_year].installed
    :sold => @sales[year - first_year]
  }
}

// A new figure for one cell of the source data.
pub data Correction { year: PastYear, measure: Measure, count: YearlyFigure }

pub fn Scenario.correct(edit self, correction: Correction) {
  claim every i, batch in @fleet.batches {
    is_installed = batch.year == correction.year and correction.measure == :installed
    is_sold = batch.year == correction.year and correction.measure == :sold
    batch.installed
        == (if is_installed { correction.count } else { (old @fleet.batches)[i].installed })
      and @sales[i] == (if is_sold { correction.count } else { (old @sales)[i] })
  }

  claim @figure(correction.year, correction.measure) == correction.count
  claim @fleet.failures == old @fleet.failures and @fleet.median_life == old @fleet.median_life
  claim @refurbishment == old @refurbishment and @order == old @order
  claim @on_hand == old @on_hand and @costs == old @costs and @weights == old @weights

  row = correction.year - first_year
  match correction.measure {
    :installed => @fleet.batches[row].installed = correction.count
    :sold => @sales[row] = correction.count
  }
}

// These figures are invented. Installations peak in 2019, so the largest batches are about to wear.
const installations: List<YearlyFigure> = [
  2400, 3600, 5200, 8100, 13_500, 22_800, 34_600, 41_200, 38_400, 29_500, 19_700, 13_200, 8900,
  5600, 2800,
]

const recorded_sales: List<YearlyFigure> = [
  11, 41, 62, 124, 188, 347, 521, 809, 990, 1214, 1298, 1490, 1601, 1862, 2127,
]

// What the page first shows, and what Reset goes back to.
pub const opening_scenario = Scenario {
  fleet: Fleet {
    batches: List.filled_by(past_year_count, i => Batch {
      year: first_year + i,
      installed: installations[i],
    }),
    failures: Failures { early_rate: 0.6, wear_age: 9, wear_years: 5, worn_rate: 9 },
    median_life: 14,
  },
  sales: recorded_sales,
  refurbishment: Refurbishment { return_rate: 70, success_rate: 40, turnaround: 1 },
  order: :suggested,
}
