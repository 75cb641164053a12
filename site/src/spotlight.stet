// What the planner is looking at. All three charts follow it, which is what links them.
import ./model/years { PastYear, Year, order_year }
import ./plan

// The year whose figures are given under each chart.
pub var year: Year = order_year

pub fn show_year(next: Year) { @year = next }

// The installation year that's highlighted, if any.
pub var batch_year: PastYear? = none
pub live batch = plan.current.fleet.batches.first_where(it => it.year == @batch_year)

pub fn toggle_batch(chosen: PastYear) {
  @batch_year = if @batch_year == chosen { none } else { chosen }
}

pub fn clear_batch() { @batch_year = none }
