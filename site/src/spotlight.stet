// What the planner is looking at. All three charts follow it, which is what links them.
import ./model/years { Year, order_year }

// The year whose figures are given under each chart.
pub var year: Year = order_year

pub fn show_year(next: Year) { @year = next }
