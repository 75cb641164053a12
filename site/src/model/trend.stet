// The forecast that a planner would make from past sales alone, which the model is set against.
import ./count { Count }
import ./fleet { YearlyFigure }
import ./years { promised_year_count }

pub const fitted_years = 5

// Extends the least-squares line through the last five years' sales over the promised years.
pub fn extend_sales(sales: [YearlyFigure]) -> List<Count> {
  require sales.size >= fitted_years
  claim result.size == 10
  claim every i in 0..10 {
    result[i] == max(least_squares(sales[sales.size - 5..], 5 + i), 0)
  }

  recent = sales[sales.size - fitted_years..]

  // For five evenly spaced points, the line's middle and its slope are both whole tenths.
  middle_tenths = 2 * recent.sum()
  slope_tenths = 2 * (recent[4] - recent[0]) + recent[3] - recent[1]
  List.filled_by(promised_year_count, i => {
    years_from_middle = i + 3
    max(middle_tenths + slope_tenths * years_from_middle + 5, 0) / 10
  })
}

// The textbook's line through five points at x = 0 to 4, read at `x` to the nearest whole number.
spec fn least_squares(ys: [YearlyFigure], x: Int) -> Int {
  require ys.size == 5

  (n, sum_x, sum_xx) = (5, 0 + 1 + 2 + 3 + 4, 0 + 1 + 4 + 9 + 16)
  sum_y = ys[0] + ys[1] + ys[2] + ys[3] + ys[4]
  sum_xy = ys[1] + 2 * ys[2] + 3 * ys[3] + 4 * ys[4]
  divisor = n * sum_xx - sum_x * sum_x
  slope = n * sum_xy - sum_x * sum_y
  intercept = sum_y * sum_xx - sum_x * sum_xy
  (intercept + slope * x + divisor / 2) / divisor
}

test "only the last five years set the trend" {
  expect extend_sales([900, 10, 20, 30, 40, 50])[..3] == [60, 70, 80]
}

test "the line is fitted to all five, and not just drawn between the ends" {
  expect extend_sales([100, 100, 100, 200, 100])[..2] == [150, 160]
}

test "falling sales stop at zero" {
  expect extend_sales([65, 55, 45, 35, 25]) == [15, 5, 0, 0, 0, 0, 0, 0, 0, 0]
}
