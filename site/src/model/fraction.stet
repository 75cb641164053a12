// A figure that's kept exact until it's shown.
import ./count { Count }

pub data Fraction { total: Count, divisor: Int } where divisor >= 1

// A half goes up.
pub fn Fraction.rounded(self) -> Count {
  claim never panics
  claim -@divisor < 2 * (result * @divisor - @total) <= @divisor

  (whole, rest) = (@total / @divisor, @total % @divisor)
  if rest >= @divisor - rest { whole + 1 } else { whole }
}

// The exact change from `earlier`, rounded once. A half goes up in size, so that the change back is
// just its opposite.
pub fn Fraction.rounded_change_from(self, earlier: Fraction) -> Int {
  spec both = @divisor * earlier.divisor
  spec exact = @total * earlier.divisor - earlier.total * @divisor
  claim -both < 2 * (result.abs() * both - exact.abs()) <= both
  claim result == 0 or (result > 0) == (exact > 0)

  divisor = i128(@divisor) * earlier.divisor
  change = i128(@total) * earlier.divisor - i128(earlier.total) * @divisor
  size = Int((2 * change.abs() + divisor) / (2 * divisor))
  if change < 0 { -size } else { size }
}

// This is only near enough for drawing.
pub fn Fraction.approximate(self) -> F64 { F64(@total) / F64(@divisor) }

expect [14, 15, 16, 25].map(total => Fraction { total, divisor: 10 }.rounded()) == [1, 2, 2, 3]

test "a change is worked out before either figure is rounded" {
  (lower, higher) = (Fraction { total: 14, divisor: 10 }, Fraction { total: 8, divisor: 5 })
  expect higher.rounded() - lower.rounded() == 1 and higher.rounded_change_from(lower) == 0

  a_half_more = Fraction { total: 19, divisor: 10 }
  expect a_half_more.rounded_change_from(lower) == 1
    and lower.rounded_change_from(a_half_more) == -1
}
