// A figure that's kept exact until it's shown.
import ./percent { Count }

pub data Fraction { total: Count, divisor: Int } where divisor >= 1

// A half goes up.
pub fn Fraction.rounded(self) -> Count {
  claim never panics
  claim -@divisor < 2 * (result * @divisor - @total) <= @divisor

  (whole, rest) = (@total / @divisor, @total % @divisor)
  if rest >= @divisor - rest { whole + 1 } else { whole }
}

// This is only near enough for drawing.
pub fn Fraction.approximate(self) -> F64 { F64(@total) / F64(@divisor) }

expect [14, 15, 16, 25].map(total => Fraction { total, divisor: 10 }.rounded()) == [1, 2, 2, 3]
