// Where a figure goes on a chart. Positions are percentages of the plot, from its top left corner,
// so a chart can be any size while its text stays the same.

const most_steps = 5

pub data Axis { low: Int, high: Int, step: Int } where low < high and step > 0

// An axis with round ticks, which always includes zero.
pub fn Axis.covering(values: [Int]) -> Axis {
  claim result.low <= 0 <= result.high
  claim every value in values { result.low <= value <= result.high }

  least = min(values.min() else 0, 0)
  most = max(values.max() else 1, 1)
  step = round_step((most - least).ceil_div(most_steps))
  Axis { low: least.floor_div(step) * step, high: most.ceil_div(step) * step, step }
}

// The first of 1, 2, 5, 10, 20, 50 and so on that's large enough.
fn round_step(at_least: Int) -> Int {
  claim result > 0

  var power = 1
  while 5 * power < at_least { power *= 10 }
  if power >= at_least { power } else if 2 * power >= at_least { 2 * power } else { 5 * power }
}

pub fn Axis.ticks(self) -> List<Int> {
  List.filled_by((@high - @low) / @step + 1, i => @low + i * @step)
}

// How far along the axis a value is from its low end, as a percentage.
pub fn Axis.position(self, value: F64) -> F64 { 100.0 * (value - F64(@low)) / F64(@high - @low) }

// Each year has a column of the same width.
pub data Scale { first_year: Int, last_year: Int, axis: Axis } where first_year <= last_year

pub fn Scale.column_width(self) -> F64 { 100.0 / F64(@last_year - @first_year + 1) }
pub fn Scale.left(self, year: Int) -> F64 { F64(year - @first_year) * @column_width() }
pub fn Scale.center(self, year: Int) -> F64 { @left(year) + @column_width() / 2.0 }
pub fn Scale.height(self, amount: Int) -> F64 { 100.0 * F64(amount) / F64(@axis.high - @axis.low) }
pub fn Scale.y(self, value: Int) -> F64 { @height(@axis.high - value) }

// The year whose column is this far across the plot, from 0 to 1, or else the nearest.
pub fn Scale.year_at(self, fraction: F64) -> Int {
  column = (fraction * 100.0 / @column_width()).floor()
  @first_year + column.to_int_clamped(0, @last_year - @first_year)
}

expect Axis.covering([8313, 20]).ticks() == [0, 2000, 4000, 6000, 8000, 10_000]
expect Axis.covering([-70, 215]).ticks() == [-100, 0, 100, 200, 300]
expect Axis.covering([0]).ticks() == [0, 1]
