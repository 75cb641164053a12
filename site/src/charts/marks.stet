// Bars and lines, and the swatches that stand for them in a key.
import ../spotlight
import ./scale { Scale }

// Each mark's name is its class in marks.css.
pub type Mark =
  | batches
  | on_hand
  | order
  | stock
  | issued
  | refurbished
  | unmet
  | chosen
  | sales
  | trend
  | pinned

// The left and right edges of a bar, as fractions of its column. Arrivals and issues share one.
table edges(mark: Mark) -> (F64, F64) {
  :refurbished => (0.1, 0.38)
  :issued      => (0.38, 0.9)
  else         => (0.1, 0.9)
}

pub view Bar(scale: Scale, mark: Mark, year: Int, from: Int, to: Int) {
  (left, right) = edges(mark)

  <rect
    class={mark.name}
    data-year={year}
    x="{scale.left(year) + left * scale.column_width()}%"
    y="{scale.y(to)}%"
    width="{(right - left) * scale.column_width()}%"
    height="{scale.height(to - from)}%"
  />
}

// A line with a dot for each year, from `start_year` on.
pub view Series(scale: Scale, mark: Mark, start_year: Int, values: [Int]) {
  <g class="series {mark.name}">
    for i in 1..values.size {
      <line
        x1="{scale.center(start_year + i - 1)}%"
        y1="{scale.y(values[i - 1])}%"
        x2="{scale.center(start_year + i)}%"
        y2="{scale.y(values[i])}%"
      />
    }
    for i, amount in values key i {
      year = start_year + i
      <circle data-year={year} cx="{scale.center(year)}%" cy="{scale.y(amount)}%" r="2.8"/>
    }
  </g>
}

pub view Swatch(mark: Mark) {
  <svg
    class="swatch {mark.name}"
    class.faded={mark == :batches and spotlight.batch_year is not none}
    width="14"
    height="10"
    aria-hidden="true"
  >
    if mark is :sales | :trend | :pinned {
      <line x2="14" y1="5" y2="5"/>
      <circle cx="7" cy="5" r="2.8"/>
    } else {
      <rect x="2" width="10" height="10"/>
    }
  </svg>
}
