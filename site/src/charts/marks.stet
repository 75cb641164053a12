// Bars and lines, and the swatches that stand for them in a key.
import ./scale { Scale }

// Each mark's name is its class in marks.css.
pub type Mark = order | stock | issued | refurbished | unmet | sales | trend

// A bar between two values. `share` is how much of its year's column it fills.
pub view Bar(scale: Scale, mark: Mark, year: Int, from: Int, to: Int, share: F64 = 0.78) {
  width = scale.column_width() * share

  <rect
    class={mark.name}
    data-year={year}
    x="{scale.center(year) - width / 2.0}%"
    y="{scale.y(to)}%"
    width="{width}%"
    height="{scale.height(to - from)}%"
  />
}

// A line with a dot for each year, from `start_year` on.
pub view Series(scale: Scale, mark: Mark, start_year: Int, values: [Int]) {
  <g class="series {mark.name}">
    for i in 1..values.size {
      <line
        x1="{scale.center(start_year + i - 1)}%"
        y1="{scale.y(values[i - 1])}%"
        x2="{scale.center(start_year + i)}%"
        y2="{scale.y(values[i])}%"
      />
    }
    for i, amount in values key i {
      year = start_year + i
      <circle data-year={year} cx="{scale.center(year)}%" cy="{scale.y(amount)}%" r="2.8"/>
    }
  </g>
}
