// The parts that the charts share.
import ../model/years { order_year }
import ../plan
import ../spotlight
import ./scale { Axis, Scale }

// The stock chart shows the order and any stock on hand in the column before the first promised
// year.
pub const order_column = order_year - 1

pub view Figure(number: Int, title: Str, measure: Str, children: view()) {
  <figure id="figure-{number}">
    <figcaption>
      <h3>"Figure {number}: {title}"</h3>
      <p class="note">{measure}</p>
    </figcaption>
    children()
  </figure>
}

// To the keyboard and to screen readers, a plot is a slider that picks the year.
pub view Plot(scale: Scale, label: Str, children: view()) {
  live has_order_column = scale.first_year == order_column
  live earliest = if @has_order_column { order_year } else { scale.first_year }

  fn go_to(year: Int) { spotlight.show_year(year.clamp(@earliest, scale.last_year)) }

  fn point(event: PointerEvent) { go_to(scale.year_at(event.x / event.width)) }

  fn press(event: KeyEvent) {
    if event.alt or event.ctrl or event.meta { return }
    match event.key {
      "ArrowLeft" | "ArrowDown" => go_to(spotlight.year - 1)
      "ArrowRight" | "ArrowUp" => go_to(spotlight.year + 1)
      "Home" => go_to(@earliest)
      "End" => go_to(scale.last_year)
      else => return
    }

    event.prevent_default()
  }

  <div
    class="plot"
    role="slider"
    tabindex="0"
    aria-label={label}
    aria-valuemin={@earliest}
    aria-valuemax={scale.last_year}
    aria-valuenow={max(spotlight.year, @earliest)}
    on.pointerenter={point(event)}
    on.pointermove={point(event)}
    on.keydown={press(event)}
  >
    <svg aria-hidden="true">
      if @has_order_column {
        <OrderAndPromisedYears scale={scale}/>
      } else {
        <PastAndPromisedYears scale={scale}/>
      }
      <Gridlines axis={scale.axis}/>
      if spotlight.year >= @earliest {
        <rect
          class="cursor"
          x="{scale.left(spotlight.year)}%"
          width="{scale.column_width()}%"
          height="100%"
        />
      }
      children()
    </svg>
  </div>
}

view PastAndPromisedYears(scale: Scale) {
  left = scale.left(order_year)

  <rect class="projected" x="{left}%" width="{100.0 - left}%" height="100%"/>
  <text x="{left}%" y="-5">"Promised years →"</text>
  <g class="every-third-year">
    for year in scale.first_year..=scale.last_year by 3 {
      <ColumnLabel x={scale.center(year)} label="{year}"/>
    }
  </g>
}

view OrderAndPromisedYears(scale: Scale) {
  <g class="every-year">
    <ColumnLabel
      x={scale.center(order_column)}
      label={if plan.current.on_hand == 0 { "Order" } else { "Start" }}
    />
    for year in order_year..=scale.last_year {
      <ColumnLabel x={scale.center(year)} label="{year}"/>
    }
  </g>
}

pub view ColumnLabel(x: F64, label: Str) {
  <text class="year" x="{x}%" y="100%" dy="1.4em">{label}</text>
}

pub view Gridlines(axis: Axis, currency: Str = "") {
  for tick in axis.ticks() {
    y = 100.0 - axis.position(F64(tick))
    <line class="gridline" class.zero={tick == 0} x2="100%" y1="{y}%" y2="{y}%"/>
    <text class="tick" x="-6" y="{y}%" dy="0.35em">"{currency}{tick_label(tick, axis)}"</text>
  }
}

// An axis that reaches a million is shortened to fit the margin, all in its largest figure's unit.
// It has few enough steps that one decimal place is exact.
pub fn tick_label(tick: Int, axis: Axis) -> Text {
  largest = max(-axis.low, axis.high)
  if largest < 1_000_000 or tick == 0 { return tick.with_commas() }
  (unit, suffix) = large_unit(largest)
  "{(F64(tick) / unit).to_fixed(1)}{suffix}"
}

table large_unit(size: Int) -> (F64, Str) {
  0..1_000_000_000                 => (1e6, "m")
  1_000_000_000..1_000_000_000_000 => (1e9, "bn")
  else                             => (1e12, "tn")
}

test "the figures on one axis are written in one way" {
  for (values, expected) in [
    ([0, 800_000], "0 200,000 400,000 600,000 800,000"),
    ([0, 900_000], "0 0.2m 0.4m 0.6m 0.8m 1.0m"),
    ([-1_400_000, 300_000], "-1.5m -1.0m -0.5m 0 0.5m"),
    ([0, 1_200_000_000], "0 0.5bn 1.0bn 1.5bn"),
  ] {
    axis = Axis.covering(values)
    expect axis.ticks().map(it => tick_label(it, axis)).join(" ") == expected
  }
}
