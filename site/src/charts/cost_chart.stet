import ../model/count { Count }
import ../model/fraction { Fraction }
import ../model/stock { largest_order }
import ../plan
import ../wording { boards, whole_pounds }
import ./plot { ColumnLabel, Figure, Gridlines, tick_label }
import ./scale { Axis }

data Point { order: Count, cost: Fraction }

fn point_at(order: Count) -> Point {
  Point { order, cost: plan.projected.prospects_of(order).cost }
}

pub view CostChart() {
  live best = point_at(plan.projected.best_value)
  live chosen = point_at(plan.projected.outcome.order)
  live drawn = plan.projected.orders_to_try() + [@chosen.order]
  live across = Axis.covering(@drawn.map(it => Int(it)) + [100])

  // Past the largest order that's tried, every repair is made, so the line is straight.
  live points =
    (@drawn + [Count(min(@across.high, largest_order))]).sorted().map(it => point_at(it))
  live up = Axis.covering(@points.map(it => it.cost.total.ceil_div(it.cost.divisor)))

  fn x(point: Point) -> F64 { @across.position(F64(point.order)) }
  fn y(point: Point) -> F64 { 100.0 - @up.position(point.cost.approximate()) }

  <Figure
    number={4}
    title="The best value is an order of {boards(@best.order)}"
    measure="Expected cost over ten years, by the number of boards ordered"
  >
    <svg class="frame" role="img" aria-label="Expected cost against the size of the order">
      <Gridlines axis={@up} currency="£"/>
      for tick in @across.ticks() {
        <ColumnLabel x={@across.position(F64(tick))} label={tick_label(tick, @across)}/>
      }
      <svg viewBox="0 0 100 100" preserveAspectRatio="none">
        <polyline points={@points.map(it => "{x(it).to_fixed(3)},{y(it).to_fixed(3)}").join(" ")}/>
      </svg>
      <g class="best">
        <line x1="{x(@best)}%" x2="{x(@best)}%" y1="{y(@best)}%" y2="100%"/>
        <circle cx="{x(@best)}%" cy="{y(@best)}%" r="4.5"/>
      </g>
      <g class="yours">
        <line x1="{x(@chosen)}%" x2="{x(@chosen)}%" y1="{y(@chosen)}%" y2="100%"/>
        <circle cx="{x(@chosen)}%" cy="{y(@chosen)}%" r="7.5"/>
      </g>
    </svg>
    <ul>
      <li>
        <svg class="best" width="18" height="18" aria-hidden="true">
          <circle cx="9" cy="9" r="4.5"/>
        </svg>
        <span>"Best value: " <b>"{boards(@best.order)}, {whole_pounds(@best.cost)}"</b></span>
      </li>
      <li>
        <svg class="yours" width="18" height="18" aria-hidden="true">
          <circle cx="9" cy="9" r="7.5"/>
        </svg>
        <span>"Your order: " <b>"{boards(@chosen.order)}, {whole_pounds(@chosen.cost)}"</b></span>
      </li>
    </ul>
  </Figure>
}
