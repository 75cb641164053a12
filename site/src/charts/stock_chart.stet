import ../model/outcome { Outcome }
import ../model/stock { StockYear }
import ../model/years { last_year, order_year }
import ../plan
import ../wording
import ./key { Entry, Key, in_spotlight }
import ./marks { Bar, Series }
import ./plot { Figure, Plot, order_column }
import ./scale { Axis, Scale }

pub view StockChart() {
  live outcome = plan.projected.outcome
  live extremes = @outcome.years.flat_map(line => [line.opening + line.arrivals, -line.unmet])
  live pinned = plan.pinned.map(it => levels(it.outcome)) else []
  live axis = Axis.covering(@extremes + @pinned)
  live scale = Scale { first_year: order_column, last_year, axis: @axis }

  <Figure
    number={3}
    title={wording.stock_headline(@outcome)}
    measure="Boards in stock at each year’s end, with unmet demand below zero"
  >
    <Plot scale={@scale} label="Year in the stock chart">
      <Bar scale={@scale} mark={:on_hand} year={order_column} from={0} to={@outcome.on_hand}/>
      <Bar
        scale={@scale}
        mark={:order}
        year={order_column}
        from={@outcome.on_hand}
        to={@outcome.years[0].opening}
      />
      for i, line in @outcome.years key i {
        <YearBars scale={@scale} year={order_year + i} line={line}/>
      }
      <Series scale={@scale} mark={:pinned} start_year={order_column} values={@pinned}/>
    </Plot>
    <Key>
      shown = in_spotlight(@outcome.years, order_year)
      <Entry mark={:refurbished} label="Refurbished" amount={shown?.arrivals}/>
      <Entry mark={:issued} label="Issued" amount={shown?.issued}/>
      <Entry mark={:stock} label="Closing stock" amount={shown?.closing}/>
      <Entry mark={:unmet} label="Unmet" amount={shown?.unmet}/>
      if @outcome.on_hand > 0 {
        <Entry mark={:on_hand} label="On hand" amount={@outcome.on_hand}/>
        <Entry mark={:order} label="Order" amount={@outcome.order}/>
      }
      if plan.pinned is some(other) {
        line = in_spotlight(other.outcome.years, order_year)
        <Entry mark={:pinned} label="Pinned stock" amount={line?.closing}/>
        <Entry mark={:pinned} label="Pinned unmet" amount={line?.unmet}/>
      }
    </Key>
  </Figure>
}

// A year never has both closing stock and unmet demand, so one line can show the two.
fn levels(outcome: Outcome) -> List<Int> {
  [Int(outcome.years[0].opening)] + outcome.years.map(line => line.closing - line.unmet)
}

// Arrivals climb from last year's level, and issues come down from there to this year's.
view YearBars(scale: Scale, year: Int, line: StockYear) {
  available = line.opening + line.arrivals

  <Bar scale={scale} mark={:stock} year={year} from={0} to={line.closing}/>
  <Bar scale={scale} mark={:issued} year={year} from={line.closing} to={available}/>
  <Bar scale={scale} mark={:refurbished} year={year} from={line.opening} to={available}/>
  <Bar scale={scale} mark={:unmet} year={year} from={-line.unmet} to={0}/>
}
