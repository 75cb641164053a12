import ../model/years { all_years, first_year, last_year, order_year }
import ../plan
import ../spotlight
import ../wording
import ./batch_bars { BatchBars, stack }
import ./key { Entry, Key, in_spotlight }
import ./marks { Series }
import ./plot { Figure, Plot }
import ./scale { Axis, Scale }

pub view DemandChart() {
  live fleet = plan.current.fleet
  live sales = plan.current.sales.map(sold => Int(sold))
  live trend = plan.projected.trend
  live pinned =
    plan.pinned.map(it => all_years.map(year => it.scenario().fleet.demand(year))) else []
  live segments = stack(@fleet.batches, year => @fleet.shares(year))
  live axis = Axis.covering(@segments.map(it => it.top) + @sales + @trend + @pinned)
  live scale = Scale { first_year, last_year, axis: @axis }

  <Figure
    number={2}
    title={wording.demand_headline(plan.projected)}
    measure="Boards needed each year, by installation year"
  >
    <Plot scale={@scale} label="Year in the demand chart">
      <BatchBars scale={@scale} segments={@segments}/>
      <Series scale={@scale} mark={:pinned} start_year={first_year} values={@pinned}/>
      <Series scale={@scale} mark={:sales} start_year={first_year} values={@sales}/>
      <Series scale={@scale} mark={:trend} start_year={order_year} values={@trend}/>
    </Plot>
    <Key>
      <Entry mark={:batches} label="Needed" amount={@fleet.demand(spotlight.year)}/>
      if spotlight.batch is some(batch) {
        amount = @fleet.shares(spotlight.year)[batch.year - first_year]
        <Entry mark={:chosen} label="{batch.year} boilers" amount={amount}/>
      }
      <Entry mark={:sales} label="Sold" amount={in_spotlight(@sales, first_year)}/>
      <Entry mark={:trend} label="Sales trend" amount={in_spotlight(@trend, order_year)}/>
      if in_spotlight(@pinned, first_year) is some(amount) {
        <Entry mark={:pinned} label="Pinned" amount={amount}/>
      }
    </Key>
  </Figure>
}
