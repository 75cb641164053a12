import ../model/years { all_years, first_year, last_year }
import ../plan
import ../spotlight
import ./batch_bars { BatchBars, stack }
import ./key { Entry, Key, in_spotlight }
import ./marks { Series }
import ./plot { Figure, Plot }
import ./scale { Axis, Scale }

pub view FleetChart() {
  live fleet = plan.current.fleet
  live pinned =
    plan.pinned.map(it => all_years.map(year => it.scenario().fleet.in_service(year))) else []
  live segments =
    stack(@fleet.batches, year => @fleet.batches.map(it => @fleet.batch_in_service(it, year)))
  live axis = Axis.covering(@segments.map(it => it.top) + @pinned)
  live scale = Scale { first_year, last_year, axis: @axis }

  <Figure
    number={1}
    title="The fleet is down to {@fleet.in_service(last_year).with_commas()} by {last_year}"
    measure="Boilers in service, by installation year (oldest at the bottom)"
  >
    <Plot scale={@scale} label="Year in the fleet chart">
      <BatchBars scale={@scale} segments={@segments}/>
      <Series scale={@scale} mark={:pinned} start_year={first_year} values={@pinned}/>
    </Plot>
    <Key>
      <Entry mark={:batches} label="In service" amount={@fleet.in_service(spotlight.year)}/>
      if spotlight.batch is some(batch) {
        amount = @fleet.batch_in_service(batch, spotlight.year)
        <Entry mark={:chosen} label="{batch.year} boilers" amount={amount}/>
      }
      if in_spotlight(@pinned, first_year) is some(amount) {
        <Entry mark={:pinned} label="Pinned" amount={amount}/>
      }
    </Key>
  </Figure>
}
