import ../model/years { first_year, last_year }
import ../plan
import ../spotlight
import ./batch_bars { BatchBars, stack }
import ./key { Entry, Key }
import ./plot { Figure, Plot }
import ./scale { Axis, Scale }

pub view FleetChart() {
  live fleet = plan.current.fleet
  live segments = stack(@fleet.batches, (batch, year) => @fleet.batch_in_service(batch, year))
  live scale = Scale { first_year, last_year, axis: Axis.covering(@segments.map(it => it.top)) }

  <Figure
    number={1}
    title="The fleet is down to {@fleet.in_service(last_year).with_commas()} by {last_year}"
    measure="Boilers in service, by installation year (oldest at the bottom)"
  >
    <Plot scale={@scale} label="Year in the fleet chart">
      <BatchBars scale={@scale} segments={@segments}/>
    </Plot>
    <Key>
      <Entry mark={:stock} label="In service" amount={@fleet.in_service(spotlight.year)}/>
      if spotlight.batch is some(batch) {
        amount = @fleet.batch_in_service(batch, spotlight.year)
        <Entry mark={:chosen} label="{batch.year} boilers" amount={amount}/>
      }
    </Key>
  </Figure>
}
