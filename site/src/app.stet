import ./bulletin/main_points { MainPoints }
import ./bulletin/masthead { Masthead }
import ./charts/demand_chart { DemandChart }
import ./charts/fleet_chart { FleetChart }
import ./charts/stock_chart { StockChart }

view Page() {
  <Masthead/>
  <main>
    <div class="report">
      <MainPoints/>
      <div class="figures">
        <FleetChart/>
        <DemandChart/>
        <StockChart/>
      </div>
    </div>
  </main>
}
