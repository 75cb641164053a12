import ./bulletin/masthead { Masthead }
import ./charts/fleet_chart { FleetChart }

view Page() {
  <Masthead/>
  <main>
    <div class="report">
      <div class="figures">
        <FleetChart/>
      </div>
    </div>
  </main>
}
