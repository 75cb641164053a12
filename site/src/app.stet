import widgets/toasts
import ./bulletin/comparison { Comparison }
import ./bulletin/ledger_table { LedgerTable }
import ./bulletin/main_points { MainPoints }
import ./bulletin/masthead { Masthead }
import ./bulletin/method { Method }
import ./bulletin/source_data { SourceData }
import ./bulletin/variants { Variants }
import ./charts/batch_picker { BatchPicker }
import ./charts/demand_chart { DemandChart }
import ./charts/fleet_chart { FleetChart }
import ./charts/stock_chart { StockChart }
import ./controls/assumptions { Assumptions }
import ./controls/order_panel { OrderPanel }

view Page() {
  <Masthead/>
  <main>
    <Assumptions/>
    <div class="report">
      <MainPoints/>
      <BatchPicker/>
      <div class="figures">
        <FleetChart/>
        <DemandChart/>
        <StockChart/>
        <OrderPanel/>
        <p class="note screen-only">
          "Point at a year in any chart, or use the arrow keys there, to read its figures under all three."
        </p>
      </div>
      <Comparison/>
      <Variants/>
      <LedgerTable/>
      <SourceData/>
      <Method/>
    </div>
  </main>
  <toasts.ToastList/>
}
