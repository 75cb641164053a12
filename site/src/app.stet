import widgets/toasts
import ./bulletin/comparison { Comparison }
import ./bulletin/costing { Costing }
import ./bulletin/ledger_table { LedgerTable }
import ./bulletin/main_points { MainPoints }
import ./bulletin/masthead { Masthead }
import ./bulletin/method { Method }
import ./bulletin/source_data { SourceData }
import ./bulletin/variants { Variants }
import ./bulletin/weighting { Weighting }
import ./charts/batch_picker { BatchPicker }
import ./charts/demand_chart { DemandChart }
import ./charts/fleet_chart { FleetChart }
import ./charts/stock_chart { StockChart }
import ./controls/assumptions { Assumptions }
import ./controls/clicks { keep_clicks_on_target }
import ./controls/order_panel { OrderPanel }
import ./controls/pin { Pin }
import ./model/pinning { Plan }
import ./plan

// Only these three functions can save a plan, and only the Pin panel can reach the two methods that
// change the pinned scenario. The three could still save a whole new Plan, which only tests rule
// out.
claim never uses Storage.set except [
  plan.change_current,
  plan.replace_pinned,
  plan.swap_with_pinned,
]

claim never uses Plan.replace_pinned except [Pin]
claim never uses Plan.swap except [Pin]

view Page() {
  <Masthead/>
  <main on.mount={keep_clicks_on_target()}>
    <Assumptions/>
    <div class="report">
      if plan.is_unreadable {
        <p role="alert" class="danger">
          "Your saved plan couldn’t be read, so these are the invented figures."
        </p>
      }
      <MainPoints/>
      <BatchPicker/>
      <div class="figures">
        <FleetChart/>
        <DemandChart/>
        <StockChart/>
        <OrderPanel/>
        <p class="note screen-only">
          "Point at a year in any chart, or use the arrow keys there, to read its figures under all three."
        </p>
      </div>
      <Comparison/>
      <Variants/>
      <Costing/>
      <Weighting/>
      <LedgerTable/>
      <SourceData/>
      <Method/>
    </div>
  </main>
  <toasts.ToastList/>
}
