import fields
import extra/data_table { Query }
import ../model/costs { Cost, Price }
import ../model/fraction { Fraction }
import ../model/futures { all_futures }
import ../model/levers { Lever }
import ../model/projection { Projection }
import ../model/scenario { Measure, Scenario }
import ../model/years { first_year, order_year }
import ../plan
import ../wording
import ./tables { OutcomeCell, figure_column, heading_column }

pub data Difference {
  measure: Text,
  pinned: Text,
  current: Text,
  change: Text = "",
  is_detail: Bool = false,
}

pub Difference is fields.Fields

pub data Bet { name: Text, order: Int }
pub Bet is fields.Fields

pub view Comparison() {
  <section id="comparison" class.screen-only={plan.pinned is none}>
    <h2>"Against the pinned scenario"</h2>
    if plan.pinned is some(pinned) {
      <p>
        "The order is placed before anyone knows which assumptions are right, so each order is tried on both, with that scenario’s stock on hand."
      </p>
      <Bets pinned={pinned}/>
      <Differences pinned={pinned}/>
    } else {
      <p>
        "Nothing is pinned yet. Press “Pin this scenario” above, and then change something to compare shortages and leftovers here."
      </p>
    }
  </section>
}

view Bets(pinned: Projection) {
  live bets: List<Bet> = [
    Bet { name: "Pinned", order: pinned.outcome.order },
    Bet { name: "Current", order: plan.projected.outcome.order },
  ]
  live columns = [
    heading_column("name", "Order"),
    figure_column("pinned", "On pinned assumptions", has_data: false),
    figure_column("current", "On current assumptions", has_data: false),
  ]
  live table = data_table.table(@bets, bet => bet.name, @columns)

  <data_table.Table table={@table} label="Each order on both sets of assumptions" id="bets">
    view cell(bet, field) {
      match field {
        "pinned" => <OutcomeCell outcome={pinned.outcome_of(bet.order)}/>
        "current" => <OutcomeCell outcome={plan.projected.outcome_of(bet.order)}/>
        else => "{bet.name} order: {wording.boards(bet.order)}"
      }
    }
  </data_table.Table>
}

view Differences(pinned: Projection) {
  live columns = [
    heading_column("measure", "Measure"),
    figure_column("pinned", "Pinned"),
    figure_column("current", "Current"),
    figure_column("change", "Change"),
  ]
  live rows = results(pinned, plan.projected) + changed_inputs(pinned.scenario(), plan.current)

  // There can be 60 rows, and no buttons lead to a second page.
  live table = data_table.table(@rows, row => row.measure, @columns, Query { page_size: 100 })

  <data_table.Table table={@table} label="The two scenarios" id="differences" class="in-pane">
    view cell(row, field) {
      <div class.detail={row.is_detail and field == "measure"}>{@table.cell_text(row, field)}</div>
    }
  </data_table.Table>
}

fn results(pinned: Projection, current: Projection) -> List<Difference> {
  [
    difference("Boards needed", pinned.demand().sum(), current.demand().sum()),
    difference("Suggested order", pinned.suggested_order(), current.suggested_order()),
    difference("Your order", pinned.outcome.order, current.outcome.order),
    difference("Repairs unmet", pinned.outcome.unmet(), current.outcome.unmet()),
    difference("Boards left over", pinned.outcome.left_over(), current.outcome.left_over()),
    cost_difference(pinned.prospects().cost, current.prospects().cost),
  ]
}

fn changed_inputs(pinned: Scenario, current: Scenario) -> List<Difference> {
  var rows = List<Difference>()
  for lever in Lever.all {
    (was, now) = (wording.setting(lever, pinned), wording.setting(lever, current))
    if was != now {
      rows.push(Difference { measure: lever.label, pinned: was, current: now })
    }
  }

  if pinned.on_hand != current.on_hand {
    rows.push(difference("Stock on hand", pinned.on_hand, current.on_hand))
  }

  for cost in Cost.all {
    (was, now) = (pinned.costs.price(cost), current.costs.price(cost))
    if was != now { rows.push(price_difference(cost.label, was, now)) }
  }

  for future in all_futures {
    (was, now) = (pinned.weights.of_future(future), current.weights.of_future(future))
    if was != now {
      rows.push(difference(wording.weight_label(future), was, now))
    }
  }

  if pinned.fleet.batches != current.fleet.batches {
    rows.push(difference("Boilers installed", pinned.fleet.installed(), current.fleet.installed()))
    rows += changed_years("Installed", :installed, pinned, current)
  }

  if pinned.sales != current.sales {
    rows.push(difference("Boards sold", pinned.sales.sum(), current.sales.sum()))
    rows += changed_years("Sold", :sold, pinned, current)
  }

  rows
}

fn changed_years(
  label: Str,
  measure: Measure,
  pinned: Scenario,
  current: Scenario,
) -> List<Difference> {
  var rows = List<Difference>()
  for year in first_year..order_year {
    (was, now) = (pinned.figure(year, measure), current.figure(year, measure))
    if was != now {
      rows.push(Difference { ..difference("{label} in {year}", was, now), is_detail: true })
    }
  }

  rows
}

fn difference(measure: Str, pinned: Int, current: Int) -> Difference {
  Difference {
    measure,
    pinned: pinned.with_commas(),
    current: current.with_commas(),
    change: "{sign(current - pinned)}{(current - pinned).abs().with_commas()}",
  }
}

fn price_difference(measure: Str, pinned: Price, current: Price) -> Difference {
  change = current.units - pinned.units
  Difference {
    measure,
    pinned: wording.price(pinned),
    current: wording.price(current),
    change: "{sign(change)}{wording.pounds_and_pence(change.abs())}",
  }
}

fn cost_difference(pinned: Fraction, current: Fraction) -> Difference {
  change = current.rounded_change_from(pinned)
  Difference {
    measure: "Expected cost",
    pinned: wording.whole_pounds(pinned),
    current: wording.whole_pounds(current),
    change: "{sign(change)}£{change.abs().with_commas()}",
  }
}

fn sign(change: Int) -> Str {
  if change > 0 { "+" } else if change < 0 { "−" } else { "" }
}
