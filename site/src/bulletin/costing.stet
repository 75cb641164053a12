import fields
import extra/data_table
import ../charts/cost_chart { CostChart }
import ../controls/entry { Field }
import ../model/costs { Cost }
import ../model/count { Count }
import ../model/readers { price_rule, read_price }
import ../plan
import ../wording
import ./tables { figure_column, heading_column }

pub view Costing() {
  <section id="costing">
    <h2>"Cost, and the best value"</h2>
    <p>
      "A spare board and a missed repair both cost money. An order’s expected cost is its cost over "
      "the ten years, averaged over the futures that are weighed below."
    </p>
    <div class="prices">
      for cost in Cost.all { <PriceField cost={cost}/> }
    </div>
    <CostChart/>
    <Orders/>
    <p class="note">
      "The best value is the lowest expected cost that was found, and the smaller order on a tie. "
      "Only these orders are tried: each counted future’s suggested order, and 0%, 1% and so on to "
      "100% of the largest of those, rounded down. An order in between may cost less."
    </p>
  </section>
}

view PriceField(cost: Cost) {
  <label>
    {cost.label}
    <Field
      label={cost.label}
      inputmode="decimal"
      shown={wording.price(plan.current.costs.price(cost))}
      rule={price_rule}
      read_entry={read_price}
      on.enter={plan.set_price(cost, value)}
    />
  </label>
}

pub data OrderRow {
  name: Text,
  boards: Text,
  cost: Text,
  lasting: Text,
  unmet: Text,
  left_over: Text,
}

pub OrderRow is fields.Fields

view Orders() {
  live columns = [
    heading_column("name", "Order"),
    figure_column("boards", "Boards"),
    figure_column("cost", "Expected cost"),
    figure_column("lasting", "Chance of lasting"),
    figure_column("unmet", "Expected unmet"),
    figure_column("left_over", "Expected left over"),
  ]
  live table = data_table.table(order_rows(), row => row.name, @columns)

  <data_table.Table
    table={@table}
    label="What’s expected of each order"
    id="orders"
    class="in-pane"
  />
}

fn order_rows() -> List<OrderRow> {
  var rows: List<OrderRow> = [
    order_row("Suggested order", plan.projected.suggested_order()),
    order_row("From past sales", plan.projected.trend_order),
    order_row("Best value order", plan.projected.best_value),
  ]
  if plan.current.order is :own(boards) { rows.push(order_row("Your own figure", boards)) }
  rows
}

fn order_row(name: Str, order: Count) -> OrderRow {
  prospects = plan.projected.prospects_of(order)
  OrderRow {
    name,
    boards: order.with_commas(),
    cost: wording.whole_pounds(prospects.cost),
    lasting: wording.whole_percent(prospects.chance_of_lasting),
    unmet: prospects.unmet.rounded().with_commas(),
    left_over: prospects.left_over.rounded().with_commas(),
  }
}
