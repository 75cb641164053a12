import fields
import extra/data_table
import ../controls/entry { Field }
import ../model/fraction { Fraction }
import ../model/futures { Future, all_futures }
import ../model/readers { read_weight, weight_rule }
import ../model/weights { most_weight }
import ../model/years { order_year }
import ../plan
import ../wording
import ./tables { figure_column, heading_column }

const latest_year = order_year - 1

// `at` is the future's place in `all_futures`.
pub data FutureRow { at: Int, name: Text, needed: Text, sold: Text, cost: Text }
pub FutureRow is fields.Fields

pub view Weighting() {
  live order = plan.projected.outcome.order
  live columns = [
    heading_column("name", "Future"),
    figure_column("weight", "Weight", has_data: false),
    figure_column("needed", "Needed in {latest_year}"),
    figure_column("sold", "Sold in {latest_year}"),
    figure_column("cost", "Cost of your order"),
  ]
  live table = data_table.table(future_rows(), row => "{row.at}", @columns)

  <section id="futures">
    <h2>"How much each future counts"</h2>
    <p>
      "Give each future a weight of up to {most_weight}, or give a variant 0 to leave it out. One "
      "that would have needed far more or fewer boards than were sold in {latest_year} may deserve "
      "less. The costs are for your order of {wording.boards(@order)}."
    </p>
    <data_table.Table table={@table} label="The futures and their weights" class="in-pane">
      view cell(row, field) {
        match field {
          "weight" => <WeightField future={all_futures[row.at]}/>
          else => "{@table.cell_text(row, field)}"
        }
      }
    </data_table.Table>
  </section>
}

fn future_rows() -> List<FutureRow> {
  var rows = List<FutureRow>()
  for at, future in all_futures {
    if not future.is_shown(plan.current) { continue }
    forecast = plan.projected.forecast_of(future)
    pence = forecast.cost_of(plan.projected.outcome.order)
    rows.push(FutureRow {
      at,
      name: future.label(),
      needed: forecast.scenario.fleet.demand(latest_year).with_commas(),
      sold: plan.current.figure(latest_year, :sold).with_commas(),
      cost: wording.whole_pounds(Fraction { total: pence, divisor: 100 }),
    })
  }

  rows
}

view WeightField(future: Future) {
  <Field
    label={wording.weight_label(future)}
    inputmode="numeric"
    shown="{plan.current.weights.of_future(future)}"
    rule={weight_rule(future)}
    read_entry={read_weight(future, _)}
    on.enter={plan.set_weight(future, value)}
  />
}
