import fields
import extra/data_table
import ../model/outcome { Outcome }
import ../model/variants { Variant }
import ../plan
import ../wording
import ./tables { OutcomeCell, figure_column, heading_column }

// How the planner's order fares if this variant comes true.
fn outcome_in(variant: Variant) -> Outcome {
  plan.projected.forecast_of(:variant(variant)).outcome_of(plan.projected.outcome.order)
}

pub data VariantRow { variant: Variant }
pub VariantRow is fields.Fields

pub view Variants() {
  live order = plan.projected.outcome.order
  live possible = Variant.all.filter(it => it.can_move(plan.current))
  live rows = @possible.map(variant => VariantRow { variant })
  live outcomes = @possible.map(it => outcome_in(it))
  live longest = @outcomes.map(it => max(it.unmet(), it.left_over())).max() else 0
  live columns = [
    heading_column("variant", "Variant"),
    figure_column("suggested", "Suggested order", has_data: false),
    figure_column("outcome", "With your order", has_data: false),
    data_table.column(
      "balance",
      "← Unmet · Left over →",
      numeric: true,
      cell_class: "wide-only",
      has_data: false,
    ),
  ]
  live table = data_table.table(@rows, row => row.variant.name, @columns)

  <section id="variants">
    <h2>"If one assumption is wrong"</h2>
    <p>
      "Each variant changes one assumption, while your order stays at {wording.boards(@order)}."
    </p>
    <data_table.Table table={@table} label="Variant projections">
      view cell(row, field) {
        varied = plan.projected.forecast_of(:variant(row.variant))
        match field {
          "suggested" => "{varied.suggested_order.with_commas()}"
          "outcome" => <OutcomeCell outcome={outcome_in(row.variant)}/>
          "balance" => <Balance outcome={outcome_in(row.variant)} longest={max(@longest, 1)}/>
          else => {
            "{row.variant.label} "
            <span class="muted">"({wording.setting(row.variant.lever, varied.scenario)})"</span>
          }
        }
      }
    </data_table.Table>
  </section>
}

view Balance(outcome: Outcome, longest: Int) {
  unmet = 50.0 * F64(outcome.unmet()) / F64(longest)
  left_over = 50.0 * F64(outcome.left_over()) / F64(longest)

  <svg aria-hidden="true">
    <rect class="unmet" x="{50.0 - unmet}%" y="15%" width="{unmet}%" height="70%"/>
    <rect class="left-over" x="50%" y="15%" width="{left_over}%" height="70%"/>
    <line x1="50%" x2="50%" y2="100%"/>
  </svg>
}
