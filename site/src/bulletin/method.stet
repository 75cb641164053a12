import icons { Icon }
import ../model/costs { Cost }
import ../model/futures { Future, all_futures }
import ../model/levers { Lever }
import ../model/years { order_year }
import ../plan
import ../wording

fn setting(lever: Lever) -> Text { wording.setting(lever, plan.current) }

fn price(cost: Cost) -> Text { wording.price(plan.current.costs.price(cost)) }

fn weighed(future: Future) -> Text {
  remark = if future.is_shown(plan.current) { "" } else { " (hidden, so not counted)" }
  "{future.label()} {plan.current.weights.of_future(future)}{remark}"
}

// This quotes every assumption, so that a printout, which has no sliders, stands by itself.
pub view Method() {
  <section id="method">
    <h2>"How the figures are made"</h2>
    <dl>
      <Topic title="Boilers in service">
        "Each year’s batch is retired along an S-shaped curve, and half of it has gone after "
        "{setting(:median_life)}. Retirements are taken as a year begins, and a retired boiler "
        "never needs a board."
      </Topic>
      <Topic title="Boards needed">
        "Each year, {setting(:early_rate)} of boilers up to {setting(:wear_age)} old need a board. "
        "That climbs steadily for {setting(:wear_years)}, and then stays at {setting(:worn_rate)}. "
        "The rate follows the boiler’s age, so a repair doesn’t reset it."
      </Topic>
      <Topic title="Refurbishment">
        "Of the boards that are replaced, {setting(:return_rate)} are sent back, and "
        "{setting(:success_rate)} of those return to stock "
        if plan.current.refurbishment.is_under_a_year() {
          "in under a year. They arrive in the year that they’re sent back, and can be issued in "
          "it. Each repair still needs a board on the shelf before its own comes back, and nothing "
          "comes back from before {order_year}. "
        } else {
          "{setting(:turnaround)} later, as that year begins. At “Under a year”, they’d arrive in "
          "the year that they’re sent back, and could be issued in it. "
        }
        "A repair that isn’t made sends nothing back, so a shortage feeds itself."
      </Topic>
      <Topic title="Unmet demand">
        "Stock never goes below zero. A repair that finds the shelf empty is counted as unmet in "
        "its own year, and isn’t carried forward. Its boiler still counts as in service."
      </Topic>
      <Topic title="Extending past sales">
        "A straight line is fitted to the five years of sales before {order_year}. Its order is the "
        "smallest that would last if demand followed that line, with the same refurbishment."
      </Topic>
      <Topic title="Stock on hand">
        "There {if plan.current.on_hand == 1 { "is" } else { "are" }} {wording.boards(plan.current.on_hand)} on hand. "
        "That and the order make the opening stock for {order_year}. The suggested order and the "
        "one from past sales allow for it, and may be 0."
      </Topic>
      <Topic title="An order’s cost">
        "It’s the sum, over the ten years, of {price(:ordered)} for each board ordered, "
        "{price(:refurbished)} for each refurbished arrival, {price(:kept)} for each board in each "
        "year’s closing stock and {price(:unmet)} for each unmet repair. Nothing is discounted or "
        "resold."
      </Topic>
      <Topic title="Futures and weights">
        "The futures are the current assumptions and the variants. One doesn’t count if its weight "
        "is 0, or if it’s hidden because its slider can’t move. The weights are: "
        "{all_futures.map(it => weighed(it)).join("; ")}."
      </Topic>
      <Topic title="Best value">
        "An order’s expected cost, unmet repairs and leftovers are weighted averages over the futures "
        "that count. Its chance of lasting is the share of their weight in which nothing is unmet. "
        "The best value has the lowest expected cost of the orders that are tried, which are given "
        "under Figure 4."
      </Topic>
      <Topic title="Rounding">
        "A year’s expected failures are added up and rounded once, so its demand is within half a "
        "board of them. Each batch gets the whole part of its own, and the remaining boards go to the "
        "largest fractions, the older batch first on a tie. Boilers in service, returns and "
        "refurbished boards round down. Costs and averages are exact until they’re shown, with a "
        "half going up."
      </Topic>
      <Topic title="Limitations">
        "These are expected values in whole boards, with no margin for chance, or for boards that "
        "spoil in storage. Use the variants to judge how much to add. The chance of lasting only "
        "reflects the weights that you give them."
      </Topic>
    </dl>
    <div class="screen-only">
      <button class="small" on.click={Window.print()}>
        <Icon name={icons.printer}/>"Print this bulletin"
      </button>
    </div>
  </section>
}

view Topic(title: Str, children: view()) {
  <div><dt>{title}</dt><dd>children()</dd></div>
}
