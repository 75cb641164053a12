import icons { Icon }
import ../model/levers { Lever }
import ../model/years { order_year }
import ../plan
import ../wording

fn setting(lever: Lever) -> Text { wording.setting(lever, plan.current) }

// This quotes every assumption, so that a printout, which has no sliders, stands by itself.
pub view Method() {
  <section id="method">
    <h2>"How the figures are made"</h2>
    <dl>
      <Topic title="Boilers in service">
        "Each year’s batch is retired along an S-shaped curve, and half of it has gone after "
        "{setting(:median_life)}. Retirements are taken as a year begins, and a retired boiler "
        "never needs a board."
      </Topic>
      <Topic title="Boards needed">
        "Each year, {setting(:early_rate)} of boilers up to {setting(:wear_age)} old need a board. "
        "That climbs steadily for {setting(:wear_years)}, and then stays at {setting(:worn_rate)}. "
        "The rate follows the boiler’s age, so a repair doesn’t reset it."
      </Topic>
      <Topic title="Refurbishment">
        "Of the boards that are replaced, {setting(:return_rate)} are sent back, and "
        "{setting(:success_rate)} of those return to stock {setting(:turnaround)} later, as that "
        "year begins. A repair that isn’t made sends nothing back, so a shortage feeds itself."
      </Topic>
      <Topic title="Unmet demand">
        "Stock never goes below zero. A repair that finds the shelf empty is counted as unmet in "
        "its own year, and isn’t carried forward. Its boiler still counts as in service."
      </Topic>
      <Topic title="Extending past sales">
        "A straight line is fitted to the five years of sales before {order_year}. Its order is the "
        "smallest that would last if demand followed that line, with the same refurbishment."
      </Topic>
      <Topic title="Rounding">
        "A year’s expected failures are added up and rounded once, so its demand is within half a "
        "board of them. Each batch gets the whole part of its own, and the remaining boards go to the "
        "largest fractions, the older batch first on a tie. Boilers in service, returns and "
        "refurbished boards round down."
      </Topic>
      <Topic title="Limitations">
        "These are expected values in whole boards, with no margin for chance, or for boards that "
        "spoil in storage. Use the variants to judge how much to add."
      </Topic>
    </dl>
    <div class="screen-only">
      <button class="small" on.click={Window.print()}>
        <Icon name={icons.printer}/>"Print this bulletin"
      </button>
    </div>
  </section>
}

view Topic(title: Str, children: view()) {
  <div><dt>{title}</dt><dd>children()</dd></div>
}
