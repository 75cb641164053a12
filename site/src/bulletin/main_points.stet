import ../model/years { last_year }
import ../plan
import ../wording { boards, fate, repairs, whole_percent }

pub view MainPoints() {
  live projected = plan.projected
  live on_suggested = @projected.outcome_of(@projected.suggested_order())
  live on_trend = @projected.outcome_of(@projected.trend_order)
  live on_best = @projected.prospects_of(@projected.best_value)

  <dl id="main-points" aria-label="Main points">
    <div class="lead">
      <dt>"Suggested last order"</dt>
      <dd id="suggested-order">{boards(@projected.suggested_order())}</dd>
      <dd>
        "The smallest order that meets every repair to the end of {last_year}"
        if plan.current.on_hand > 0 { ", with {plan.current.on_hand.with_commas()} on hand" }
        "."
      </dd>
    </div>
    <div>
      <dt>"Demand over ten years"</dt>
      <dd>{repairs(@projected.demand().sum())}</dd>
      <dd>
        "Refurbishment adds {boards(@on_suggested.refurbished())} to stock, if every repair is made."
      </dd>
    </div>
    <div>
      <dt>"Extending past sales would order"</dt>
      <dd>{boards(@projected.trend_order)}</dd>
      <dd>"That {fate(@on_trend)}."</dd>
    </div>
    <div>
      <dt>"Best value order"</dt>
      <dd id="best-value">{boards(@projected.best_value)}</dd>
      <dd>
        "The lowest expected cost of those tried. Its chance of lasting is {whole_percent(@on_best.chance_of_lasting)}."
      </dd>
    </div>
  </dl>
}
