import ../charts/scale { Axis }
import ../model/scenario { OrderChoice, OwnOrder }
import ../model/years { last_year }
import ../plan
import ./pin { Pin }

pub view OrderPanel() {
  live projected = plan.projected
  live order = OwnOrder(@projected.outcome.order)

  // The slider's end ignores the planner's own figure, or it would move as she dragged toward it.
  live slider_end =
    Axis.covering([100, @projected.suggested_order * 3 / 2, @projected.trend_order]).high

  <section id="order">
    <div>
      <h3>"Your order"</h3>
      <p class="note">"The first two follow the assumptions. Your own figure stays fixed."</p>
    </div>
    <div class="choices" role="radiogroup" aria-label="Your order">
      <Choice choice={:suggested} label="The suggested order"/>
      <b>{@projected.suggested_order.with_commas()}</b>
      <Choice choice={:trend} label="Past sales, extended"/>
      <b>{@projected.trend_order.with_commas()}</b>
      <Choice choice={:own(@order)} label="My own figure"/>
      <input
        inputmode="numeric"
        aria-label="Boards to order"
        value={@order}
        on.change={plan.choose_order(:own(value))}
      />
    </div>
    <input
      type="range"
      aria-label="Size of the order"
      min="0"
      max={@slider_end}
      value={@order}
      on.input={plan.choose_order(:own(value))}
    />
    <Verdict/>
    <Pin/>
  </section>
}

view Choice(choice: OrderChoice, label: Str) {
  <label>
    <input
      type="radio"
      name="order"
      checked={plan.current.order == choice}
      on.change={plan.choose_order(choice)}
    />
    {label}
  </label>
}

view Verdict() {
  outcome = plan.projected.outcome
  pinned = plan.pinned?.outcome

  <dl>
    <div class.short={outcome.unmet() > 0}>
      <dt>"Repairs unmet"</dt>
      <dd>{outcome.unmet().with_commas()}</dd>
      if pinned is some(other) { <dd>"Pinned: {other.unmet().with_commas()}"</dd> }
    </div>
    <div>
      <dt>"Left over after {last_year}"</dt>
      <dd>{outcome.left_over().with_commas()}</dd>
      if pinned is some(other) { <dd>"Pinned: {other.left_over().with_commas()}"</dd> }
    </div>
  </dl>
}
