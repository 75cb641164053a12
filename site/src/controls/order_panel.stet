import ../charts/scale { Axis }
import ../model/readers { on_hand_rule, order_rule, read_on_hand, read_order }
import ../model/scenario { OrderChoice, OwnOrder }
import ../model/years { last_year }
import ../plan
import ./entry { Field }
import ./pin { Pin }
import ./slider { Slider }

pub view OrderPanel() {
  var has_typed = false

  live projected = plan.projected
  live order = OwnOrder(@projected.outcome.order)

  // The slider's end ignores the planner's own figure, or it would move as she dragged toward it.
  live slider_end = Axis.covering([
    100,
    @projected.suggested_order() * 3 / 2,
    @projected.trend_order,
    @projected.best_value,
  ]).high

  // A click on the slider is heard before the field is left, and drops what was being typed.
  fn slide_to(figure: OwnOrder) {
    @has_typed = false
    plan.choose_order(:own(figure))
  }

  <section id="order">
    <div>
      <h3>"Your order"</h3>
      <p class="note">"The first three follow the assumptions. Your own figure stays fixed."</p>
    </div>
    <div class="choices" role="radiogroup" aria-label="Your order">
      <Choice choice={:suggested} label="The suggested order"/>
      <b>{@projected.suggested_order().with_commas()}</b>
      <Choice choice={:trend} label="Past sales, extended"/>
      <b>{@projected.trend_order.with_commas()}</b>
      <Choice choice={:best_value} label="Best value"/>
      <b>{@projected.best_value.with_commas()}</b>
      <Choice choice={:own(@order)} label="My own figure"/>
      <Field
        label="Boards to order"
        name="Your own figure"
        inputmode="numeric"
        shown={@order.with_commas()}
        rule={order_rule}
        read_entry={read_order}
        takes_shown={true}
        has_typed={edit @has_typed}
        on.enter={plan.choose_order(:own(value))}
      />
    </div>
    <label class="size screen-only">
      "Size of the order"
      <Slider min="0" max={@slider_end} position={@order} on.move={slide_to(value)}/>
    </label>
    <StockOnHand/>
    <Verdict/>
    <Pin/>
  </section>
}

view StockOnHand() {
  <label class="on-hand">
    "Stock on hand"
    <Field
      label="Stock on hand"
      inputmode="numeric"
      shown={plan.current.on_hand.with_commas()}
      rule={on_hand_rule}
      read_entry={read_on_hand}
      on.enter={plan.set_on_hand(value)}
    />
  </label>
}

view Choice(choice: OrderChoice, label: Str) {
  <label>
    <input
      type="radio"
      name="order"
      checked={plan.current.order == choice}
      on.change={
        if choice is :own(shown) {
          plan.return_to_own_order(shown)
        } else {
          plan.choose_order(choice)
        }
      }
    />
    {label}
  </label>
}

view Verdict() {
  outcome = plan.projected.outcome
  pinned = plan.pinned?.outcome

  <dl>
    <div class.short={outcome.unmet() > 0}>
      <dt>"Repairs unmet"</dt>
      <dd>{outcome.unmet().with_commas()}</dd>
      if pinned is some(other) { <dd>"Pinned: {other.unmet().with_commas()}"</dd> }
    </div>
    <div>
      <dt>"Left over after {last_year}"</dt>
      <dd>{outcome.left_over().with_commas()}</dd>
      if pinned is some(other) { <dd>"Pinned: {other.left_over().with_commas()}"</dd> }
    </div>
  </dl>
}
