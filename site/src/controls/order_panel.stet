import ../charts/scale { Axis }
import ../model/readers { on_hand_rule, order_rule, read_on_hand, read_order }
import ../model/scenario { OrderChoice, OwnOrder }
import ../model/years { last_year }
import ../plan
import ./entry { Field, refuse }
import ./pin { Pin }
import ./slider { Slider }

pub view OrderPanel() {
  // A click on the slider is heard before the field is left, and drops what was being typed.
  var has_typed = false

  live projected = plan.projected
  live order = OwnOrder(@projected.outcome.order)

  // The slider's end ignores the planner's own figure, or it would move as she dragged toward it.
  live slider_end = Axis.covering([
    100,
    @projected.suggested_order() * 3 / 2,
    @projected.trend_order,
    @projected.best_value,
  ]).high

  fn choose_own(figure: OwnOrder) {
    @has_typed = false
    plan.choose_order(:own(figure))
  }

  // A browser only reports a change if the field's text differs, but the same figure is an entry
  // too.
  fn finish_entry(text: Str) {
    @has_typed = false
    match read_order(text.trim()) {
      some(figure) => choose_own(figure)
      none => refuse("Your own figure", text, order_rule)
    }
  }

  <section id="order">
    <div>
      <h3>"Your order"</h3>
      <p class="note">"The first three follow the assumptions. Your own figure stays fixed."</p>
    </div>
    <div class="choices" role="radiogroup" aria-label="Your order">
      <Choice choice={:suggested} label="The suggested order"/>
      <b>{@projected.suggested_order().with_commas()}</b>
      <Choice choice={:trend} label="Past sales, extended"/>
      <b>{@projected.trend_order.with_commas()}</b>
      <Choice choice={:best_value} label="Best value"/>
      <b>{@projected.best_value.with_commas()}</b>
      <Choice choice={:own(@order)} label="My own figure"/>
      // An `on.input` on the field itself would put its text back after each key.
      <div on.input={@has_typed = true}>
        <input
          class="entry"
          inputmode="numeric"
          aria-label="Boards to order"
          value={@order.with_commas()}
          on.change={if @has_typed { finish_entry(value) }}
          on.focus={@has_typed = false}
          on.keydown={if event.key == "Enter" { finish_entry(value) }}
          on.blur={if @has_typed { finish_entry(value) }}
        />
      </div>
    </div>
    <label class="size screen-only">
      "Size of the order"
      <Slider min="0" max={@slider_end} position={@order} on.move={choose_own(value)}/>
    </label>
    <StockOnHand/>
    <Verdict/>
    <Pin/>
  </section>
}

view StockOnHand() {
  <label class="on-hand">
    "Stock on hand"
    <Field
      label="Stock on hand"
      inputmode="numeric"
      shown={plan.current.on_hand.with_commas()}
      rule={on_hand_rule}
      read_entry={read_on_hand}
      on.enter={plan.set_on_hand(value)}
    />
  </label>
}

view Choice(choice: OrderChoice, label: Str) {
  <label>
    <input
      type="radio"
      name="order"
      checked={plan.current.order == choice}
      on.change={
        if choice is :own(shown) {
          plan.return_to_own_order(shown)
        } else {
          plan.choose_order(choice)
        }
      }
    />
    {label}
  </label>
}

view Verdict() {
  outcome = plan.projected.outcome
  pinned = plan.pinned?.outcome

  <dl>
    <div class.short={outcome.unmet() > 0}>
      <dt>"Repairs unmet"</dt>
      <dd>{outcome.unmet().with_commas()}</dd>
      if pinned is some(other) { <dd>"Pinned: {other.unmet().with_commas()}"</dd> }
    </div>
    <div>
      <dt>"Left over after {last_year}"</dt>
      <dd>{outcome.left_over().with_commas()}</dd>
      if pinned is some(other) { <dd>"Pinned: {other.left_over().with_commas()}"</dd> }
    </div>
  </dl>
}
