import icons { Icon }
import ../plan
import ../wording { boards, fate }

pub view Pin() {
  <div id="pin" class="screen-only" tabindex="-1">
    <p role="status">
      match plan.pinned {
        none => "Pin this scenario to compare others against it."
        some(_) if plan.is_pinned => "Pinned. Now change an assumption or the order."
        some(pinned) => {
          order = pinned.outcome.order
          "On the current assumptions, the pinned order of {boards(order)} "
          "{fate(plan.projected.outcome_of(order))}."
        }
      }
    </p>
    <div class="row">
      <button class="primary small" disabled={plan.is_pinned} on.click={plan.pin()}>
        <Icon name={icons.pin}/>
        "Pin this scenario"
      </button>
      if plan.pinned is not none {
        <button class="small" disabled={plan.is_pinned} on.click={plan.swap_with_pinned()}>
          "Swap with pinned"
        </button>
        <button class="small" on.click={plan.unpin()}>"Unpin"</button>
      }
    </div>
  </div>
}
