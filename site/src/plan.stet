// The scenario that the planner is working on, and the one that she has pinned. Both are kept in
// the browser, and any step that throws her work away offers to bring it back. model/offers.stet
// says what ends each offer.
import storage
import widgets/toasts
import ./model/costs { Cost, Price }
import ./model/futures { Future }
import ./model/levers { Lever }
import ./model/offers { Offers, Step }
import ./model/pinning { Plan }
import ./model/projection { Projection }
import ./model/scenario { Correction, OrderChoice, OwnOrder, Scenario, opening_scenario }
import ./model/sheet { corrections_by_year }
import ./model/stock { OnHand }
import ./model/weights { Weight }
import ./wording { boards }

var offers = Offers()

live saved = storage.slot(
  "plan",
  Plan(opening_scenario),
  on.outside_change: @offers.end_for(:change_in_another_tab),
)

// By itself, so that the pinned scenario's best value isn't searched for again at every edit.
live pinned_scenario = @saved.value.pinned

pub live current = @saved.value.current
pub live projected = Projection(@current)
pub live pinned = @pinned_scenario.map(it => Projection(it))
pub live is_pinned = @saved.value.pinned == @current
pub live is_untouched = @current == opening_scenario
pub live is_unreadable = @saved.is_unreadable

// Every edit has to go through here, where it can't reach the pinned scenario.
fn change_current(change: pure fn(edit Scenario)) { @saved.change(it => it.change_current(change)) }

// Another tab may have saved a scenario that this one isn't showing yet.
fn newest() -> Scenario {
  @saved.read_again()
  @current
}

pub fn move_lever(lever: Lever, position: Int) {
  change_current(it => it = lever.moved(it, position))
}

pub fn set_on_hand(count: OnHand) { change_current(it => it.on_hand = count) }

pub fn set_price(cost: Cost, price: Price) { change_current(it => it.costs.set(cost, price)) }

pub fn set_weight(future: Future, weight: Weight) {
  change_current(it => it.weights.set(future, weight))
}

pub fn choose_order(order: OrderChoice) {
  before = newest().order
  change_current(it => it.order = order)
  if order is :own(_) {
    @offers.end_for(:choose_own_order)
  } else if before is :own(count) {
    offer_undo(:drop_own_order(count), "Your own figure of {boards(count)} was dropped.")
  }
}

// Her dropped figure comes back if it's still on offer. Otherwise she takes the one that's shown.
pub fn return_to_own_order(shown: OwnOrder) {
  // Another tab's change ends the offer, and the news of it can come late.
  @saved.read_again()
  choose_order(:own(@offers.dropped_order() else shown))
}

pub fn correct(correction: Correction) { change_current(it => it.correct(correction)) }

// The line under the grid already says what this changed.
pub fn paste_by_position(changes: [Correction]) { paste(changes, needs_notice: false) }

pub fn paste_by_year(rows: [List<Text>]) {
  corrections = corrections_by_year(rows) catch refusal {
    toasts.show(wording.refused_paste(refusal, rows), kind: :error, duration: 15s)
    return
  }

  // As in a paste by position, only the figures that differ count.
  before = newest()
  changes = corrections.filter(it => it.count != before.figure(it.year, it.measure))
  paste(changes, needs_notice: true)
}

// One figure is easily typed again, so it takes several to offer Undo.
fn paste(changes: [Correction], needs_notice: Bool) {
  before = newest()
  if not changes.is_empty() {
    change_current(it => {
      for correction in changes { it.correct(correction) }
    })
  }

  notice = wording.pasted(changes.size)
  if changes.size > 1 {
    offer_undo(:paste(before, @current), notice)
  } else if needs_notice {
    toasts.show(notice)
  }
}

pub fn reset() {
  before = newest()
  change_current(it => it = opening_scenario)
  offer_undo(
    :reset(before),
    "The assumptions, order, stock on hand, costs, weights and source data were reset.",
  )
}

// For a step that changed the current scenario.
action offer_undo(step: Step, notice: Text) {
  overlap if running

  accepted = await wait_for_undo(step, notice) else return
  change_current(it => accepted.undo(edit it))
}

pub fn pin() {
  replace_pinned(@current, "The pinned scenario was replaced.")
}

pub fn unpin() { replace_pinned(none, "The scenario was unpinned.") }

// This does its own undoing, so that no other step can reach the pinned scenario.
action replace_pinned(next: Scenario?, notice: Text) {
  overlap if running

  before = @saved.change(it => it.replace_pinned(next))
  if before is none {
    @offers.end_for(:pin_or_unpin)
  } else if await wait_for_undo(:pin_or_unpin, notice) is not none {
    _ = @saved.change(it => it.replace_pinned(before))
  }
}

pub fn swap_with_pinned() {
  @offers.end_for(:swap)
  @saved.change(it => it.swap())
}

// Shows an offer until it ends. Returns the step to undo, if the planner presses Undo in time.
fn wait_for_undo(step: Step, notice: Str) -> Step? {
  number = @offers.open(step)
  is_pressed = await race(
    () => await toasts.show_with_button(notice, "Undo"),
    () => {
      await until not @offers.is_open(number)
      false
    },
  )

  if not is_pressed {
    @offers.close(number)
    return none
  }

  // The news of another tab's change can come late.
  @saved.read_again()
  if @offers.accept(number) is some(accepted) { return accepted }
  toasts.show("That can’t be undone now, since another tab has changed the plan.", kind: :warning)
  none
}
