// The scenario that the planner is working on, and the one that she has pinned. Both are kept in
// the browser, and any step that throws her work away offers to bring it back.
import storage
import widgets/toasts
import ./model/costs { Cost, Price }
import ./model/futures { Future }
import ./model/levers { Lever }
import ./model/pinning { Plan }
import ./model/projection { Projection }
import ./model/scenario { Correction, OrderChoice, OwnOrder, Scenario, opening_scenario }
import ./model/sheet { corrections_by_year }
import ./model/stock { OnHand }
import ./model/undo { undone }
import ./model/weights { Weight }
import ./wording { boards }

var withdrawals = 0
live saved = storage.slot("plan", Plan(opening_scenario), on.outside_change: withdraw_undo())

// By itself, so that the pinned scenario's best value isn't searched for again at every edit.
live pinned_scenario = @saved.value.pinned

pub live current = @saved.value.current
pub live projected = Projection(@current)
pub live pinned = @pinned_scenario.map(it => Projection(it))
pub live is_pinned = @saved.value.pinned == @current
pub live is_untouched = @current == opening_scenario
pub live is_unreadable = @saved.is_unreadable

// Every edit has to go through here, where it can't reach the pinned scenario.
fn change_current(change: pure fn(edit Scenario)) { @saved.change(it => it.change_current(change)) }

// Another tab may have saved a scenario that this one isn't showing yet.
fn newest() -> Scenario {
  @saved.read_again()
  @current
}

pub fn move_lever(lever: Lever, position: Int) {
  change_current(it => it = lever.moved(it, position))
}

pub fn set_on_hand(count: OnHand) { change_current(it => it.on_hand = count) }

pub fn set_price(cost: Cost, price: Price) { change_current(it => it.costs.set(cost, price)) }

pub fn set_weight(future: Future, weight: Weight) {
  change_current(it => it.weights.set(future, weight))
}

pub fn choose_order(order: OrderChoice) {
  before = newest().order
  change_current(it => it.order = order)
  if order is :own(_) {
    offer_own_order.stop()
  } else if before is :own(count) {
    offer_own_order(count)
  }
}

// Her dropped figure comes back if it's still on offer. Otherwise she takes the one that's shown.
pub fn return_to_own_order(shown: OwnOrder) {
  // Another tab's change ends the offer, and the news of it can come late.
  @saved.read_again()
  dropped = if offer_own_order.running { @dropped_order } else { none }
  choose_order(:own(dropped else shown))
}

var dropped_order: OwnOrder? = none

// This stays on offer while she tries the other orders, but not once she has a new figure.
action offer_own_order(count: OwnOrder) {
  restart if running

  @dropped_order = count
  if await offer_undo("Your own figure of {boards(count)} was dropped.") {
    change_current(it => it.order = :own(count))
  }
}

// Only a paste can change several cells at once.
pub fn correct(corrections: List<Correction>) {
  if corrections.size > 1 {
    paste(corrections)
  } else if corrections.first() is some(only) {
    change_current(it => it.correct(only))
  }
}

// As in a paste by position, only the figures that differ count toward Undo.
pub fn paste_by_year(rows: [List<Text>]) {
  corrections = corrections_by_year(rows) catch refusal {
    toasts.show(wording.refused_paste(refusal, rows), kind: :error, duration: 15s)
    return
  }

  before = newest()
  changes = corrections.filter(it => it.count != before.figure(it.year, it.measure))
  correct(changes)
  if changes.size <= 1 { toasts.show(wording.pasted(changes.size)) }
}

var before_paste = opening_scenario

action paste(corrections: List<Correction>) {
  restart if running

  @before_paste = newest()
  change_current(it => {
    for correction in corrections { it.correct(correction) }
  })

  after = @current
  if await offer_undo(wording.pasted(corrections.size)) {
    before = @before_paste
    change_current(it => it = undone(before, after, it))
  }
}

pub action reset() {
  restart if running

  // What these two offer to undo is about to be reset anyway.
  offer_own_order.stop()
  paste.stop()

  before = newest()
  change_current(it => it = opening_scenario)
  if await offer_undo(
    "The assumptions, order, stock on hand, costs, weights and source data were reset."
  ) {
    change_current(it => it = undone(before, opening_scenario, it))

    // If a later paste is undone too, it has to uncover her figures and not the invented ones.
    @before_paste = undone(before, opening_scenario, @before_paste)
  }
}

pub fn pin() {
  replace_pinned(@current, "The pinned scenario was replaced.")
}

pub fn unpin() { replace_pinned(none, "The scenario was unpinned.") }

action replace_pinned(next: Scenario?, notice: Text) {
  restart if running

  before = @saved.change(it => it.replace_pinned(next))
  if before is none { return }
  if await offer_undo(notice) { _ = @saved.change(it => it.replace_pinned(before)) }
}

pub fn swap_with_pinned() {
  withdraw_undo()
  @saved.change(it => it.swap())
}

// Returns true if the planner presses Undo while it's still safe.
fn offer_undo(notice: Str) -> Bool {
  offered_at = @withdrawals
  is_pressed = await race(
    () => await toasts.show_with_button(notice, "Undo"),
    () => {
      await until @withdrawals != offered_at
      false
    },
  )

  if not is_pressed { return false }

  // The news of another tab's change can come late.
  @saved.read_again()
  if @withdrawals == offered_at { return true }
  toasts.show("That can’t be undone now, since another tab has changed the plan.", kind: :warning)
  false
}

// After a swap or another tab's change, an Undo that's still on offer would overwrite the wrong
// scenario.
fn withdraw_undo() {
  @withdrawals += 1
  @dropped_order = none
}
