// The scenario that the planner is working on, and the one that she has pinned. Both are kept in
// the browser, and any step that throws one away offers to bring it back.
import storage
import widgets/toasts
import ./model/levers { Lever }
import ./model/pinning { Plan }
import ./model/projection { Projection }
import ./model/scenario { Correction, OrderChoice, Scenario, principal }
import ./model/undo { undone }

pub var changes_by_other_tabs = 0
live saved = storage.slot("plan", Plan(principal), on.outside_change: @changes_by_other_tabs += 1)

pub live current = @saved.value.current
pub live projected = Projection(@current)
pub live pinned = @saved.value.pinned.map(it => Projection(it))
pub live is_pinned = @saved.value.pinned == @current
pub live is_untouched = @current == principal

// Every edit has to go through here, where it can't reach the pinned scenario.
fn change_current(change: pure fn(edit Scenario)) { @saved.change(it => it.change_current(change)) }

pub fn move_lever(lever: Lever, position: Int) {
  change_current(it => it = lever.moved(it, position))
}

pub fn choose_order(order: OrderChoice) { change_current(it => it.order = order) }

pub fn correct(corrections: [Correction]) {
  change_current(it => {
    for correction in corrections { it.correct(correction) }
  })
}

pub action reset() {
  restart if running

  before = @current
  change_current(it => it = principal)
  if await toasts.show_with_button("The assumptions, order and source data were reset.", "Undo") {
    change_current(it => it = undone(before, principal, it))
  }
}

pub fn pin() {
  replace_pinned(@current, "The pinned scenario was replaced.")
}

pub fn unpin() { replace_pinned(none, "The scenario was unpinned.") }

action replace_pinned(next: Scenario?, notice: Text) {
  restart if running

  before = @saved.change(it => it.replace_pinned(next))
  if before is none { return }
  if await toasts.show_with_button(notice, "Undo") {
    _ = @saved.change(it => it.replace_pinned(before))
  }
}

pub fn swap_with_pinned() {
  withdraw_undo()
  @saved.change(it => it.swap())
}

// After a swap or another tab's change, an Undo that's still on offer would overwrite the wrong
// scenario.
pub fn withdraw_undo() {
  reset.stop()
  replace_pinned.stop()
}
