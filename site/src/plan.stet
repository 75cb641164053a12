// The scenario that the planner is working on, and the one that she has pinned. Both are kept in
// the browser, and any step that throws one away offers to bring it back.
import json { Json }
import storage
import widgets/toasts
import ./model/fleet { YearlyFigure }
import ./model/levers { Lever }
import ./model/projection { Projection }
import ./model/scenario { OrderChoice, Scenario, principal }
import ./model/years { PastYear }

data Plan { current: Scenario, pinned: Scenario? = none }
Plan is Json

live saved = storage.slot("plan", Plan { current: principal })

pub live current = @saved.value.current
pub live projected = Projection(@current)
pub live pinned = @saved.value.pinned.map(it => Projection(it))
pub live is_pinned = @saved.value.pinned == @current
pub live is_untouched = @current == principal

pub fn move_lever(lever: Lever, position: Int) {
  @saved.change(it => it.current = lever.moved(it.current, position))
}

pub fn choose_order(order: OrderChoice) { @saved.change(it => it.current.order = order) }

pub fn record_year(year: PastYear, installed: YearlyFigure, sold: YearlyFigure) {
  @saved.change(it => it.current.record_year(year, installed, sold))
}

pub action reset() {
  restart if running

  before = @current
  @saved.change(it => it.current = principal)
  if await toasts.show_with_button("The assumptions, order and source data were reset.", "Undo") {
    @saved.change(it => it.current = before)
  }
}

pub fn pin() {
  replace_pinned(@current, "The pinned scenario was replaced.")
}

pub fn unpin() { replace_pinned(none, "The scenario was unpinned.") }

action replace_pinned(next: Scenario?, notice: Text) {
  restart if running

  before = @saved.change(it => replace(edit it.pinned, next))
  if before is none { return }
  if await toasts.show_with_button(notice, "Undo") { @saved.change(it => it.pinned = before) }
}

pub fn swap_with_pinned() {
  // After a swap, an Undo that's still on offer would overwrite the wrong scenario.
  reset.stop()
  replace_pinned.stop()
  @saved.change(it => {
    other = it.pinned else return
    it = Plan { current: other, pinned: it.current }
  })
}
