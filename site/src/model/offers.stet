// The Undos that are on offer, what each puts back, and what ends it.
import ./scenario { OwnOrder, Scenario, opening_scenario }
import ./undo { undone }

// Whatever offers an Undo or ends one. Any other edit, even a paste of one figure, does neither.
pub type Step =
  | choose_own_order
  | drop_own_order(OwnOrder)
  | paste(before: Scenario, after: Scenario)
  | reset(before: Scenario)
  | pin_or_unpin
  | swap
  | change_in_another_tab

// Whether a step ends the Undo of an earlier one, which otherwise lasts as long as its notice.
// - After a swap or another tab's change, any Undo would overwrite the wrong scenario.
// - A dropped figure stays on offer while she tries the other orders, until she has a new one.
// - A reset throws away whatever the Undo of a dropped figure or a paste would bring back.
table ends(step: Step, earlier: Step) -> Bool {
  :swap or :change_in_another_tab         | _                  => true
  :choose_own_order or :drop_own_order(_) | :drop_own_order(_) => true
  :paste(_, _)                            | :paste(_, _)       => true
  :reset(_)                               | :drop_own_order(_) or :paste(_, _) or :reset(_) => true
  :pin_or_unpin                           | :pin_or_unpin      => true
  _                                       | _                  => false
}

// Puts back what this step changed in the current scenario.
pub fn Step.undo(self, edit current: Scenario) {
  match self {
    :drop_own_order(count) => current.order = :own(count)
    :paste(before, after) => current = undone(before, after, current)
    :reset(before) => current = undone(before, opening_scenario, current)
    else => {}
  }
}

// The steps that can still be undone, each under the number that its offer was given.
pub type Offers { steps: Map<Int, Step> = Map(), latest: Int = 0 }

pub fn Offers.new() -> Offers { Offers {} }

// For a step that offers no Undo of its own.
pub fn Offers.end_for(edit self, step: Step) {
  @steps.retain((_, earlier) => not ends(step, earlier))
}

// For a step that does. Returns the offer's number.
pub fn Offers.open(edit self, step: Step) -> Int {
  @end_for(step)
  @latest += 1
  @steps[@latest] = step
  @latest
}

pub fn Offers.is_open(self, number: Int) -> Bool { @steps.has(number) }

pub fn Offers.close(edit self, number: Int) { _ = @steps.swap_remove(number) }

// Closes the offer, and returns the step to undo, or none if the offer had already ended.
pub fn Offers.accept(edit self, number: Int) -> Step? {
  step = try @steps.swap_remove(number)

  // If a paste since the reset is undone too, it has to uncover her figures, not the invented ones.
  if step is :reset(_) {
    for _, edit later in @steps {
      if edit later is :paste(before, _) { step.undo(edit before) }
    }
  }

  step
}

// The planner's own figure, if its Undo is on offer.
pub fn Offers.dropped_order(self) -> OwnOrder? {
  for _, step in @steps {
    if step is :drop_own_order(count) { return count }
  }

  none
}
