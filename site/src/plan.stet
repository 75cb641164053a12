// The scenario that the planner is working on, and the one that she has pinned.
import ./model/fleet { YearlyFigure }
import ./model/levers { Lever }
import ./model/projection { Projection }
import ./model/scenario { OrderChoice, Scenario, principal }
import ./model/years { PastYear }

pub var current = principal
pub live projected = Projection(@current)

pub fn move_lever(lever: Lever, position: Int) { @current = lever.moved(@current, position) }

pub fn choose_order(order: OrderChoice) { @current.order = order }

pub fn record_year(year: PastYear, installed: YearlyFigure, sold: YearlyFigure) {
  @current.record_year(year, installed, sold)
}

var pinned_scenario: Scenario? = none
pub live pinned = @pinned_scenario.map(it => Projection(it))
pub live is_pinned = @pinned_scenario == @current

pub fn pin() { @pinned_scenario = @current }
pub fn unpin() { @pinned_scenario = none }

pub fn swap_with_pinned() {
  other = @pinned_scenario else return
  (@current, @pinned_scenario) = (other, some(@current))
}
