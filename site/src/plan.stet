// The scenario that the planner is working on.
import ./model/levers { Lever }
import ./model/projection { Projection }
import ./model/scenario { OrderChoice, principal }

pub var current = principal
pub live projected = Projection(@current)

pub fn move_lever(lever: Lever, position: Int) { @current = lever.moved(@current, position) }

pub fn choose_order(order: OrderChoice) { @current.order = order }
