// The scenario that the planner is working on.
import ./model/levers { Lever }
import ./model/projection { Projection }
import ./model/scenario { principal }

pub var current = principal
pub live projected = Projection(@current)

pub fn move_lever(lever: Lever, position: Int) { @current = lever.moved(@current, position) }
