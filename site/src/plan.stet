// The scenario that the planner is working on.
import ./model/projection { Projection }
import ./model/scenario { principal }

pub var current = principal
pub live projected = Projection(@current)
