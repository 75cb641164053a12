// The scenario that the planner is working on, and the one that she has pinned.
import json { Json }
import ./scenario { Scenario }

pub type Plan { pub readonly current: Scenario, pub readonly pinned: Scenario? = none }
  // A pinned scenario stays as it was pinned. A method that's added later has to prove this too.
  claim every method except [replace_pinned, swap] { identical(@pinned, old @pinned) }

pub Plan is Json

pub fn Plan.new(current: Scenario) -> Plan { Plan { current } }

pub fn Plan.change_current(edit self, change: fn(edit Scenario)) { change(edit @current) }

// Returns the scenario that was pinned before, if any.
pub fn Plan.replace_pinned(edit self, next: Scenario?) -> Scenario? {
  claim identical(@pinned, next) and identical(result, old @pinned)
  claim identical(@current, old @current)

  replace(edit @pinned, next)
}

pub fn Plan.swap(edit self) {
  claim match old @pinned {
    some(was_pinned) => identical(@current, was_pinned) and identical(@pinned, some(old @current))
    none => identical(self, old self)
  }

  other = @pinned else return
  self = Plan { current: other, pinned: @current }
}
