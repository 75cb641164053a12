// Taking back one step, when the planner may have changed other things since.
import ./levers { Lever }
import ./scenario { Scenario }
import ./years { PastYear, first_year }

// What becomes of `now`, if the step that led from `before` to `after` is taken back.
pub fn undone(before: Scenario, after: Scenario, now: Scenario) -> Scenario {
  claim never panics
  claim if now == after { result == before }

  // Nothing that she has entered since is lost, and every other figure goes back.
  claim every figure: Figure {
    if figure.agrees(now, after) {
      figure.agrees(result, before)
    } else {
      figure.agrees(result, now)
    }
  }

  before
}

// Each thing in a scenario that can be changed by itself.
type Figure = assumption(Lever) | installed(PastYear) | sold(PastYear) | order

spec fn Figure.agrees(self, a: Scenario, b: Scenario) -> Bool {
  match self {
    :assumption(lever) => lever.exact(a) == lever.exact(b)
    :installed(year) => a.fleet.batches[year - first_year] == b.fleet.batches[year - first_year]
    :sold(year) => a.sales[year - first_year] == b.sales[year - first_year]
    :order => a.order == b.order
  }
}
