// Taking back one step, when the planner may have changed other things since.
import ./costs { Cost, Costs }
import ./curves { Failures }
import ./fleet { Fleet }
import ./futures { Future }
import ./levers { Lever }
import ./scenario { Scenario }
import ./stock { Refurbishment }
import ./weights { Weights, variant_count }
import ./years { PastYear, first_year, past_year_count }

// What becomes of `now`, if the step that led from `before` to `after` is taken back.
pub fn undone(before: Scenario, after: Scenario, now: Scenario) -> Scenario {
  claim never panics
  claim if now == after { result == before }

  // Nothing that she has entered since is lost, and every other figure goes back.
  claim every figure: Figure {
    if figure.agrees(now, after) {
      figure.agrees(result, before)
    } else {
      figure.agrees(result, now)
    }
  }

  versions = Versions { before, after, now: copy now }
  Scenario {
    fleet: Fleet {
      batches: List.filled_by(past_year_count, i => versions.pick(it => it.fleet.batches[i])),
      failures: Failures {
        early_rate: versions.pick(it => it.fleet.failures.early_rate),
        wear_age: versions.pick(it => it.fleet.failures.wear_age),
        wear_years: versions.pick(it => it.fleet.failures.wear_years),
        worn_rate: versions.pick(it => it.fleet.failures.worn_rate),
      },
      median_life: versions.pick(it => it.fleet.median_life),
    },
    sales: List.filled_by(past_year_count, i => versions.pick(it => it.sales[i])),
    refurbishment: Refurbishment {
      return_rate: versions.pick(it => it.refurbishment.return_rate),
      success_rate: versions.pick(it => it.refurbishment.success_rate),
      turnaround: versions.pick(it => it.refurbishment.turnaround),
    },
    order: versions.pick(it => it.order),
    on_hand: versions.pick(it => it.on_hand),
    costs: Costs {
      ordered: versions.pick(it => it.costs.ordered),
      refurbished: versions.pick(it => it.costs.refurbished),
      kept: versions.pick(it => it.costs.kept),
      unmet: versions.pick(it => it.costs.unmet),
    },
    weights: Weights {
      current: versions.pick(it => it.weights.current),
      variants: List.filled_by(variant_count, i => versions.pick(it => it.weights.variants[i])),
    },
  }
}

type Versions { before: Scenario, after: Scenario, now: Scenario }

fn Versions.pick<T: Equal + Copy + Owned>(self, figure: fn(Scenario) -> T) -> T {
  if figure(@now) == figure(@after) { figure(@before) } else { figure(@now) }
}

// Each thing in a scenario that can be changed by itself.
type Figure =
  | assumption(Lever)
  | installed(PastYear)
  | sold(PastYear)
  | order
  | on_hand
  | cost(Cost)
  | weight(Future)

spec fn Figure.agrees(self, a: Scenario, b: Scenario) -> Bool {
  match self {
    :assumption(lever) => lever.exact(a) == lever.exact(b)
    :installed(year) => a.fleet.batches[year - first_year] == b.fleet.batches[year - first_year]
    :sold(year) => a.sales[year - first_year] == b.sales[year - first_year]
    :order => a.order == b.order
    :on_hand => a.on_hand == b.on_hand
    :cost(cost) => a.costs.price(cost) == b.costs.price(cost)
    :weight(future) => a.weights.of_future(future) == b.weights.of_future(future)
  }
}
