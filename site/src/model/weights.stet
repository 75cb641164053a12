// The futures, and how much each counts.
import ./scenario { Scenario }
import ./variants { Variant }

pub type Future = current | variant(Variant)

pub const all_futures: List<Future> = [Future.current] + Variant.all.map(it => Future.variant(it))

pub const variant_count = 8

pub type Weight = Int where 0 <= it <= 10

// The current assumptions always count, so there's always something to average.
pub data Weights { current: Weight = 4, variants: List<Weight> = [2, 2, 2, 2, 2, 2, 2, 2] }
  where current >= 1 and variants.size == variant_count

pub fn Future.label(self) -> Str {
  match self {
    :current => "Current assumptions"
    :variant(variant) => variant.label
  }
}

pub fn Future.least_weight(self) -> Weight {
  if self is :current { 1 } else { 0 }
}

pub fn Weights.of_future(self, future: Future) -> Weight {
  match future {
    :current => @current
    :variant(variant) => @variants[Int(variant)]
  }
}

pub fn Weights.set(edit self, future: Future, weight: Weight) {
  require weight >= future.least_weight()
  claim every other: Future {
    @of_future(other) == if other == future { weight } else { (old self).of_future(other) }
  }

  match future {
    :current => @current = weight
    :variant(variant) => @variants[Int(variant)] = weight
  }
}

pub fn Future.is_shown(self, scenario: Scenario) -> Bool {
  match self {
    :current => true
    :variant(variant) => variant.can_move(scenario)
  }
}

pub fn Future.applied_to(self, scenario: Scenario) -> Scenario {
  match self {
    :current => scenario
    :variant(variant) => variant.applied_to(scenario)
  }
}

expect Variant.all.size == variant_count

pub proof fn each_future_is_listed_once(future: Future) {
  claim all_futures.count(it => it == future) == 1
}
