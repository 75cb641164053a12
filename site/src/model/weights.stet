// How much each future counts.
import ./futures { Future }
import ./variants { Variant }

pub const variant_count = 8

pub const most_weight = 10

pub type Weight = Int where 0 <= it <= most_weight

// The current assumptions always count, so there's always something to average.
pub data Weights { current: Weight = 4, variants: List<Weight> = [2, 2, 2, 2, 2, 2, 2, 2] }
  where current >= 1 and variants.size == variant_count

pub fn Weights.of_future(self, future: Future) -> Weight {
  match future {
    :current => @current
    :variant(variant) => @variants[Int(variant)]
  }
}

pub fn Weights.set(edit self, future: Future, weight: Weight) {
  require weight >= future.least_weight()
  claim every other: Future {
    @of_future(other) == if other == future { weight } else { (old self).of_future(other) }
  }

  match future {
    :current => @current = weight
    :variant(variant) => @variants[Int(variant)] = weight
  }
}

expect Variant.all.size == variant_count
