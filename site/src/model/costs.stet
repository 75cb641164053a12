// What boards and missed repairs cost.

// Its units are pence.
pub type Pounds = Decimal(2)

pub const highest_price: Pounds = 10_000

pub type Price = Pounds where 0 <= it <= highest_price

pub data Costs { ordered: Price = 40, refurbished: Price = 15, kept: Price = 2, unmet: Price = 250 }

pub table Cost | label: Str {
  ordered      | "Cost of a board ordered"
  refurbished  | "Cost of a refurbished arrival"
  kept         | "Cost of a board in closing stock"
  unmet        | "Cost of an unmet repair"
}

pub fn Costs.price(self, cost: Cost) -> Price {
  match cost {
    :ordered => @ordered
    :refurbished => @refurbished
    :kept => @kept
    :unmet => @unmet
  }
}

pub fn Costs.set(edit self, cost: Cost, price: Price) {
  claim every other: Cost {
    @price(other) == if other == cost { price } else { (old self).price(other) }
  }

  match cost {
    :ordered => @ordered = price
    :refurbished => @refurbished = price
    :kept => @kept = price
    :unmet => @unmet = price
  }
}
