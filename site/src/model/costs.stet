// What boards and missed repairs cost.
import ./sheet { read_number }

// Its units are pence.
pub type Pounds = Decimal(2)

pub type Price = Pounds where 0 <= it <= 10_000

pub data Costs { ordered: Price = 40, refurbished: Price = 15, kept: Price = 2, unmet: Price = 250 }

pub table Cost | label: Str {
  ordered      | "Cost of a board ordered"
  refurbished  | "Cost of a refurbished arrival"
  kept         | "Cost of a board in closing stock"
  unmet        | "Cost of an unmet repair"
}

pub fn Costs.price(self, cost: Cost) -> Price {
  match cost {
    :ordered => @ordered
    :refurbished => @refurbished
    :kept => @kept
    :unmet => @unmet
  }
}

pub fn Costs.set(edit self, cost: Cost, price: Price) {
  claim every other: Cost {
    @price(other) == if other == cost { price } else { (old self).price(other) }
  }

  match cost {
    :ordered => @ordered = price
    :refurbished => @refurbished = price
    :kept => @kept = price
    :unmet => @unmet = price
  }
}

// A price may have a pound sign and commas, as the page prints it. A part of a penny is refused.
pub fn read_price(text: Str) -> Price? {
  (pounds, pence) = (text.strip_prefix("£") else text).cut('.')
  digits = pence else ""
  if digits.size > 2 or not digits.bytes.all(it => it.is_digit()) { return none }
  if pounds.has('-') or (pounds.is_empty() and digits.is_empty()) { return none }
  whole = if pounds.is_empty() { 0 } else { try read_number(pounds) }
  Price.of(try Pounds.read("{whole}.{digits.pad_end(2, fill: '0')}"))
}

test "a price is read to the penny, with or without its sign and commas" {
  expect ["0", "40", "42.5", "£42.55", ".05", "7.", "£10,000.00"].map(it => read_price(it)?.units)
    == [0, 4000, 4250, 4255, 5, 700, 1_000_000]
}

test "anything else is refused" {
  for text in [
    "40.005", "-1", "-0.50", "10,000.01", "", "£", ".", "4,25", "1.-5", "1.2.", "1.e1", "1e3",
    "9223372036854775807",
  ] {
    expect read_price(text) is none
  }
}
