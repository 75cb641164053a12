// Each kind of figure that can be typed or pasted has a reader, and the rule that a refusal quotes.
// A reader gives none for text that breaks its rule. The limits belong to the figures' types.
import ./costs { Pounds, Price, highest_price }
import ./fleet { YearlyFigure, largest_yearly_figure }
import ./futures { Future }
import ./scenario { OwnOrder }
import ./stock { OnHand, largest_order, most_on_hand }
import ./weights { Weight, most_weight }

pub const figure_rule = whole_number_rule(0, largest_yearly_figure)

pub fn read_figure(text: Str) -> YearlyFigure? { YearlyFigure.of(try read_number(text)) }

pub const order_rule = whole_number_rule(0, largest_order)

pub fn read_order(text: Str) -> OwnOrder? { OwnOrder.of(try read_number(text)) }

pub const on_hand_rule = whole_number_rule(0, most_on_hand)

pub fn read_on_hand(text: Str) -> OnHand? { OnHand.of(try read_number(text)) }

pub fn weight_rule(future: Future) -> Text { whole_number_rule(future.least_weight(), most_weight) }

pub fn read_weight(future: Future, text: Str) -> Weight? {
  weight = try Weight.of(try read_number(text))
  if weight < future.least_weight() { return none }
  weight
}

pub const price_rule =
  "must be from £0 to £{(highest_price.units / 100).with_commas()}, to the penny"

// A price may have a pound sign and commas, as the page prints it. A part of a penny is refused.
pub fn read_price(text: Str) -> Price? {
  (pounds, pence) = (text.strip_prefix("£") else text).cut('.')
  digits = pence else ""
  if digits.size > 2 or not digits.bytes.all(it => it.is_digit()) { return none }
  if pounds.has('-') or (pounds.is_empty() and digits.is_empty()) { return none }
  whole = if pounds.is_empty() { 0 } else { try read_number(pounds) }
  Price.of(try Pounds.read("{whole}.{digits.pad_end(2, fill: '0')}"))
}

fn whole_number_rule(least: Int, most: Int) -> Text {
  "must be a whole number from {least.with_commas()} to {most.with_commas()}"
}

// A number may have commas, as spreadsheets copy them, if they're in the right places.
fn read_number(text: Str) -> Int? {
  number = try text.replace(",", "").to_int()
  if text.has(',') and text != number.with_commas() { return none }
  number
}

test "a price is read to the penny, with or without its sign and commas" {
  expect ["0", "40", "42.5", "£42.55", ".05", "7.", "£10,000.00"].map(it => read_price(it)?.units)
    == [0, 4000, 4250, 4255, 5, 700, 1_000_000]
}

test "any other price is refused" {
  for text in [
    "40.005", "-1", "-0.50", "10,000.01", "", "£", ".", "4,25", "1.-5", "1.2.", "1.e1", "1e3",
    "9223372036854775807",
  ] {
    expect read_price(text) is none
  }
}
