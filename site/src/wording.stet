// The sentences that change with the figures.
import ./model/costs { Price }
import ./model/fleet { Batch }
import ./model/fraction { Fraction }
import ./model/futures { Future }
import ./model/levers { Lever }
import ./model/outcome { Outcome }
import ./model/projection { Projection }
import ./model/readers { figure_rule }
import ./model/scenario { Scenario }
import ./model/sheet { Refusal }
import ./model/years { first_year, order_year }

pub fn boards(count: Int) -> Text { counted(count, "board") }
pub fn repairs(count: Int) -> Text { counted(count, "repair") }

pub fn whole_pounds(amount: Fraction) -> Text { "£{amount.rounded().with_commas()}" }
pub fn whole_percent(share: Fraction) -> Text { "{share.rounded()}%" }

pub fn price(amount: Price) -> Text { pounds_and_pence(amount.units) }

// Pence are only given if there are some.
pub fn pounds_and_pence(in_pence: Int) -> Text {
  (pounds, pence) = (in_pence / 100, in_pence % 100)
  "£{pounds.with_commas()}{if pence == 0 { "" } else { ".{pence.zero_pad(2)}" }}"
}

fn counted(count: Int, noun: Str) -> Text {
  "{count.with_commas()} {noun}{if count == 1 { "" } else { "s" }}"
}

pub fn setting(lever: Lever, scenario: Scenario) -> Text {
  if lever == :turnaround and scenario.refurbishment.is_under_a_year() { return "Under a year" }
  position = lever.position(scenario)
  match lever.unit {
    :tenths => "{position / 10}.{position % 10}%"
    :percent => "{position}%"
    :years => counted(position, "year")
  }
}

pub fn batch_share(batch: Batch, projection: Projection) -> Text {
  needed = projection.shares()[batch.year - first_year]
  if needed == 0 {
    return "The {batch.year} boilers need no boards over the ten years."
  }

  percent = (100.0 * F64(needed) / F64(projection.demand().sum())).to_fixed(1)
  "The {batch.year} boilers need {boards(needed)} over the ten years, {percent}% of demand."
}

pub fn demand_headline(projection: Projection) -> Text {
  (year, needed) = projection.peak()
  if needed == 0 { return "No more boards are needed" }
  "Future demand peaks at {needed.with_commas()} in {year}"
}

pub fn stock_headline(outcome: Outcome) -> Text {
  if outcome.first_short_year() is some(year) { return "Stock runs short in {year}" }
  spare = if outcome.left_over() == 0 { "none" } else { outcome.left_over().with_commas() }
  "Stock lasts, with {spare} to spare"
}

// Finishes a sentence about an order.
pub fn fate(outcome: Outcome) -> Text {
  match outcome.first_short_year() {
    some(year) => "runs short in {year}, and leaves {repairs(outcome.unmet())} unmet"
    none => "lasts, and leaves {boards(outcome.left_over())} over"
  }
}

pub fn pasted(count: Int) -> Text { "The paste replaced {counted(count, "figure")}." }

pub fn weight_label(future: Future) -> Text { "Weight of “{future.label()}”" }

pub fn refused_entry(label: Str, entry: Str, rule: Str) -> Text {
  given = if entry.is_blank() { "blank" } else { quoted(entry.trim()) }
  "Nothing was changed. {label} {rule}, and not {given}."
}

pub fn refused_paste(refusal: Refusal, rows: [List<Text>]) -> Text {
  start = (rows[refusal.row].first() else "").trim()
  reason = match refusal.fault {
    :no_year if start.is_empty() => "the year is missing"
    :no_year => "{quoted(start)} isn’t a year from {first_year} to {order_year - 1}"
    :repeated(year) => "{year} is there twice"
    :too_wide(year) => "{year} has more columns than the source data"
    :bad_figure(year, :installed) => "the boilers installed in {year} {figure_rule}"
    :bad_figure(year, :sold) => "the boards sold in {year} {figure_rule}"
  }

  "Nothing was changed. Row {refusal.row + 1} of the paste: {reason}."
}

// A whole document may have been pasted by mistake.
fn quoted(text: Str) -> Text {
  shown = text.first_bytes(30)
  "“{shown}{if shown == text { "" } else { "…" }}”"
}

expect boards(1) == "1 board" and repairs(1200) == "1,200 repairs"
expect price(10_000) == "£10,000" and price(42.5) == "£42.50" and price(0.05) == "£0.05"
