// Reads back every year of the three charts, and holds each mark against the model's figure.
import test_tabs { BrowserTab, css }
import ../samples { open_sample }
import ./reading { bar, dot, key_of, segment, value_at }

with test_tabs

fn axis_covers(tab: BrowserTab, figure: Int, values: [Int]) -> Bool {
  (low, high) = (value_at(tab, figure, 100.0), value_at(tab, figure, 0.0))
  values.all(value => low <= value <= high)
}

test "the bars and the pinned line give each year's boilers and demand" {
  set_time_limit(3m)
  (tab, current, pinned) = open_sample(each(0..3))
  for figure in [1, 2] {
    var drawn = List<Int>()
    for year in 2012..=2036 {
      totals = [current.scenario().fleet, pinned.scenario().fleet].map(fleet => if figure == 1 {
        fleet.in_service(year)
      } else {
        fleet.demand(year)
      })

      expect bar(tab, figure, segment(year, min(year, 2026))).1 == totals[0]
      expect dot(tab, figure, "pinned", year) == totals[1]
      drawn.push(max(totals[0], totals[1]))
    }

    expect axis_covers(tab, figure, drawn)
  }

  for i, sold in current.scenario().sales { expect dot(tab, 2, "sales", 2012 + i) == sold }
  for i, sold in current.trend { expect dot(tab, 2, "trend", 2027 + i) == sold }
  expect axis_covers(tab, 2, current.trend.map(sold => Int(sold)))
}

test "a highlighted batch's segments add up to the share that the page states" {
  set_time_limit(3m)
  (tab, current, _) = open_sample(each(0..3))
  batch = current.scenario().fleet.batches[5]
  tab.click("{batch.installed.with_commas()} installed in 2017")
  var highlighted = 0
  for year in 2027..=2036 {
    (bottom, top) = bar(tab, 2, ".chosen[data-year='{year}']")
    highlighted += top - bottom
  }

  percent = (100.0 * F64(highlighted) / F64(current.demand().sum())).to_fixed(1)
  expect tab.texts(css("#batches p")) == [
    "The 2017 boilers need {highlighted.with_commas()} boards over the ten years, {percent}% of demand.",
  ]
}

test "the stock chart and its key follow both ledgers" {
  set_time_limit(3m)
  (tab, current, pinned) = open_sample(each(0..3))
  (on_hand, order) = (current.scenario().on_hand, current.outcome.order)
  expect bar(tab, 3, ".on_hand[data-year]") == (0, on_hand)
  expect bar(tab, 3, ".order[data-year]") == (on_hand, on_hand + order)
  expect dot(tab, 3, "pinned", 2026) == pinned.scenario().on_hand + pinned.outcome.order
  for i, line in current.outcome.years {
    (in_year, other) = ("[data-year='{2027 + i}']", pinned.outcome.years[i])
    expect bar(tab, 3, ".refurbished{in_year}") == (line.opening, line.opening + line.arrivals)
    expect bar(tab, 3, ".issued{in_year}") == (line.closing, line.closing + line.issued)
    expect bar(tab, 3, ".stock{in_year}") == (0, line.closing)
    expect bar(tab, 3, ".unmet{in_year}") == (-line.unmet, 0)
    expect dot(tab, 3, "pinned", 2027 + i) == other.closing - other.unmet
    expect axis_covers(tab, 3, [line.opening, -line.unmet, other.opening, -other.unmet])
    expect key_of(tab, 3) == [
      "Refurbished {line.arrivals.with_commas()}",
      "Issued {line.issued.with_commas()}",
      "Closing stock {line.closing.with_commas()}",
      "Unmet {line.unmet.with_commas()}",
      "On hand {on_hand.with_commas()}",
      "Order {order.with_commas()}",
      "Pinned stock {other.closing.with_commas()}",
      "Pinned unmet {other.unmet.with_commas()}",
    ]
    tab.press_in("Year in the stock chart", "right")
  }
}
