import test_tabs { css, open_tab }
import ../helpers { enter, enter_order, open_under_a_year, rows_of, three_orders }
import ../model/futures { all_futures }

with test_tabs

test "the table gives what's expected of three orders, and of her own once that's chosen" {
  tab = open_tab("/")
  expect tab.is_checked("The suggested order")
  expect rows_of(tab, "#orders") == [
    "Suggested order | 47,607 | £4,013,316 | 60% | 5,540 | 4,728",
    "From past sales | 24,186 | £8,678,837 | 0% | 29,678 | 0",
    "Best value order | 57,289 | £3,522,381 | 80% | 1,269 | 10,723",
  ]
  enter_order(tab, "50000")
  expect rows_of(tab, "#orders")[3..]
    == ["Your own figure | 50,000 | £3,855,994 | 60% | 4,339 | 6,164"]
  expect tab.has_text(css("#costing"), "Only these orders are tried")
}

test "the table allows for stock on hand" {
  tab = open_tab("/")
  enter(tab, "Stock on hand", "5000")
  expect rows_of(tab, "#orders")[2]
    == "Best value order | 52,289 | £3,322,381 | 80% | 1,269 | 10,723"
  enter(tab, "Stock on hand", "70000")
  expect rows_of(tab, "#orders") == ["Suggested order", "From past sales", "Best value order"].map(
    name => "{name} | 0 | £1,166,421 | 100% | 0 | 22,281"
  )
}

test "the costs move the best value, and never the suggested order" {
  set_time_limit(3m)
  tab = open_tab("/")
  enter(tab, "Cost of an unmet repair", "120")
  expect rows_of(tab, "#orders")[2]
    == "Best value order | 49,450 | £3,291,572 | 60% | 4,609 | 5,834"
  for (price, best) in [("£1,000", "66,825"), ("30", "0")] {
    enter(tab, "Cost of an unmet repair", price)
    expect three_orders(tab) == ["47,607", "24,186", best]
  }

  for cost in Cost.all { enter(tab, cost.label, "0") }
  expect three_orders(tab) == ["47,607", "24,186", "0"]
}

// Each is a field, its new price, and what the suggested order is then expected to cost.
const repricings = [
  ("Cost of a board ordered", "42.55", "£4,134,713"),
  ("Cost of a refurbished arrival", "9.10", "£4,046,140"),
  ("Cost of a board in closing stock", "0.05", "£3,559,641"),
  ("Cost of an unmet repair", "1,250", "£9,099,141"),
]

test "each field changes its own cost" {
  set_time_limit(3m)
  tab = open_tab("/")
  expect Cost.all.map(it => tab.value(it.label)) == ["£40", "£15", "£2", "£250"]
  for (label, price, expected) in repricings {
    enter(tab, label, price)
    expect tab.value(label) == "£{price}"
    expect rows_of(tab, "#orders")[0].starts_with("Suggested order | 47,607 | {expected} |")
  }
}

test "a cost that isn't allowed changes nothing, and the page says what is" {
  set_time_limit(3m)
  tab = open_tab("/")
  text = each("40.005", "-1", "10,000.01")
  enter(tab, "Cost of a board ordered", text)
  expect tab.has_text(
    css(".toast"),
    "Cost of a board ordered must be from £0 to £10,000, to the penny, and not “{text}”.",
  )
  expect tab.value("Cost of a board ordered") == "£40" and tab.is_disabled("Reset")
}

test "the largest stock, costs, weights and order are still exact to the pound" {
  set_time_limit(3m)
  tab = open_tab("/")
  enter(tab, "Stock on hand", "5,000,000")
  for cost in Cost.all { enter(tab, cost.label, "£10,000") }
  for future in all_futures { enter(tab, wording.weight_label(future), "10") }
  enter_order(tab, "999,999,999")
  rows = rows_of(tab, "#orders")
  expect rows[2].starts_with("Best value order | 0 |")
  expect rows[3]
    == "Your own figure | 999,999,999 | £110,497,807,583,333 | 100% | 0 | 1,004,952,268"
  expect tab.texts(css("#figure-4 .tick")).last() == "£150.0tn"
}

test "the best value allows for a turnaround of under a year, in the table and the chart" {
  tab = open_under_a_year()
  expect rows_of(tab, "#orders")[2].starts_with("Best value order | 56,516 | £3,502,197 | 90% |")
  expect tab.texts(css("#figure-4 li"))[0] == "Best value: 56,516 boards, £3,502,197"
}
