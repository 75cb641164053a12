// Reads back the bulletin's figures, and holds each against the model's.
import test_tabs { BrowserTab, css }
import ../model/fleet { YearlyFigure }
import ../model/levers { Lever }
import ../model/outcome { Outcome }
import ../model/projection { Projection }
import ../samples { open_sample }

with test_tabs

// The whole numbers in each element that matches, in order.
fn numbers(tab: BrowserTab, selector: Str) -> List<Int> {
  text = tab.texts(css(selector)).join(" ").replace(",", "").replace("−", "-").replace("£", "")
  text.words().list().filter_map(word => (word.strip_suffix(".") else word).to_int())
}

fn in_sentence(outcome: Outcome) -> List<Int> {
  year = outcome.first_short_year() else return [outcome.left_over()]
  [year, outcome.unmet()]
}

fn in_cell(outcome: Outcome) -> List<Int> {
  year = outcome.first_short_year() else return [outcome.left_over()]
  if outcome.left_over() == 0 { return [outcome.unmet(), year] }
  [outcome.unmet(), year, outcome.left_over()]
}

test "the main points and the order panel tell the four orders apart" {
  set_time_limit(3m)
  (tab, current, pinned) = open_sample(each(0..3))
  (suggested, from_sales, chosen) = (current.suggested_order, current.trend_order, current.outcome)

  points = numbers(tab, "#main-points dd")
  expect points[..6] == [
    suggested,
    2036,
    current.scenario.on_hand,
    current.demand.sum(),
    current.outcome_of(suggested).refurbished(),
    from_sales,
  ]
  expect points[6..] == in_sentence(current.outcome_of(from_sales)) + [current.best_value]

  expect numbers(tab, "#order b") == [suggested, from_sales, current.best_value]
  expect tab.value("Boards to order") == chosen.order.with_commas()
  expect numbers(tab, "#order dd")
    == [chosen.unmet(), pinned.outcome.unmet(), chosen.left_over(), pinned.outcome.left_over()]

  status = numbers(tab, "#pin p")
  expect status[0] == pinned.outcome.order
  expect status[1..] == in_sentence(current.outcome_of(pinned.outcome.order))

  tab.resize(390, 800)
  expect numbers(tab, "#drawer span") == [suggested]
}

test "the comparison keeps each scenario's figures in its own column" {
  set_time_limit(3m)
  (tab, current, pinned) = open_sample(each(0..3))
  for row, order in [pinned.outcome.order, current.outcome.order] {
    cell = "#bets tbody tr:nth-child({row + 1}) td:nth-child"
    expect numbers(tab, "{cell}(1)") == [order]
    expect numbers(tab, "{cell}(2)") == in_cell(pinned.outcome_of(order))
    expect numbers(tab, "{cell}(3)") == in_cell(current.outcome_of(order))
  }

  // The expected cost, eight sliders and 14 other inputs come between these and the source data.
  cell = "#differences tbody tr:is(:nth-child(-n+5), :nth-child(n+29)) td:nth-child"
  pairs = compared(pinned, current)
  expect numbers(tab, "{cell}(2)") == pairs.map(it => it.0)
  expect numbers(tab, "{cell}(3)") == pairs.map(it => it.1)
  expect numbers(tab, "{cell}(4)") == pairs.map(it => it.1 - it.0)
  expect numbers(tab, "#differences tbody tr:nth-child(14) td")
    == [pinned.scenario.refurbishment.turnaround, current.scenario.refurbishment.turnaround]
  expect numbers(tab, "#differences tbody tr:nth-child(6) td")[..2]
    == [pinned, current].map(it => it.prospects().cost.rounded())
}

fn compared(pinned: Projection, current: Projection) -> List<(Int, Int)> {
  var pairs: List<(Int, Int)> = [
    (pinned.demand.sum(), current.demand.sum()),
    (pinned.suggested_order, current.suggested_order),
    (pinned.outcome.order, current.outcome.order),
    (pinned.outcome.unmet(), current.outcome.unmet()),
    (pinned.outcome.left_over(), current.outcome.left_over()),
  ]
  for column in 0..2 {
    (was, now) = (source_columns(pinned)[column], source_columns(current)[column])
    pairs.push((was.sum(), now.sum()))
    for i in 0..15 {
      if was[i] != now[i] { pairs.push((was[i], now[i])) }
    }
  }

  pairs
}

fn source_columns(projection: Projection) -> List<List<YearlyFigure>> {
  [projection.scenario.fleet.batches.map(batch => batch.installed), projection.scenario.sales]
}

const variants: List<(Lever, Int)> = [
  (:wear_age, -2), (:wear_age, 2), (:worn_rate, 20), (:worn_rate, -20), (:median_life, 2),
  (:median_life, -2), (:success_rate, -20), (:success_rate, 20),
]

test "each variant has its own suggested order, and is tried with the planner's" {
  set_time_limit(3m)
  (tab, current, _) = open_sample(each(0..3))
  expect numbers(tab, "#variants > p") == [current.outcome.order]
  for row, (lever, shift) in variants {
    position = min(lever.position(current.scenario) + shift, lever.most)
    varied = Projection(lever.moved(current.scenario, position))
    cell = "#variants tbody tr:nth-child({row + 1}) td:nth-child"
    expect numbers(tab, "{cell}(2)") == [varied.suggested_order]
    expect numbers(tab, "{cell}(3)") == in_cell(varied.outcome_of(current.outcome.order))
  }
}

test "the ledger and its download are of the chosen order" {
  set_time_limit(3m)
  (tab, current, _) = open_sample(each(0..3))
  expect numbers(tab, "#ledger > p")[0] == current.outcome.order
  tab.click("Download as CSV")
  text = tab.downloads()[0].text()
  for i, year in current.outcome.years {
    row: List<Int> = [
      2027 + i,
      year.opening,
      year.arrivals,
      year.issued,
      year.closing,
      year.needed,
      year.unmet,
      year.returned,
    ]
    expect numbers(tab, "#ledger tbody tr:nth-child({i + 1}) td") == row
    expect text.lines()[i + 1] == row.map(it => "{it}").join(",")
  }
}

test "each order and each future is costed on the current scenario" {
  set_time_limit(3m)
  (tab, current, _) = open_sample(each(0..3))
  var orders: List<Int> = [current.suggested_order, current.trend_order, current.best_value]
  if current.scenario.order is :own(boards) { orders.push(boards) }
  expect tab.texts(css("#orders td:not(:first-child)")) == orders.flat_map(order => {
    it = current.futures.prospects_of(order)
    [
      order.with_commas(),
      "£{it.cost.rounded().with_commas()}",
      "{it.chance_of_lasting.rounded()}%",
      it.unmet.rounded().with_commas(),
      it.left_over.rounded().with_commas(),
    ]
  })

  for row, (lever, shift) in variants {
    position = min(lever.position(current.scenario) + shift, lever.most)
    varied = lever.moved(current.scenario, position)
    pence = Projection(varied).outcome_of(current.outcome.order).cost(current.scenario.costs)
    cells = "#futures tbody tr:nth-child({row + 2})"
    expect numbers(tab, "{cells} td")
      == [varied.fleet.demand(2026), varied.sales[14], (pence + 50) / 100]
    expect tab.value(css("{cells} input")) == "{current.scenario.weights.variants[row]}"
  }
}
