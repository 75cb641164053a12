// Reads back the bulletin's figures, and holds each against the model's.
import test_tabs { BrowserTab, css }
import ../model/costs { Cost }
import ../model/fleet { YearlyFigure }
import ../model/futures { all_futures }
import ../model/levers { Lever }
import ../model/outcome { Outcome }
import ../model/projection { Projection }
import ../samples { open_sample }

with test_tabs

// The whole numbers in each element that matches, in order.
fn numbers(tab: BrowserTab, selector: Str) -> List<Int> {
  text = tab.texts(css(selector)).join(" ").replace(",", "").replace("−", "-").replace("£", "")
  text.words().list().filter_map(word => (word.strip_suffix(".") else word).to_int())
}

fn in_sentence(outcome: Outcome) -> List<Int> {
  year = outcome.first_short_year() else return [outcome.left_over()]
  [year, outcome.unmet()]
}

fn in_cell(outcome: Outcome) -> List<Int> {
  year = outcome.first_short_year() else return [outcome.left_over()]
  if outcome.left_over() == 0 { return [outcome.unmet(), year] }
  [outcome.unmet(), year, outcome.left_over()]
}

test "the main points and the order panel tell the four orders apart" {
  set_time_limit(3m)
  (tab, current, pinned) = open_sample(each(0..3))
  (suggested, from_sales, chosen) =
    (current.suggested_order(), current.trend_order, current.outcome)

  points = numbers(tab, "#main-points dd")
  expect points[..6] == [
    suggested,
    2036,
    current.scenario().on_hand,
    current.demand().sum(),
    current.outcome_of(suggested).refurbished(),
    from_sales,
  ]
  expect points[6..] == in_sentence(current.outcome_of(from_sales)) + [current.best_value]

  expect numbers(tab, "#order b") == [suggested, from_sales, current.best_value]
  expect tab.value("Boards to order") == chosen.order.with_commas()
  expect numbers(tab, "#order dd")
    == [chosen.unmet(), pinned.outcome.unmet(), chosen.left_over(), pinned.outcome.left_over()]

  status = numbers(tab, "#pin p")
  expect status[0] == pinned.outcome.order
  expect status[1..] == in_sentence(current.outcome_of(pinned.outcome.order))

  tab.resize(390, 800)
  expect numbers(tab, "#drawer span") == [suggested]
}

test "the comparison keeps each scenario's figures in its own column" {
  set_time_limit(3m)
  (tab, current, pinned) = open_sample(each(0..3))
  for row, order in [pinned.outcome.order, current.outcome.order] {
    cell = "#bets tbody tr:nth-child({row + 1}) td:nth-child"
    expect numbers(tab, "{cell}(1)") == [order]
    expect numbers(tab, "{cell}(2)") == in_cell(pinned.outcome_of(order))
    expect numbers(tab, "{cell}(3)") == in_cell(current.outcome_of(order))
  }

  (results, source_data) = (results_of(pinned, current), source_data_of(pinned, current))
  expect tab.texts(css(measures))
    == results.map(it => it.measure)
      + ["Expected cost"]
      + input_labels()
      + source_data.map(it => it.measure)
  for row in results + source_data {
    expect difference(tab, row.measure) == [row.was, row.now, row.now - row.was]
  }

  expect difference(tab, "Back in stock after")
    == [pinned.scenario().refurbishment.turnaround, current.scenario().refurbishment.turnaround]
  expect difference(tab, "Expected cost")[..2]
    == [pinned, current].map(it => it.prospects().cost.rounded())
}

const measures = "#differences td:first-child"

// The numbers in the comparison's row for a measure.
fn difference(tab: BrowserTab, measure: Str) -> List<Int> {
  at = tab.texts(css(measures)).find(measure) else panic("the comparison has no such row")
  numbers(tab, "#differences tbody tr:nth-child({at + 1}) td:not(:first-child)")
}

data Compared { measure: Text, was: Int, now: Int }

fn compared(measure: Str, was: Int, now: Int) -> Compared { Compared { measure, was, now } }

fn results_of(pinned: Projection, current: Projection) -> List<Compared> {
  [
    compared("Boards needed", pinned.demand().sum(), current.demand().sum()),
    compared("Suggested order", pinned.suggested_order(), current.suggested_order()),
    compared("Your order", pinned.outcome.order, current.outcome.order),
    compared("Repairs unmet", pinned.outcome.unmet(), current.outcome.unmet()),
    compared("Boards left over", pinned.outcome.left_over(), current.outcome.left_over()),
  ]
}

// The samples differ in every one of these.
fn input_labels() -> List<Text> {
  Lever.all.map(it => Text(it.label))
    + ["Stock on hand"]
    + Cost.all.map(it => Text(it.label))
    + all_futures.map(it => "Weight of “{it.label()}”")
}

fn source_data_of(pinned: Projection, current: Projection) -> List<Compared> {
  var rows = List<Compared>()
  for column, (total, label) in [("Boilers installed", "Installed"), ("Boards sold", "Sold")] {
    (was, now) = (source_columns(pinned)[column], source_columns(current)[column])
    rows.push(compared(total, was.sum(), now.sum()))
    for i in 0..15 {
      if was[i] != now[i] { rows.push(compared("{label} in {2012 + i}", was[i], now[i])) }
    }
  }

  rows
}

fn source_columns(projection: Projection) -> List<List<YearlyFigure>> {
  [projection.scenario().fleet.batches.map(batch => batch.installed), projection.scenario().sales]
}

const variants: List<(Lever, Int)> = [
  (:wear_age, -2), (:wear_age, 2), (:worn_rate, 20), (:worn_rate, -20), (:median_life, 2),
  (:median_life, -2), (:success_rate, -20), (:success_rate, 20),
]

test "each variant has its own suggested order, and is tried with the planner's" {
  set_time_limit(3m)
  (tab, current, _) = open_sample(each(0..3))
  expect numbers(tab, "#variants > p") == [current.outcome.order]
  for row, (lever, shift) in variants {
    position = min(lever.position(current.scenario()) + shift, lever.most)
    varied = Projection(lever.moved(current.scenario(), position))
    cell = "#variants tbody tr:nth-child({row + 1}) td:nth-child"
    expect numbers(tab, "{cell}(2)") == [varied.suggested_order()]
    expect numbers(tab, "{cell}(3)") == in_cell(varied.outcome_of(current.outcome.order))
  }
}

test "the ledger and its download are of the chosen order" {
  set_time_limit(3m)
  (tab, current, _) = open_sample(each(0..3))
  expect numbers(tab, "#ledger > p")[0] == current.outcome.order
  tab.click("Download as CSV")
  text = tab.downloads()[0].text()
  for i, year in current.outcome.years {
    row: List<Int> = [
      2027 + i,
      year.opening,
      year.arrivals,
      year.issued,
      year.closing,
      year.needed,
      year.unmet,
      year.returned,
    ]
    expect numbers(tab, "#ledger tbody tr:nth-child({i + 1}) td") == row
    expect text.lines()[i + 1] == row.map(it => "{it}").join(",")
  }
}

test "each order and each future is costed on the current scenario" {
  set_time_limit(3m)
  (tab, current, _) = open_sample(each(0..3))
  var orders: List<Int> = [current.suggested_order(), current.trend_order, current.best_value]
  if current.scenario().order is :own(boards) { orders.push(boards) }
  expect tab.texts(css("#orders td:not(:first-child)")) == orders.flat_map(order => {
    it = current.prospects_of(order)
    [
      order.with_commas(),
      "£{it.cost.rounded().with_commas()}",
      "{it.chance_of_lasting.rounded()}%",
      it.unmet.rounded().with_commas(),
      it.left_over.rounded().with_commas(),
    ]
  })

  for row, (lever, shift) in variants {
    position = min(lever.position(current.scenario()) + shift, lever.most)
    varied = lever.moved(current.scenario(), position)
    pence = Projection(varied).outcome_of(current.outcome.order).cost(current.scenario().costs)
    cells = "#futures tbody tr:nth-child({row + 2})"
    expect numbers(tab, "{cells} td")
      == [varied.fleet.demand(2026), varied.sales[14], (pence + 50) / 100]
    expect tab.value(css("{cells} input")) == "{current.scenario().weights.variants[row]}"
  }
}
