// In the opening scenario many figures coincide, such as the chosen order and the suggested one,
// so a view can show the wrong one unnoticed. These scenarios differ from each other in everything.
import json
import test_tabs { BrowserTab, open_blank_tab }
import ./model/costs { Costs }
import ./model/curves { Failures }
import ./model/fleet { Batch, Fleet }
import ./model/projection { Projection }
import ./model/scenario { Scenario }
import ./model/stock { Refurbishment }
import ./model/weights { Weights }

const short_then_over = Scenario {
  fleet: Fleet {
    batches: List.filled_by(15, i => Batch { year: 2012 + i, installed: 30_000 - 1900 * i }),
    failures: Failures { early_rate: 1.1, wear_age: 5, wear_years: 2, worn_rate: 14 },
    median_life: 11,
  },
  sales: List.filled_by(15, i => 9000 - 130 * i),
  refurbishment: Refurbishment { return_rate: 100, success_rate: 99, turnaround: 1 },
  order: :own(8000),
  on_hand: 150,
  costs: Costs { ordered: 31.99, refurbished: 7, kept: 0.35, unmet: 410 },
  weights: Weights { current: 1, variants: [0, 1, 2, 3, 4, 5, 6, 7] },
}

const on_past_sales = Scenario {
  fleet: Fleet {
    batches: List.filled_by(15, i => Batch { year: 2012 + i, installed: 20_000 + 3100 * i }),
    failures: Failures { early_rate: 0.3, wear_age: 11, wear_years: 7, worn_rate: 8.5 },
    median_life: 20,
  },
  sales: List.filled_by(15, i => 23 * i * i),
  refurbishment: Refurbishment { return_rate: 55, success_rate: 35, turnaround: 3 },
  order: :trend,
  on_hand: 2600,
  costs: Costs { ordered: 55, refurbished: 21.5, kept: 3, unmet: 180.01 },
  weights: Weights { current: 9, variants: [3, 0, 8, 1, 10, 2, 5, 4] },
}

const generous = Scenario {
  fleet: Fleet {
    batches: List.filled_by(15, i => Batch { year: 2012 + i, installed: 1700 * (i % 4) }),
    failures: Failures { early_rate: 2.4, wear_age: 8, wear_years: 4, worn_rate: 21 },
    median_life: 16,
  },
  sales: List.filled_by(15, i => 400 + 90 * (i % 3)),
  refurbishment: Refurbishment { return_rate: 80, success_rate: 60, turnaround: 2 },
  order: :own(25_000),
  on_hand: 975,
  costs: Costs { ordered: 12, refurbished: 0, kept: 1.1, unmet: 95 },
  weights: Weights { current: 6, variants: [7, 9, 0, 5, 1, 8, 3, 10] },
}

// This gives about the largest figures that the page can show.
pub const heaviest = Scenario {
  fleet: Fleet {
    batches: List.filled_by(15, i => Batch { year: 2012 + i, installed: 5_000_000 }),
    failures: Failures { early_rate: 3, wear_age: 2, wear_years: 1, worn_rate: 25 },
    median_life: 24,
  },
  sales: List.filled_by(15, i => 5_000_000),
  refurbishment: Refurbishment { return_rate: 5, success_rate: 100, turnaround: 3 },
  order: :own(999_999_999),
  on_hand: 5_000_000,
  costs: Costs { ordered: 10_000, refurbished: 10_000, kept: 10_000, unmet: 10_000 },
  weights: Weights { current: 10, variants: [10, 10, 10, 10, 10, 10, 10, 10] },
}

const samples = [short_then_over, on_past_sales, generous]

// Opens the page on sample 0, 1 or 2, with the next one pinned. It returns the tab, and the model's
// projections of the current scenario and the pinned one.
pub fn open_sample(number: Int) -> (BrowserTab, Projection, Projection) {
  (current, pinned) = (samples[number], samples[(number + 1) % samples.size])
  (open_plan(current, pinned), Projection(current), Projection(pinned))
}

pub fn open_plan(current: Scenario, pinned: Scenario) -> BrowserTab {
  tab = open_blank_tab()
  tab.store(
    :local,
    "plan",
    "\{\"current\":{json.encode(current)},\"pinned\":{json.encode(pinned)}}",
  )
  tab.visit("/")
  tab
}

test "one sample's order is both short and over, one's is short, and one's is over" {
  outcomes = samples.map(it => Projection(it).outcome)
  expect outcomes.map(it => it.unmet() > 0) == [true, true, false]
  expect outcomes.map(it => it.left_over() > 0) == [true, false, true]
}
