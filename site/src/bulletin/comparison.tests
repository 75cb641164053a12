import random
import test_tabs { css, open_tab }
import ../helpers { cell, enter, paste_at_cursor, paste_onto, rows_of }
import ../model/scenario { opening_scenario }
import ../samples { open_plan, heaviest }

with test_tabs

test "shortages and leftovers are compared, and each order is tried on both scenarios" {
  tab = open_tab("/")
  expect tab.has_text(css("#comparison"), "Nothing is pinned yet.")
  tab.type("Size of the order", "50000")
  tab.click("Pin this scenario")
  tab.type("Failed boards sent back", "0")
  tab.type("Size of the order", "60000")

  expect rows_of(tab, "#bets") == [
    "Pinned order: 50,000 boards | 2,393 left over | 13,252 unmet from 2035",
    "Current order: 60,000 boards | 12,393 left over | 3,252 unmet from 2036",
  ]
  expect rows_of(tab, "#differences") == [
    "Boards needed | 63,252 | 63,252 | 0",
    "Suggested order | 47,607 | 63,252 | +15,645",
    "Your order | 50,000 | 60,000 | +10,000",
    "Repairs unmet | 0 | 3,252 | +3,252",
    "Boards left over | 2,393 | 0 | −2,393",
    "Expected cost | £3,855,994 | £4,956,422 | +£1,100,428",
    "Failed boards sent back | 70% | 0% | ",
  ]
}

test "an order can run short and still leave boards over, when refurbished ones come too late" {
  tab = open_tab("/")
  tab.type("Wear sets in after", "2")
  tab.type("Failed boards sent back", "100")
  tab.type("Returns that can be refurbished", "100")
  tab.type("Size of the order", "10000")
  tab.click("Pin this scenario")
  expect rows_of(tab, "#bets")[0].ends_with("| 37,322 unmet from 2027, and 1,972 left over")
}

test "boilers that are moved between years are listed under their unchanged total" {
  tab = open_tab("/")
  tab.click("Pin this scenario")
  paste_onto(tab, "2,400", "3600\n2400")
  rows = rows_of(tab, "#differences")
  expect rows[1] == "Suggested order | 47,607 | 47,574 | −33"
  expect rows[6..] == [
    "Boilers installed | 249,500 | 249,500 | 0",
    "Installed in 2012 | 2,400 | 3,600 | +1,200",
    "Installed in 2013 | 3,600 | 2,400 | −1,200",
  ]
}

test "whichever figures of the source data change, just those are listed, oldest first" {
  set_time_limit(3m)
  tab = open_tab("/")
  tab.click("Pin this scenario")
  pinned = tab.texts(css("#source td:is(:nth-child(2), :nth-child(3))"))
  tab.click(cell("2,400"))
  var rng = random.new(1)
  for odds in [1, 2, 2, 3, 5, 8, 15, 30] {
    var current = copy pinned
    for edit figure in current {
      if rng.below(odds) == 0 { figure = rng.below(50_000).with_commas() }
    }

    paste_at_cursor(tab, current.chunks(2).map(it => it.join("\t")).join("\n"))
    var expected = List<Text>()
    for column, (total, label) in [("Boilers installed", "Installed"), ("Boards sold", "Sold")] {
      for at in column..30 by 2 {
        if current[at] == pinned[at] { continue }
        if not expected.has(total) { expected.push(total) }
        expected.push("{label} in {2012 + at / 2} | {pinned[at]} | {current[at]} |")
      }
    }

    rows = rows_of(tab, "#differences")
    expect rows.size == 6 + expected.size
    for i, start in expected { expect rows[6 + i].starts_with(start) }
  }
}

test "stock on hand and a cost are listed, and each order takes the stock that it's tried with" {
  set_time_limit(3m)
  tab = open_tab("/")
  tab.click("Pin this scenario")
  enter(tab, "Stock on hand", "5000")
  enter(tab, "Cost of a board ordered", "42.55")
  for _ in 0..2 {
    // The exact costs are £4,013,315.50 and £3,921,963.35.
    expect rows_of(tab, "#differences")[5..] == [
      "Expected cost | £4,013,316 | £3,921,963 | −£91,352",
      "Stock on hand | 0 | 5,000 | +5,000",
      "Cost of a board ordered | £40 | £42.55 | +£2.55",
    ]
    expect rows_of(tab, "#bets") == [
      "Pinned order: 47,607 boards | 0 left over | 5,000 left over",
      "Current order: 42,607 boards | 5,000 unmet from 2036 | 0 left over",
    ]
    tab.reload()
  }
}

test "a cost and a weight that have fallen are listed after the expected cost" {
  tab = open_tab("/")
  tab.click("Pin this scenario")
  enter(tab, "Cost of a board ordered", "£39.05")
  enter(tab, "Weight of “Wear sets in sooner”", "0")
  expect rows_of(tab, "#differences")[5..] == [
    "Expected cost | £4,013,316 | £3,479,305 | −£534,011",
    "Cost of a board ordered | £40 | £39.05 | −£0.95",
    "Weight of “Wear sets in sooner” | 2 | 0 | −2",
  ]
}

test "every input is listed when they all differ, even a hidden variant's weight" {
  rows = rows_of(open_plan(heaviest, opening_scenario), "#differences")
  expect rows.size == 60 and rows[59].starts_with("Sold in 2026 |")
  expect rows[5].starts_with("Expected cost | £")
    and rows[14..21] == [
      "Stock on hand | 0 | 5,000,000 | +5,000,000",
      "Cost of a board ordered | £40 | £10,000 | +£9,960",
      "Cost of a refurbished arrival | £15 | £10,000 | +£9,985",
      "Cost of a board in closing stock | £2 | £10,000 | +£9,998",
      "Cost of an unmet repair | £250 | £10,000 | +£9,750",
      "Weight of “Current assumptions” | 4 | 10 | +6",
      "Weight of “Wear sets in sooner” | 2 | 10 | +8",
    ]
}

test "the largest figures stay inside the comparison and the costs' tables, each on one line" {
  set_time_limit(3m)
  tab = open_plan(heaviest, Scenario {
    ..opening_scenario,
    costs: heaviest.costs,
    order: heaviest.order,
  })

  for width in [340, 390, 600, 768, 900, 1366] {
    tab.resize(width, 800)
    for part in ["html", "#bets", "#differences", "#orders", "#futures > div"] {
      expect not tab.overflows_horizontally(css(part))
    }

    edge = tab.bounding_box(css("#comparison"))
    for box in tab.bounding_boxes(css("#differences td:not(:first-child) div")) {
      expect box.x + box.width <= edge.x + edge.width and box.height < 30.0
    }
  }
}

test "“Under a year” is compared by its name, and outlasts a reload, a reset's Undo and a swap" {
  set_time_limit(3m)
  turnaround = "Back in stock after"
  tab = open_tab("/")
  tab.click("Pin this scenario")
  tab.type(turnaround, "0")
  for _ in 0..2 {
    rows = rows_of(tab, "#differences")
    expect rows[1] == "Suggested order | 47,607 | 45,549 | −2,058"
    expect rows[6..] == ["Back in stock after | 1 year | Under a year | "]
    expect rows_of(tab, "#bets") == [
      "Pinned order: 47,607 boards | 0 left over | 2,058 left over",
      "Current order: 45,549 boards | 2,058 unmet from 2036 | 0 left over",
    ]
    tab.reload()
  }

  tab.click("Reset")
  expect tab.value(turnaround) == "1"
  tab.click("Undo")
  expect tab.value(turnaround) == "0"
  tab.click("Swap with pinned")
  tab.reload()
  expect rows_of(tab, "#differences")[6..] == ["Back in stock after | Under a year | 1 year | "]
}
