import random
import test_tabs { css, open_tab }
import ./rows { rows_of }

with test_tabs

test "shortages and leftovers are compared, and each order is tried on both scenarios" {
  tab = open_tab("/")
  expect tab.has_text(css("#comparison"), "Nothing is pinned yet.")
  tab.type("Size of the order", "50000")
  tab.click("Pin this scenario")
  tab.type("Failed boards sent back", "0")
  tab.type("Size of the order", "60000")

  expect rows_of(tab, "#bets") == [
    "Pinned order: 50,000 boards | 2,393 left over | 13,252 unmet from 2035",
    "Current order: 60,000 boards | 12,393 left over | 3,252 unmet from 2036",
  ]
  expect rows_of(tab, "#differences") == [
    "Boards needed | 63,252 | 63,252 | 0",
    "Suggested order | 47,607 | 63,252 | +15,645",
    "Your order | 50,000 | 60,000 | +10,000",
    "Repairs unmet | 0 | 3,252 | +3,252",
    "Boards left over | 2,393 | 0 | −2,393",
    "Failed boards sent back | 70% | 0% | ",
  ]
}

test "an order can run short and still leave boards over, when refurbished ones come too late" {
  tab = open_tab("/")
  tab.type("Wear sets in after", "2")
  tab.type("Failed boards sent back", "100")
  tab.type("Returns that can be refurbished", "100")
  tab.type("Size of the order", "10000")
  tab.click("Pin this scenario")
  expect rows_of(tab, "#bets")[0].ends_with("| 37,322 unmet from 2027, and 1,972 left over")
}

test "boilers that are moved between years are listed under their unchanged total" {
  tab = open_tab("/")
  tab.click("Pin this scenario")
  tab.click(css("#source td", text: "2,400"))
  tab.paste(css("#source [role='grid']"), "3600\n2400")
  rows = rows_of(tab, "#differences")
  expect rows[1] == "Suggested order | 47,607 | 47,574 | −33"
  expect rows[5..] == [
    "Boilers installed | 249,500 | 249,500 | 0",
    "Installed in 2012 | 2,400 | 3,600 | +1,200",
    "Installed in 2013 | 3,600 | 2,400 | −1,200",
  ]
}

test "whichever figures of the source data change, just those are listed, oldest first" {
  set_time_limit(3m)
  tab = open_tab("/")
  tab.click("Pin this scenario")
  pinned = tab.texts(css("#source td:is(:nth-child(2), :nth-child(3))"))
  tab.click(css("#source td", text: "2,400"))
  var rng = random.new(1)
  for odds in [1, 2, 2, 3, 5, 8, 15, 30] {
    var current = copy pinned
    for edit figure in current {
      if rng.below(odds) == 0 { figure = rng.below(50_000).with_commas() }
    }

    tab.paste(css("#source [role='grid']"), current.chunks(2).map(it => it.join("\t")).join("\n"))
    var expected = List<Text>()
    for column, (total, label) in [("Boilers installed", "Installed"), ("Boards sold", "Sold")] {
      for at in column..30 by 2 {
        if current[at] == pinned[at] { continue }
        if not expected.has(total) { expected.push(total) }
        expected.push("{label} in {2012 + at / 2} | {pinned[at]} | {current[at]} |")
      }
    }

    rows = rows_of(tab, "#differences")
    expect rows.size == 5 + expected.size
    for i, start in expected { expect rows[5 + i].starts_with(start) }
  }
}
