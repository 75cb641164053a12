import test_tabs { css, open_tab }
import ./rows { rows_of }

with test_tabs

test "shortages and leftovers are compared, and each order is tried on both scenarios" {
  tab = open_tab("/")
  expect tab.has_text(css("#comparison"), "Nothing is pinned yet.")
  tab.type("Size of the order", "50000")
  tab.click("Pin this scenario")
  tab.type("Failed boards sent back", "0")
  tab.type("Size of the order", "60000")

  expect rows_of(tab, "#bets") == [
    "Pinned order: 50,000 boards | 2,627 left over | 12,932 unmet from 2035",
    "Current order: 60,000 boards | 12,627 left over | 2,932 unmet from 2036",
  ]
  expect rows_of(tab, "#differences") == [
    "Boards needed | 62,932 | 62,932 | 0",
    "Suggested order | 47,373 | 62,932 | +15,559",
    "Your order | 50,000 | 60,000 | +10,000",
    "Repairs unmet | 0 | 2,932 | +2,932",
    "Boards left over | 2,627 | 0 | −2,627",
    "Failed boards sent back | 70% | 0% | ",
  ]
}

test "an order can run short and still leave boards over, when refurbished ones come too late" {
  tab = open_tab("/")
  tab.type("Wear sets in after", "2")
  tab.type("Failed boards sent back", "100")
  tab.type("Returns that can be refurbished", "100")
  tab.type("Size of the order", "10000")
  tab.click("Pin this scenario")
  expect rows_of(tab, "#bets")[0].ends_with("| 37,253 unmet from 2027, and 1,974 left over")
}
