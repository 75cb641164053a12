import test_tabs { css, open_tab }
import ../helpers { enter, open_under_a_year }
import ./reading { bar, dot, key_of, position }

with test_tabs

test "the suggested order runs down to nothing in the last year" {
  tab = open_tab("/")
  expect tab.is_visible("Figure 3: Stock lasts, with none to spare")
  expect bar(tab, 3, ".order[data-year]") == (0, 47_607)
  expect bar(tab, 3, ".stock[data-year='2027']") == (0, 44_950)
  expect bar(tab, 3, ".refurbished[data-year='2028']") == (44_950, 44_950 + 743)
  expect bar(tab, 3, ".issued[data-year='2028']") == (42_244, 42_244 + 3449)
  expect bar(tab, 3, ".stock[data-year='2036']") == (0, 0)
  expect bar(tab, 3, ".unmet[data-year='2036']") == (0, 0)
}

test "a year's stock stands over its own label" {
  tab = open_tab("/")

  // With three charts abreast, only every other year is labeled.
  tab.resize(1200, 800)
  mark = "#figure-3 .stock[data-year='2031']"
  label = "#figure-3 .year:nth-child(6)"
  middle = position(tab, mark, "x") + position(tab, mark, "width") / 2.0
  expect tab.texts(css(label)) == ["2031"]
  expect middle.to_fixed(3) == position(tab, label, "x").to_fixed(3)
}

test "the order stands on the stock on hand, and a pinned line starts from the two together" {
  tab = open_tab("/")
  enter(tab, "Stock on hand", "5000")
  expect bar(tab, 3, ".on_hand[data-year]") == (0, 5000)
  expect bar(tab, 3, ".order[data-year]") == (5000, 47_607)
  expect key_of(tab, 3)[4..] == ["On hand 5,000", "Order 42,607"]
  expect tab.texts(css("#figure-3 .year")).first() == "Start"
  tab.click("Pin this scenario")
  expect dot(tab, 3, "pinned", 2026) == 47_607
}

test "at “Under a year”, the first year has arrivals too" {
  tab = open_under_a_year()
  expect bar(tab, 3, ".refurbished[data-year='2027']") == (45_549, 45_549 + 743)
  expect key_of(tab, 3) == ["Refurbished 743", "Issued 2,657", "Closing stock 43,635", "Unmet 0"]
}
