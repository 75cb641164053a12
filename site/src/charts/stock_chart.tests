import test_tabs { css, open_tab }
import ./reading { bar, position }

with test_tabs

test "the suggested order runs down to nothing in the last year" {
  tab = open_tab("/")
  expect tab.is_visible("Figure 3: Stock lasts, with none to spare")
  expect bar(tab, 3, ".order[data-year]") == (0, 47_607)
  expect bar(tab, 3, ".stock[data-year='2027']") == (0, 44_950)
  expect bar(tab, 3, ".refurbished[data-year='2028']") == (44_950, 44_950 + 743)
  expect bar(tab, 3, ".issued[data-year='2028']") == (42_244, 42_244 + 3449)
  expect bar(tab, 3, ".stock[data-year='2036']") == (0, 0)
  expect bar(tab, 3, ".unmet[data-year='2036']") == (0, 0)
}

test "a year's stock stands over its own label" {
  tab = open_tab("/")
  mark = "#figure-3 .stock[data-year='2031']"
  label = "#figure-3 .year:nth-child(6)"
  middle = position(tab, mark, "x") + position(tab, mark, "width") / 2.0
  expect tab.texts(css(label)) == ["2031"]
  expect middle.to_fixed(3) == position(tab, label, "x").to_fixed(3)
}
