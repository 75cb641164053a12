import test_tabs { css, open_tab }
import ./reading { bar, position, segment }

with test_tabs

test "each year's bar stacks the batches that are still in service" {
  tab = open_tab("/")
  expect tab.is_visible("Figure 1: The fleet is down to 89,195 by 2036")
  expect bar(tab, 1, segment(2013, 2013)) == (2399, 5999)
  expect bar(tab, 1, segment(2026, 2012)) == (0, 1200)
  expect bar(tab, 1, segment(2036, 2026)).1 == 89_195
  expect tab.count(css("#figure-1 rect[data-year='2014']")) == 3
}

test "a bar stands over its own year's label" {
  tab = open_tab("/")
  mark = "#figure-1 {segment(2024, 2019)}"
  middle = position(tab, mark, "x") + position(tab, mark, "width") / 2.0
  expect middle.to_fixed(3) == "50.000"
  expect tab.attribute(css("#figure-1 .year", text: "2024"), "x") == "50%"
}
