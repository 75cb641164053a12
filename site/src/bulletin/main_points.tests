import test_tabs { css, open_tab }
import ../helpers { open_under_a_year, suggested }

with test_tabs

test "the main points set the suggested order against one from past sales, and the best value" {
  expect open_tab("/").texts(css("#main-points dd")) == [
    "47,607 boards",
    "The smallest order that meets every repair to the end of 2036.",
    "63,252 repairs",
    "Refurbishment adds 15,645 boards to stock, if every repair is made.",
    "24,186 boards",
    "That runs short in 2032, and leaves 29,686 repairs unmet.",
    "57,289 boards",
    "The lowest expected cost of those tried. Its chance of lasting is 80%.",
  ]
}

test "at “Under a year”, more boards are refurbished in time, so both orders are smaller" {
  tab = open_under_a_year()
  expect suggested(tab) == "45,549 boards" and tab.texts(css("#best-value")) == ["56,516 boards"]
  expect tab.has_text(css("#main-points"), "Refurbishment adds 17,703 boards")
}
