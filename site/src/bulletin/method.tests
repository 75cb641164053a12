import test_tabs { css, open_tab }
import ../helpers { open_under_a_year }
import ../samples { open_sample }

with test_tabs

test "the method quotes the assumptions as they stand" {
  tab = open_tab("/")
  tab.type("Back in stock after", "2")
  topics = tab.texts(css("#method dd"))
  expect topics[0].contains("gone after 14 years.")
  expect topics[1].contains("0.6% of boilers up to 9 years old")
  expect topics[1].contains("for 5 years, and then stays at 9.0%.")
  expect topics[2].contains("70% are sent back, and 40% of those return to stock 2 years later")
  expect topics[2].contains("At “Under a year”, they’d arrive in the year that they’re sent back")
}

test "the method describes refurbishment in under a year, when that's set" {
  tab = open_under_a_year()
  topic = tab.texts(css("#method dd"))[2]
  expect topic.contains(
    "40% of those return to stock in under a year. They arrive in the year that they’re sent back"
  )
  expect topic.contains("before 2027. A repair that") and not topic.contains("year begins")
}

test "the note on rounding says how far out a year's demand can be" {
  expect open_tab("/")
    .has_text(css("#method"), "rounded once, so its demand is within half a board")
}

test "a printout has the report, and not the sliders" {
  tab = open_tab("/")
  expect tab.is_visible("Wear sets in after")
  tab.set_printing(true)
  expect tab.is_visible("47,607 boards") and not tab.is_visible("Wear sets in after")
}

test "a printout gives the stock on hand, every cost and every weight, even a hidden one" {
  (tab, _, _) = open_sample(1)
  tab.type("Wear sets in after", "2")
  tab.set_printing(true)
  method = css("#method")
  expect tab.has_text(method, "There are 2,600 boards on hand.")
  expect tab.has_text(
    method,
    "£55 for each board ordered, £21.50 for each refurbished arrival, £3 for each board in each year’s closing stock and £180.01 for each unmet repair.",
  )
  expect tab.has_text(
    method,
    "Current assumptions 9; Wear sets in sooner 3 (hidden, so not counted); Wear sets in later 0; More worn boards fail 8;",
  )
  expect tab.has_text(method, "More returns can be refurbished 4.")
  expect tab.has_text(css("#costing"), "Only these orders are tried")
    and tab.is_visible(css("#figure-4"))
}
