import test_tabs { css, open_tab }
import ../helpers { retype, suggested }
import ./reading { bar, key_of, segment }

with test_tabs

const largest_batch = "41,200 installed in 2019"

test "selecting an installation year highlights its boilers and its share of demand" {
  tab = open_tab("/")
  tab.click(largest_batch)
  expect tab.is_visible("The 2019 boilers need 11,591 boards over the ten years, 18.3% of demand.")
  expect key_of(tab, 1).has("2019 boilers 37,230") and key_of(tab, 2).has("2019 boilers 223")

  // The batch has a segment in each of the 18 years from 2019 on, in two charts.
  expect tab.count(css("rect.chosen")) == 36
  expect tab.count(css("rect.chosen[data-batch='2019']")) == 36

  // At 14 years old, half of the batch is left, and 9% of those fail.
  (bottom, top) = bar(tab, 2, ".chosen[data-year='2033']")
  expect top - bottom == 1854
}

test "the selection stays, and its share follows the assumptions" {
  tab = open_tab("/")
  tab.click(largest_batch)
  tab.type("Wear sets in after", "16")
  expect tab.is_visible("The 2019 boilers need 1,730 boards over the ten years, 13.9% of demand.")
}

test "the selection stays when its batch is emptied, and when the scenarios are swapped" {
  tab = open_tab("/")
  tab.click(largest_batch)
  tab.click("Pin this scenario")
  retype(tab, "41,200", "0")
  expect suggested(tab) == "38,931 boards"
  expect tab.is_visible("The 2019 boilers need no boards over the ten years.")
  tab.click("Swap with pinned")
  expect tab.attribute(largest_batch, "aria-pressed") == "true"
  expect tab.is_visible("The 2019 boilers need 11,591 boards over the ten years, 18.3% of demand.")
}

test "a second click or Escape clears the selection" {
  tab = open_tab("/")
  tab.click(largest_batch)
  if each(true, false) { tab.click(largest_batch) } else { tab.press("escape") }
  expect tab.count(css(".chosen")) == 0
  expect tab.is_visible("Select a year to highlight its share of demand.")
}

test "clicking a segment of a chart selects its batch in place of the last" {
  tab = open_tab("/")
  tab.click("2,400 installed in 2012")
  tab.click(css("#figure-2 {segment(2033, 2019)}"))
  expect tab.attribute(largest_batch, "aria-pressed") == "true"
  expect tab.count(css("#batches [aria-pressed='true']")) == 1
}

test "the batches that have begun to wear are told from those that haven't" {
  tab = open_tab("/")
  expect tab.count(css("#batches .wearing")) == 6
  expect tab.texts(css("#batches footer span"))
    == ["Wearing by 2027: 38,941 in service", "Wear still to come: 181,233 in service"]
  tab.type("Wear sets in after", "7")
  expect tab.count(css("#batches .wearing")) == 8
}

test "the installation bars are in proportion" {
  heights = open_tab("/").bounding_boxes(css("#batches .bar")).map(box => box.height)

  // These are 2,400 and 22,800 boilers, against the 41,200 of 2019.
  expect [0, 5].map(i => (heights[i] / heights[7]).to_fixed(2)) == ["0.06", "0.55"]
}
