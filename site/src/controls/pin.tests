import test_tabs { css, open_tab }
import ../charts/reading { dot, key_of }
import ../helpers { verdict }

with test_tabs

test "a pinned scenario stays on all three charts while the current one changes" {
  tab = open_tab("/")
  tab.click("Past sales, extended")
  tab.click("Pin this scenario")
  tab.click("The suggested order")
  tab.type("Half are retired after", "10")

  expect dot(tab, 1, "pinned", 2036) == 89_195
  expect dot(tab, 2, "pinned", 2034) == 8334
  expect dot(tab, 3, "pinned", 2031) == 5378 and dot(tab, 3, "pinned", 2033) == -6275
  tab.press_in("Year in the stock chart", "end")
  expect key_of(tab, 1).has("Pinned 89,195") and key_of(tab, 2).has("Pinned 7,353")
  expect key_of(tab, 3)[4..] == ["Pinned stock 0", "Pinned unmet 7,309"]
  expect verdict(tab) == ["0", "Pinned: 29,686", "0", "Pinned: 0"]

  // The axes leave room for it.
  expect tab.texts(css("#figure-2 .tick")).last() == "10,000"
  expect tab.texts(css("#figure-3 .tick")).first() == "-10,000"
}

test "the pinned order is tried on the current assumptions" {
  tab = open_tab("/")
  tab.click("Pin this scenario")
  expect tab.is_disabled("Pin this scenario") and tab.is_disabled("Swap with pinned")
  tab.type("Failed boards sent back", "0")
  expect tab.texts(css("#pin p")) == [
    "On the current assumptions, the pinned order of 47,607 boards runs short in 2034, and leaves 15,645 repairs unmet.",
  ]
}

test "swapping twice loses neither scenario" {
  tab = open_tab("/")
  tab.click("Pin this scenario")
  tab.type("Wear sets in after", "7")
  tab.click("Swap with pinned")
  expect tab.value("Wear sets in after") == "9"
  tab.click("Swap with pinned")
  expect tab.value("Wear sets in after") == "7" and dot(tab, 2, "pinned", 2034) == 8334
}

test "unpinning takes the lines away, and keeps the current scenario" {
  tab = open_tab("/")
  tab.click("Pin this scenario")
  tab.type("Wear sets in after", "7")
  expect tab.count(css(".series.pinned circle")) == 25 + 25 + 11
  tab.click("Unpin")
  expect tab.count(css(".series.pinned circle")) == 0 and tab.value("Wear sets in after") == "7"
}

test "the pinned leftovers are shown beside the current ones" {
  tab = open_tab("/")
  tab.type("Size of the order", "50000")
  tab.click("Pin this scenario")
  tab.type("Size of the order", "48000")
  expect verdict(tab) == ["0", "Pinned: 0", "393", "Pinned: 2,393"]
}
