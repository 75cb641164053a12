import test_tabs { css, open_tab }
import ../helpers { enter, open_under_a_year, suggested }

with test_tabs

// Each is a slider, where it's moved to, what it then says, and the order that follows.
const moves = [
  ("Young boards failing a year", "15", "1.5%", "53,638 boards"),
  ("Wear sets in after", "7", "7 years", "66,825 boards"),
  ("Failures then climb for", "1", "1 year", "67,271 boards"),
  ("Worn boards failing a year", "120", "12.0%", "62,131 boards"),
  ("Half are retired after", "10", "10 years", "21,877 boards"),
  ("Failed boards sent back", "95", "95%", "42,016 boards"),
  ("Returns that can be refurbished", "95", "95%", "26,088 boards"),
  ("Back in stock after", "3", "3 years", "52,170 boards"),
]

test "each slider changes its own assumption" {
  set_time_limit(3m)
  i = each(0..8)
  (label, position, setting, order) = moves[i]
  tab = open_tab("/")
  tab.type(label, position)
  expect tab.texts(css("aside label b"))[i] == setting
  expect suggested(tab) == order
}

test "every slider can go to both of its ends" {
  tab = open_tab("/")
  for lever in Lever.all { tab.type(lever.label, "{lever.least}") }
  expect suggested(tab) == "18,475 boards"
  for lever in Lever.all { tab.type(lever.label, "{lever.most}") }
  expect suggested(tab) == "27,506 boards"
}

test "the turnaround starts at 1 year, and has a step below that" {
  tab = open_tab("/")
  slider = "Back in stock after"
  expect tab.value(slider) == "1" and tab.attribute(slider, "min") == "0"
  tab.press_in(slider, "left")
  expect tab.texts(css("aside label b")).last() == "Under a year"
  expect tab.attribute(slider, "aria-valuetext") == "Under a year"
  expect suggested(tab) == "45,549 boards"
}

test "at “Under a year”, the suggested order still follows the stock on hand and the sliders" {
  set_time_limit(3m)
  tab = open_under_a_year()
  enter(tab, "Stock on hand", "5000")
  expect suggested(tab) == "40,549 boards"
  enter(tab, "Stock on hand", "0")
  tab.type("Wear sets in after", "8")
  expect suggested(tab) == "54,998 boards"
  tab.type("Wear sets in after", "9")
  tab.type("Returns that can be refurbished", "0")
  expect suggested(tab) == "63,252 boards"
}

test "the sketches follow the sliders" {
  tab = open_tab("/")
  tab.type("Wear sets in after", "4")
  tab.type("Half are retired after", "10")

  // A point is an age, and its distance below the top of the axis in tenths of a percent.
  expect tab.texts(css(".rates span")) == ["10%", "0", "100%", "0"]
  failing = tab.attribute(css("#failures polyline"), "points") else ""
  expect failing.contains(" 4,94.0 5,77.2 6,60.4 7,43.6 8,26.8 9,10.0 10,10.0 ")
  surviving = tab.attribute(css("#retirement polyline"), "points") else ""
  expect surviving.starts_with("0,0.0 ") and surviving.contains(" 10,500.0 ")
}

test "on a phone, the sliders are in a drawer that shows the answer" {
  tab = open_tab("/")
  tab.resize(390, 800)
  expect not tab.is_visible("Half are retired after")
  tab.click(css("#drawer"))
  expect tab.is_visible("Half are retired after")
  tab.type("Returns that can be refurbished", "0")
  expect tab.is_visible("Suggested: 63,252")
}
