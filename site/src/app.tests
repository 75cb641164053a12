import test_tabs { css, open_blank_tab, open_tab }
import ./helpers { cell, enter, rows_of, suggested, verdict }
import ./samples { open_sample }

with test_tabs

test "the example in README.md comes out as it's shown" {
  set_time_limit(3m)
  tab = open_tab("/")
  expect suggested(tab) == "47,607 boards"

  tab.click("Past sales, extended")
  expect tab.value("Boards to order") == "24,186" and verdict(tab) == ["29,686", "0"]
  expect tab.is_visible("Figure 3: Stock runs short in 2032")
  tab.click("The suggested order")

  tab.click("Pin this scenario")
  tab.type("Wear sets in after", "7")
  expect suggested(tab) == "66,825 boards"
  expect tab.has_text(css("#pin"), "runs short in 2033, and leaves 23,708 repairs unmet.")

  tab.click("Swap with pinned")
  enter(tab, "Stock on hand", "5,000")
  expect tab.value("Wear sets in after") == "9" and suggested(tab) == "42,607 boards"

  tab.click("Best value")
  expect tab.value("Boards to order") == "52,289"
  expect rows_of(tab, "#orders")[2].starts_with("Best value order | 52,289 | £3,322,381 | 80% |")
}

test "the page fits a phone, a tablet and a small laptop" {
  set_time_limit(3m)
  tab = open_tab("/")
  tab.click("Pin this scenario")
  tab.click("41,200 installed in 2019")
  tab.type("Wear sets in after", "7")
  for width in [340, 390, 768, 900, 1160, 1280] {
    tab.resize(width, 800)
    expect not tab.overflows_horizontally(css("html"))
  }
}

test "on a laptop, the first screen has all three charts and every slider" {
  set_time_limit(3m)
  tab = if each(true, false) { open_tab("/") } else { open_sample(0).0 }
  tab.resize(1366, 850)
  boxes = tab.bounding_boxes(css(".plot, input[type='range']"))
  expect boxes.size == 3 + 9
  for box in boxes { expect box.y > 0.0 and box.y + box.height <= 850.0 }
}

test "the years under Figures 1 and 2 have room between them" {
  set_time_limit(3m)
  tab = open_tab("/")
  for width in [360, 1280, 1366, 1440] {
    tab.resize(width, 850)
    for figure in 1..=2 {
      labels = css("#figure-{figure} .year")
      expect tab.texts(labels) == ["2012", "2018", "2024", "2030", "2036"]
      boxes = tab.bounding_boxes(labels)
      for i in 1..boxes.size { expect boxes[i].x - boxes[i - 1].x > 2.0 * boxes[i].width }
    }
  }
}

test "a tap on a chart picks its year" {
  tab = open_blank_tab()
  tab.add_touch_screen()
  tab.visit("/")
  tab.tap("Year in the demand chart")
  expect tab.texts(css("#figure-1 .key strong")) == ["2024"]
}

test "clicking and typing at random breaks nothing" {
  set_time_limit(3m)
  tab = open_tab("/")
  tab.run_random_steps(80)
  expect tab.count(css(".plot")) == 3
}

test "on a narrow screen, the drawer doesn't hide the source data's current cell" {
  set_time_limit(3m)
  tab = open_tab("/")
  tab.resize(700, 600)
  tab.focus("Download as CSV")
  tab.press("tab")
  for _ in 0..14 { tab.press("down") }
  expect not tab.bounding_box(cell("2026")).overlaps(tab.bounding_box(css("aside")))
}

test "whatever Tab reaches can be seen above the drawer, whether that's open or shut" {
  set_time_limit(5m)
  tab = open_tab("/")
  tab.resize(390, 700)
  if each(false, true) { tab.click(css("#drawer")) }
  tab.focus("5,600 installed in 2025")
  while not tab.is_focused("Print this bulletin") {
    tab.press("tab")
    current_cell = tab.attribute(css(":focus"), "aria-activedescendant")
    box = tab.bounding_box(css(current_cell.map(id => "[id='{id}']") else ":focus"))
    drawer_top = tab.bounding_box(css("aside")).y
    in_sight = min(box.y + box.height, drawer_top) - max(box.y, 0.0)

    // A chart or a table may be too tall to show whole.
    expect in_sight >= min(box.height, 30.0)
  }
}
