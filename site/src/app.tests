import test_tabs { css, open_blank_tab, open_tab }

with test_tabs

test "the page fits a phone, a tablet and a small laptop" {
  set_time_limit(3m)
  tab = open_tab("/")
  tab.click("Pin this scenario")
  tab.click("41,200 installed in 2019")
  tab.type("Wear sets in after", "7")
  for width in [340, 390, 768, 900, 1160] {
    tab.resize(width, 800)
    expect not tab.overflows_horizontally(css("html"))
  }
}

test "a tap on a chart picks its year" {
  tab = open_blank_tab()
  tab.add_touch_screen()
  tab.visit("/")
  tab.tap("Year in the demand chart")
  expect tab.texts(css("#figure-1 .key strong")) == ["2024"]
}

test "clicking and typing at random breaks nothing" {
  set_time_limit(3m)
  tab = open_tab("/")
  tab.run_random_steps(80)
  expect tab.count(css(".plot")) == 3
}

test "on a narrow screen, the drawer doesn't hide the source data's current cell" {
  set_time_limit(3m)
  tab = open_tab("/")
  tab.resize(700, 600)
  tab.focus("Download as CSV")
  tab.press("tab")
  for _ in 0..14 { tab.press("down") }
  expect not tab.bounding_box(css("#source td", text: "2026"))
    .overlaps(tab.bounding_box(css("aside")))
}
