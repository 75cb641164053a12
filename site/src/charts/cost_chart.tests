import test_tabs { BrowserTab, css, open_tab }
import ../helpers { enter, enter_order }
import ./reading { position }

with test_tabs

fn nearest(value: F64) -> Int { value.round().to_int() else panic("a position is finite") }

// The order and the cost at a mark, on axes that end at 80,000 boards and £20m.
fn mark(tab: BrowserTab, name: Str) -> (Int, Int) {
  dot = "#figure-4 g.{name} circle"
  (
    nearest(position(tab, dot, "cx") * 800.0),
    nearest((100.0 - position(tab, dot, "cy")) * 200_000.0),
  )
}

test "the best value and her order are marked at their expected costs" {
  tab = open_tab("/")
  enter_order(tab, "50000")
  expect tab.texts(css("#figure-4 .year")) == ["0", "20,000", "40,000", "60,000", "80,000"]
  expect tab.texts(css("#figure-4 .tick")) == ["£0", "£5.0m", "£10.0m", "£15.0m", "£20.0m"]
  expect mark(tab, "best") == (57_289, 3_522_381) and mark(tab, "yours") == (50_000, 3_855_994)
  expect tab.texts(css("#figure-4 li"))
    == ["Best value: 57,289 boards, £3,522,381", "Your order: 50,000 boards, £3,855,994"]
}

test "the line runs from no order to the axis's end, and is lowest at the best value" {
  line = open_tab("/").attribute(css("#figure-4 polyline"), "points") else ""
  points = line.split(' ').list().map(it => it.split(',').list().filter_map(n => n.to_float()))
  expect points.size > 101 and points == points.sorted_by(it => it[0])

  // These are £15,857,650 with no order, and £4,566,421 with 80,000 boards.
  expect line.starts_with("0.000,20.712 ") and line.ends_with(" 100.000,77.168")
  expect points.max_by(it => it[1]) == [71.611, 82.388]
}

test "each axis writes its figures in one way" {
  tab = open_tab("/")
  enter(tab, "Stock on hand", "70000")
  expect tab.texts(css("#figure-4 .tick")) == ["£0", "£0.5m", "£1.0m", "£1.5m"]
  enter_order(tab, "1,200,000")
  expect tab.texts(css("#figure-4 .year")) == ["0", "0.5m", "1.0m", "1.5m"]
}

test "the axes reach her order however large it is, even when nothing else is worth trying" {
  tab = open_tab("/")
  enter(tab, "Stock on hand", "70000")
  expect tab.texts(css("#figure-4 .year")).last() == "100"
  enter_order(tab, "999,999,999")
  expect tab.texts(css("#figure-4 .year")).last() == "1.0bn"
  expect tab.texts(css("#figure-4 .tick")).last() == "£80.0bn"
  expect 99.9 < position(tab, "#figure-4 g.yours circle", "cx") <= 100.0
}
