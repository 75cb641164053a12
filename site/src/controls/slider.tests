import test_tabs { BrowserTab, css, open_blank_tab }
import ../helpers { enter_order, open_phone, verdict }
import ../model/levers { Lever }

with test_tabs

const wear = "Wear sets in after"
const size = "Size of the order"

// How far along a slider the middle of its handle is, from 0 to 1.
fn handle_at(tab: BrowserTab, slider: Str, position: Int? = none) -> F64 {
  least = tab.attribute(slider, "min")?.to_float() else panic("a slider has two ends")
  most = tab.attribute(slider, "max")?.to_float() else panic("a slider has two ends")
  at = position.map(it => F64(it)) else (tab.value(slider).to_float() else panic("it's a number"))
  width = tab.bounding_box(slider).width
  (8.0 + (width - 16.0) * (at - least) / (most - least)) / width
}

// Touches a slider, moves by each of the steps in turn, and lifts. Returns true if that scrolled.
fn swipe(tab: BrowserTab, slider: Str, along: F64, steps: [(F64, F64)]) -> Bool {
  box = tab.bounding_box(slider)
  var x = box.width * along, y = box.height / 2.0
  tab.finger_down(slider, x, y)
  top = tab.bounding_box(slider).y
  for (right, down) in steps {
    x += right
    y += down
    tab.finger_move(slider, x, y)
  }

  tab.finger_up()
  tab.bounding_box(slider).y != top
}

const straight_up = [(0.0, -60.0)]

test "a swipe up from any slider in the drawer scrolls it, and a drag sideways moves the slider" {
  set_time_limit(3m)
  tab = open_phone()
  tab.tap(css("#drawer"))
  for lever in Lever.all {
    for along in [handle_at(tab, lever.label), 0.85] {
      tab.scroll_by(css(".levers"), 0.0, -1000.0)
      has_scrolled = swipe(tab, lever.label, along, straight_up)
      expect tab.is_visible("Suggested: 47,607") and tab.is_disabled("Reset")

      // The drawer may already be at its end when the last ones are in view.
      expect has_scrolled or lever is :return_rate | :success_rate | :turnaround
    }
  }

  tab.reload()
  tab.tap(css("#drawer"))
  expect tab.is_visible("Suggested: 47,607") and tab.is_disabled("Reset")

  box = tab.bounding_box(wear)
  tab.finger_down(wear, box.width * handle_at(tab, wear), box.height / 2.0)
  tab.finger_move(wear, box.width * handle_at(tab, wear, position: 14), box.height / 2.0)
  expect tab.is_visible("Suggested: 14,455")
  tab.finger_up()
  expect tab.value(wear) == "14" and tab.is_visible("Suggested: 14,455")
}

test "a swipe up from the order's slider scrolls the page, and keeps her order" {
  set_time_limit(3m)
  tab = open_phone()
  expect swipe(tab, size, 0.2, straight_up)
  expect tab.is_checked("The suggested order")
  enter_order(tab, "51,234")
  expect swipe(tab, size, 0.2, straight_up)
  for _ in 0..2 {
    expect tab.value("Boards to order") == "51,234" and tab.value(size) == "51234"
    expect verdict(tab) == ["0", "3,627"]
    tab.reload()
  }
}

// A browser scrolls for each of these. They're straight, slanted, all but diagonal, begun with a
// wobble, and bent sideways once the scrolling is under way.
const scrolls: List<List<(F64, F64)>> = [
  [(0.0, -60.0)],
  [(0.0, 60.0)],
  [(-35.0, 50.0)],
  [(39.0, -40.0)],
  [(-12.0, 0.0), (0.0, -60.0)],
  [(0.0, 40.0), (90.0, 0.0)],
]

// This fails if the page gains a slider that isn't listed.
fn sliders(tab: BrowserTab) -> List<Text> {
  in_drawer = tab.count(css("aside input[type='range']"))
  expect in_drawer == Lever.all.size and tab.count(css("input[type='range']")) == in_drawer + 1
  Lever.all.map(it => Text(it.label)) + [size]
}

test "no swipe that scrolls changes the plan, wherever it starts on any slider" {
  set_time_limit(5m)
  steps = scrolls[each(0..6)]
  tab = open_phone()

  // On a tablet there's room to swipe down from every slider.
  tab.resize(1300, 1000)
  enter_order(tab, "51234")
  saved = tab.stored(:local, "plan")
  for slider in sliders(tab) {
    position = tab.value(slider)
    for along in [handle_at(tab, slider), 0.8] {
      tab.scroll_by(css("#order h3"), 0.0, -1000.0)
      _ = swipe(tab, slider, along, steps)
      expect tab.stored(:local, "plan") == saved and tab.value(slider) == position
    }
  }
}

test "a tap or a sideways drag still moves any slider, and so do the keys and the mouse after a scroll" {
  set_time_limit(5m)
  way = each("tap", "drag", "key", "mouse")
  tab = open_phone()
  tab.tap(css("#drawer"))
  for slider in sliders(tab) {
    _ = swipe(tab, slider, 0.5, straight_up)
    saved = tab.stored(:local, "plan")
    match way {
      "tap" => _ = swipe(tab, slider, 0.995, [])
      "drag" => {
        start = handle_at(tab, slider)
        _ = swipe(tab, slider, start, [(tab.bounding_box(slider).width * (1.0 - start), -20.0)])
      }
      "key" => tab.press_in(slider, "end")
      else => {
        tab.point_at(slider, tab.bounding_box(slider).width - 2.0, 8.0)
        tab.pointer_down()
        tab.pointer_up()
      }
    }

    expect tab.value(slider) == tab.attribute(slider, "max")
    expect tab.stored(:local, "plan") != saved
  }
}

test "a touch that's interrupted before it has gone sideways changes nothing" {
  tab = open_phone()
  tab.finger_down(size, 40.0, 8.0)
  tab.cancel_touch()
  expect tab.is_checked("The suggested order") and tab.value(size) == "47607"
}
