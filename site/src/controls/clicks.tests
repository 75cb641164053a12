import test_tabs { BrowserTab, css, open_blank_tab, open_tab }
import ../helpers { cell, enter, open_phone, rows_of, suggested }

with test_tabs

// Presses and releases the mouse without moving it, whatever the page does in between.
fn click_still(tab: BrowserTab, target: Str) {
  tab.hover(target)
  tab.pointer_down()
  tab.pointer_up()
}

// Unlike `tap`, this can land on a button that's still disabled.
fn touch(tab: BrowserTab, target: Str) {
  tab.hover(target)
  (box, panel) = (tab.bounding_box(target), tab.bounding_box(css("#order")))
  (x, y) = (box.x - panel.x + box.width / 2.0, box.y - panel.y + box.height / 2.0)
  tab.finger_down(css("#order"), x, y)
  tab.finger_up()
}

test "a click straight after typing a stock on hand takes it, and then pins, swaps or chooses" {
  set_time_limit(3m)
  (width, height) = each((1280, 720), (1366, 850), (1920, 1080))
  tab = open_tab("/")
  tab.resize(width, height)
  tab.type("Stock on hand", "5000")
  click_still(tab, "Pin this scenario")
  expect tab.is_visible("Pinned. Now change an assumption or the order.")
  expect tab.value("Stock on hand") == "5,000" and tab.value("Boards to order") == "42,607"

  tab.type("Stock on hand", "0")
  click_still(tab, "Swap with pinned")
  expect tab.value("Stock on hand") == "5,000"
  expect rows_of(tab, "#differences").has("Stock on hand | 0 | 5,000 | +5,000")

  fresh = open_tab("/", browser: "another")
  fresh.resize(width, height)
  fresh.type("Stock on hand", "5000")
  click_still(fresh, "Best value")
  expect fresh.is_checked("Best value") and fresh.value("Boards to order") == "52,289"
}

// Each is a field, what's typed there, and what's clicked next. Most of the entries reflow the page
// or enable the control, and a refused one puts a notice over it.
const entries_and_clicks = [
  ("Stock on hand", "5000", "Pin this scenario"),
  ("Stock on hand", "0", "Past sales, extended"),
  ("Stock on hand", "70000", "Swap with pinned"),
  ("Stock on hand", "0", "Size of the order"),
  ("Boards to order", "1000", "Best value"),
  ("Stock on hand", "800", "Unpin"),
  ("Cost of a board ordered", "9999", "Pin this scenario"),
  ("Weight of “Wear sets in later”", "10", "Swap with pinned"),
  ("Boards to order", "2000", "Size of the order"),
  ("Stock on hand", "5k", "The suggested order"),
]

test "a click or a tap straight after typing does just what it would after Enter, in any window" {
  set_time_limit(5m)
  (width, height, is_touch) = each((390, 844, true), (700, 900, false), (1366, 850, false))
  (hasty, careful) = (open_blank_tab(), open_blank_tab(browser: "another"))
  for tab in [hasty, careful] {
    if is_touch { tab.add_touch_screen() }
    tab.resize(width, height)
    tab.visit("/")
  }

  for (field, text, control) in entries_and_clicks {
    before = careful.stored(:local, "plan")
    hasty.type(field, text)
    enter(careful, field, text)
    for tab in [hasty, careful] {
      if is_touch { touch(tab, control) } else { click_still(tab, control) }
    }

    expect careful.stored(:local, "plan") != before
    expect hasty.stored(:local, "plan") == careful.stored(:local, "plan")

    // The notices go, or they'd cover the next control.
    for tab in [hasty, careful] { tab.reload() }
  }
}

test "a press that slides off its control still takes the entry, and does nothing more" {
  tab = open_tab("/")
  tab.resize(1366, 850)
  tab.type("Stock on hand", "5000")
  tab.hover("Pin this scenario")
  tab.pointer_down()
  tab.point_at(css("#order h3"), 5.0, 5.0)
  tab.pointer_up()
  expect tab.value("Boards to order") == "42,607" and not tab.is_visible("Unpin")
}

test "a press on another cell finishes an edit, and the grid stays under the pointer" {
  set_time_limit(5m)
  tab = open_tab("/")
  (edited, pressed) = (css("#source tr:nth-child(2) td:nth-child(2)"), cell("62"))

  // At some of these widths, the sentence above the grid gains or loses a line.
  for width in 484..=508 by 6 {
    tab.resize(width, 1200)
    tab.hover(cell("2026"))
    for figure in ["5000000", "3600"] {
      tab.double_click(edited)
      tab.type(css("#source input"), figure)
      before = tab.bounding_box(pressed).y
      click_still(tab, pressed)
      expect (tab.bounding_box(pressed).y - before).abs() < 1.0
      expect tab.texts(css("#source td[aria-selected='true']")) == ["62"]
    }
  }
}

test "a finger on another cell keeps the figure being typed: a tap takes it, and a swipe leaves it" {
  set_time_limit(5m)
  (opening, is_swipe) = (each("tap", "mouse"), each(false, true))
  tab = open_phone()
  (edited, other) = (cell("41,200"), cell("521"))
  if opening == "tap" { tab.tap(edited) } else { tab.click(edited) }
  for key in ["6", "0", "0", "0", "0"] { tab.press(key) }
  if is_swipe {
    tab.finger_down(other, 20.0, 10.0)
    tab.finger_move(other, 20.0, -60.0)
    tab.finger_up()
    expect suggested(tab) == "47,607 boards"
    expect tab.value(css("#source input")) == "60000"
  }

  tab.tap(other)
  expect suggested(tab) == "51,565 boards"
  expect tab.texts(css("#source td[aria-selected='true']")) == ["521"]
}
