import test_tabs { BrowserTab, css, open_tab }
import ../bulletin/rows { rows_of }

with test_tabs

// Presses and releases the mouse without moving it, whatever the page does in between.
fn click_still(tab: BrowserTab, target: Str) {
  tab.hover(target)
  tab.pointer_down()
  tab.pointer_up()
}

test "a click straight after typing a stock on hand takes it, and then pins, swaps or chooses" {
  set_time_limit(3m)
  (width, height) = each((1280, 720), (1366, 850), (1920, 1080))
  tab = open_tab("/")
  tab.resize(width, height)
  tab.type("Stock on hand", "5000")
  click_still(tab, "Pin this scenario")
  expect tab.is_visible("Pinned. Now change an assumption or the order.")
  expect tab.value("Stock on hand") == "5,000" and tab.value("Boards to order") == "42,607"

  tab.type("Stock on hand", "0")
  click_still(tab, "Swap with pinned")
  expect tab.value("Stock on hand") == "5,000"
  expect rows_of(tab, "#differences").has("Stock on hand | 0 | 5,000 | +5,000")

  fresh = open_tab("/", browser: "another")
  fresh.resize(width, height)
  fresh.type("Stock on hand", "5000")
  click_still(fresh, "Best value")
  expect fresh.is_checked("Best value") and fresh.value("Boards to order") == "52,289"
}
