import test_tabs { BrowserTab, css, open_blank_tab, open_tab }
import ../helpers { click_still, enter, rows_of }

with test_tabs

// Unlike `tap`, this can land on a button that's still disabled.
fn touch(tab: BrowserTab, target: Str) {
  tab.hover(target)
  (box, panel) = (tab.bounding_box(target), tab.bounding_box(css("#order")))
  (x, y) = (box.x - panel.x + box.width / 2.0, box.y - panel.y + box.height / 2.0)
  tab.finger_down(css("#order"), x, y)
  tab.finger_up()
}

test "a click straight after typing a stock on hand takes it, and then pins, swaps or chooses" {
  set_time_limit(3m)
  (width, height) = each((1280, 720), (1366, 850), (1920, 1080))
  tab = open_tab("/")
  tab.resize(width, height)
  tab.type("Stock on hand", "5000")
  click_still(tab, "Pin this scenario")
  expect tab.is_visible("Pinned. Now change an assumption or the order.")
  expect tab.value("Stock on hand") == "5,000" and tab.value("Boards to order") == "42,607"

  tab.type("Stock on hand", "0")
  click_still(tab, "Swap with pinned")
  expect tab.value("Stock on hand") == "5,000"
  expect rows_of(tab, "#differences").has("Stock on hand | 0 | 5,000 | +5,000")

  fresh = open_tab("/", browser: "another")
  fresh.resize(width, height)
  fresh.type("Stock on hand", "5000")
  click_still(fresh, "Best value")
  expect fresh.is_checked("Best value") and fresh.value("Boards to order") == "52,289"
}

// Each is a field, what's typed there, and what's clicked next. Most of the entries reflow the page
// or enable the control, and a refused one puts a notice over it.
const entries_and_clicks = [
  ("Stock on hand", "5000", "Pin this scenario"),
  ("Stock on hand", "0", "Past sales, extended"),
  ("Stock on hand", "70000", "Swap with pinned"),
  ("Stock on hand", "0", "Size of the order"),
  ("Boards to order", "1000", "Best value"),
  ("Stock on hand", "800", "Unpin"),
  ("Cost of a board ordered", "9999", "Pin this scenario"),
  ("Weight of “Wear sets in later”", "10", "Swap with pinned"),
  ("Boards to order", "2000", "Size of the order"),
  ("Stock on hand", "5k", "The suggested order"),
]

test "a click or a tap straight after typing does just what it would after Enter, in any window" {
  set_time_limit(5m)
  (width, height, is_touch) = each((390, 844, true), (700, 900, false), (1366, 850, false))
  (hasty, careful) = (open_blank_tab(), open_blank_tab(browser: "another"))
  for tab in [hasty, careful] {
    if is_touch { tab.add_touch_screen() }
    tab.resize(width, height)
    tab.visit("/")
  }

  for (field, text, control) in entries_and_clicks {
    before = careful.stored(:local, "plan")
    hasty.type(field, text)
    enter(careful, field, text)
    for tab in [hasty, careful] {
      if is_touch { touch(tab, control) } else { click_still(tab, control) }
    }

    expect careful.stored(:local, "plan") != before
    expect hasty.stored(:local, "plan") == careful.stored(:local, "plan")

    // The notices go, or they'd cover the next control.
    for tab in [hasty, careful] { tab.reload() }
  }
}

test "a press that slides off its control still takes the entry, and does nothing more" {
  tab = open_tab("/")
  tab.resize(1366, 850)
  tab.type("Stock on hand", "5000")
  tab.hover("Pin this scenario")
  tab.pointer_down()
  tab.point_at(css("#order h3"), 5.0, 5.0)
  tab.pointer_up()
  expect tab.value("Boards to order") == "42,607" and not tab.is_visible("Unpin")
}
