// The steps and questions that the page's tests share. charts/reading.tests has those for charts.
import test_tabs { BrowserTab, css, open_blank_tab, open_tab }

pub fn open_phone() -> BrowserTab {
  tab = open_blank_tab()
  tab.add_touch_screen()
  tab.resize(390, 844)
  tab.visit("/")
  tab
}

pub fn open_under_a_year() -> BrowserTab {
  tab = open_tab("/")
  tab.type("Back in stock after", "0")
  tab
}

// Presses and releases the mouse without moving it, whatever the page does in between.
pub fn click_still(tab: BrowserTab, target: Str) {
  tab.hover(target)
  tab.pointer_down()
  tab.pointer_up()
}

pub fn enter(tab: BrowserTab, field: Str, text: Str) {
  tab.type(field, text)
  tab.press("enter")
}

pub fn enter_order(tab: BrowserTab, text: Str) { enter(tab, "Boards to order", text) }

// The suggested order, as the main points give it.
pub fn suggested(tab: BrowserTab) -> Text {
  [order] = tab.texts(css("#suggested-order")) else panic("the page suggests one order")
  order
}

// The suggested order, the one from past sales and the best value, as the order panel gives them.
pub fn three_orders(tab: BrowserTab) -> List<Text> { tab.texts(css("#order b")) }

// The repairs that are unmet and the boards that are left over, each followed by any pinned figure.
pub fn verdict(tab: BrowserTab) -> List<Text> { tab.texts(css("#order dd")) }

// A table's rows, with a bar between the cells of each.
pub fn rows_of(tab: BrowserTab, selector: Str) -> List<Text> {
  cells = tab.texts(css("{selector} tbody td"))
  cells.chunks(tab.count(css("{selector} thead th"))).map(row => row.join(" | "))
}

// The cell of the source data that shows this text.
pub fn cell(text: Str) -> Text { css("#source td", text: text) }

pub fn retype(tab: BrowserTab, was: Str, now: Str) {
  tab.double_click(cell(was))
  enter(tab, css("#source input"), now)
}

pub fn paste_at_cursor(tab: BrowserTab, text: Str) { tab.paste(css("#source [role='grid']"), text) }

pub fn paste_onto(tab: BrowserTab, start: Str, text: Str) {
  tab.click(cell(start))
  paste_at_cursor(tab, text)
}
