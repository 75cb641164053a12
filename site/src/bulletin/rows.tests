import test_tabs { BrowserTab, css }

// A table's rows, with a bar between the cells of each.
pub fn rows_of(tab: BrowserTab, selector: Str) -> List<Text> {
  cells = tab.texts(css("{selector} tbody td"))
  cells.chunks(tab.count(css("{selector} thead th"))).map(row => row.join(" | "))
}
