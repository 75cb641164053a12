import test_tabs { css, open_tab }
import ../helpers { enter, rows_of }

with test_tabs

test "the table shows every year's balance, with unmet demand in a column of its own" {
  tab = open_tab("/")
  tab.click("Past sales, extended")
  expect rows_of(tab, "#ledger") == [
    "2027 | 24,186 | 0 | 2,657 | 21,529 | 2,657 | 0 | 1,859",
    "2028 | 21,529 | 743 | 3,449 | 18,823 | 3,449 | 0 | 2,414",
    "2029 | 18,823 | 965 | 4,541 | 15,247 | 4,541 | 0 | 3,178",
    "2030 | 15,247 | 1,271 | 5,789 | 10,729 | 5,789 | 0 | 4,052",
    "2031 | 10,729 | 1,620 | 6,971 | 5,378 | 6,971 | 0 | 4,879",
    "2032 | 5,378 | 1,951 | 7,329 | 0 | 7,864 | 535 | 5,130",
    "2033 | 0 | 2,052 | 2,052 | 0 | 8,327 | 6,275 | 1,436",
    "2034 | 0 | 574 | 574 | 0 | 8,334 | 7,760 | 401",
    "2035 | 0 | 160 | 160 | 0 | 7,967 | 7,807 | 112",
    "2036 | 0 | 44 | 44 | 0 | 7,353 | 7,309 | 30",
  ]
}

test "the download has the ledger as it stands" {
  tab = open_tab("/")
  tab.click("Past sales, extended")
  tab.click("Download as CSV")
  text = tab.downloads()[0].text()
  lines = text.lines()
  expect lines.size == 11
  expect lines[0] == "year,opening,arrivals,issued,closing,needed,unmet,returned"
  expect lines[6] == "2032,5378,1951,7329,0,7864,535,5130"
}

test "the first year opens with the order and the stock on hand, here and in the download" {
  tab = open_tab("/")
  enter(tab, "Stock on hand", "5000")
  expect tab.has_text(
    css("#ledger > p"),
    "Your order of 42,607 boards and the 5,000 on hand make the opening stock for 2027.",
  )
  expect rows_of(tab, "#ledger")[0].starts_with("2027 | 47,607 | 0 | 2,657 | 44,950 |")
  tab.click("Download as CSV")
  text = tab.downloads()[0].text()
  expect text.lines()[1] == "2027,47607,0,2657,44950,2657,0,1859"
}
