import test_tabs { css, open_tab }
import ../helpers { enter, enter_order, open_under_a_year, rows_of, suggested, verdict }
import ../model/scenario { Scenario }
import ../model/stock { Refurbishment }
import ../samples { heaviest, open_plan }

with test_tabs

test "the table shows every year's balance, with unmet demand in a column of its own" {
  tab = open_tab("/")
  tab.click("Past sales, extended")
  expect rows_of(tab, "#ledger") == [
    "2027 | 24,186 | 0 | 2,657 | 21,529 | 2,657 | 0 | 1,859",
    "2028 | 21,529 | 743 | 3,449 | 18,823 | 3,449 | 0 | 2,414",
    "2029 | 18,823 | 965 | 4,541 | 15,247 | 4,541 | 0 | 3,178",
    "2030 | 15,247 | 1,271 | 5,789 | 10,729 | 5,789 | 0 | 4,052",
    "2031 | 10,729 | 1,620 | 6,971 | 5,378 | 6,971 | 0 | 4,879",
    "2032 | 5,378 | 1,951 | 7,329 | 0 | 7,864 | 535 | 5,130",
    "2033 | 0 | 2,052 | 2,052 | 0 | 8,327 | 6,275 | 1,436",
    "2034 | 0 | 574 | 574 | 0 | 8,334 | 7,760 | 401",
    "2035 | 0 | 160 | 160 | 0 | 7,967 | 7,807 | 112",
    "2036 | 0 | 44 | 44 | 0 | 7,353 | 7,309 | 30",
  ]
}

test "the download has the ledger as it stands" {
  tab = open_tab("/")
  tab.click("Past sales, extended")
  tab.click("Download as CSV")
  text = tab.downloads()[0].text()
  lines = text.lines()
  expect lines.size == 11
  expect lines[0] == "year,opening,arrivals,issued,closing,needed,unmet,returned"
  expect lines[6] == "2032,5378,1951,7329,0,7864,535,5130"
}

test "the first year opens with the order and the stock on hand, here and in the download" {
  tab = open_tab("/")
  enter(tab, "Stock on hand", "5000")
  expect tab.has_text(
    css("#ledger > p"),
    "Your order of 42,607 boards and the 5,000 on hand make the opening stock for 2027.",
  )
  expect rows_of(tab, "#ledger")[0].starts_with("2027 | 47,607 | 0 | 2,657 | 44,950 |")
  tab.click("Download as CSV")
  text = tab.downloads()[0].text()
  expect text.lines()[1] == "2027,47607,0,2657,44950,2657,0,1859"
}

test "at “Under a year”, each year has its own arrivals, here and in the download" {
  tab = open_under_a_year()
  rows = rows_of(tab, "#ledger")
  expect rows[0] == "2027 | 45,549 | 743 | 2,657 | 43,635 | 2,657 | 0 | 1,859"
  expect rows[9] == "2036 | 5,295 | 2,058 | 7,353 | 0 | 7,353 | 0 | 5,147"

  tab.click("Download as CSV")
  text = tab.downloads()[0].text()
  expect text.lines()[1] == "2027,45549,743,2657,43635,2657,0,1859"
  expect text.lines()[10] == "2036,5295,2058,7353,0,7353,0,5147"
}

test "at “Under a year”, a year that her order doesn't cover only refurbishes what it issued" {
  set_time_limit(3m)
  tab = open_under_a_year()
  enter_order(tab, "47607")
  expect verdict(tab) == ["0", "2,058"]
  enter_order(tab, "45000")
  expect verdict(tab) == ["762", "0"]
  expect rows_of(tab, "#ledger")[9] == "2036 | 4,746 | 1,845 | 6,591 | 0 | 7,353 | 762 | 4,613"
}

test "the largest fleet can be served by one board that goes round and round" {
  set_time_limit(3m)
  var perfect = Scenario { ..heaviest, on_hand: 0, order: :suggested }
  perfect.refurbishment = Refurbishment { return_rate: 100, success_rate: 100, turnaround: 0 }
  tab = open_plan(perfect, heaviest)
  expect suggested(tab) == "1 board"
  needed = perfect.fleet.demand(2027).with_commas()
  expect rows_of(tab, "#ledger")[0]
    == "2027 | 1 | {needed} | {needed} | 1 | {needed} | 0 | {needed}"
}
