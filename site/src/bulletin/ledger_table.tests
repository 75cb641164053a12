import test_tabs { open_tab }
import ./rows { rows_of }

with test_tabs

test "the table shows every year's balance, with unmet demand in a column of its own" {
  tab = open_tab("/")
  tab.click("Past sales, extended")
  expect rows_of(tab, "#ledger") == [
    "2027 | 24,186 | 0 | 2,634 | 21,552 | 2,634 | 0 | 1,843",
    "2028 | 21,552 | 737 | 3,414 | 18,875 | 3,414 | 0 | 2,389",
    "2029 | 18,875 | 955 | 4,493 | 15,337 | 4,493 | 0 | 3,145",
    "2030 | 15,337 | 1,258 | 5,736 | 10,859 | 5,736 | 0 | 4,015",
    "2031 | 10,859 | 1,606 | 6,921 | 5,544 | 6,921 | 0 | 4,844",
    "2032 | 5,544 | 1,937 | 7,481 | 0 | 7,825 | 344 | 5,236",
    "2033 | 0 | 2,094 | 2,094 | 0 | 8,297 | 6,203 | 1,465",
    "2034 | 0 | 586 | 586 | 0 | 8,313 | 7,727 | 410",
    "2035 | 0 | 164 | 164 | 0 | 7,955 | 7,791 | 114",
    "2036 | 0 | 45 | 45 | 0 | 7,344 | 7,299 | 31",
  ]
}

test "the download has the ledger as it stands" {
  tab = open_tab("/")
  tab.click("Past sales, extended")
  tab.click("Download as CSV")
  text = tab.downloads()[0].text()
  lines = text.lines()
  expect lines.size == 11
  expect lines[0] == "year,opening,arrivals,issued,closing,needed,unmet,returned"
  expect lines[6] == "2032,5544,1937,7481,0,7825,344,5236"
}
