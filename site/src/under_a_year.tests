// Refurbishment in under a year, as each part of the page shows it.
import test_tabs { BrowserTab, css, open_tab }
import ./charts/reading { bar, key_of }
import ./helpers { enter, enter_order, rows_of, suggested, verdict }
import ./samples { heaviest, open_plan }
import ./model/scenario
import ./model/stock

with test_tabs

const turnaround = "Back in stock after"

fn open_under_a_year() -> BrowserTab {
  tab = open_tab("/")
  tab.type(turnaround, "0")
  tab
}

test "each year has its own arrivals, in the ledger, its download and the stock chart" {
  set_time_limit(3m)
  tab = open_under_a_year()
  expect suggested(tab) == "45,549 boards"
  expect tab.has_text(css("#main-points"), "Refurbishment adds 17,703 boards")
  rows = rows_of(tab, "#ledger")
  expect rows[0] == "2027 | 45,549 | 743 | 2,657 | 43,635 | 2,657 | 0 | 1,859"
  expect rows[9] == "2036 | 5,295 | 2,058 | 7,353 | 0 | 7,353 | 0 | 5,147"
  expect rows_of(tab, "#futures")[0].ends_with("| £2,570,425")
  expect bar(tab, 3, ".refurbished[data-year='2027']") == (45_549, 45_549 + 743)
  expect key_of(tab, 3) == ["Refurbished 743", "Issued 2,657", "Closing stock 43,635", "Unmet 0"]

  tab.click("Download as CSV")
  text = tab.downloads()[0].text()
  expect text.lines()[1] == "2027,45549,743,2657,43635,2657,0,1859"
  expect text.lines()[10] == "2036,5295,2058,7353,0,7353,0,5147"
}

test "her own order lasts or runs short, and a short year only refurbishes what it issued" {
  set_time_limit(3m)
  tab = open_under_a_year()
  enter_order(tab, "47607")
  expect verdict(tab) == ["0", "2,058"]
  enter_order(tab, "45000")
  expect verdict(tab) == ["762", "0"]
  expect rows_of(tab, "#ledger")[9] == "2036 | 4,746 | 1,845 | 6,591 | 0 | 7,353 | 762 | 4,613"
}

test "the best value and the variants follow it" {
  set_time_limit(3m)
  tab = open_under_a_year()
  expect tab.texts(css("#best-value")) == ["56,516 boards"]
  expect rows_of(tab, "#orders")[2].starts_with("Best value order | 56,516 | £3,502,197 | 90% |")
  expect tab.texts(css("#figure-4 li"))[0] == "Best value: 56,516 boards, £3,502,197"
  expect tab.texts(css("#variants td:nth-child(2)"))
    == ["64,618", "29,075", "54,777", "36,318", "56,516", "33,272", "54,404", "36,696"]
}

test "the suggested order still follows the stock on hand and the other sliders" {
  set_time_limit(3m)
  tab = open_under_a_year()
  enter(tab, "Stock on hand", "5000")
  expect suggested(tab) == "40,549 boards"
  enter(tab, "Stock on hand", "0")
  tab.type("Wear sets in after", "8")
  expect suggested(tab) == "54,998 boards"
  tab.type("Wear sets in after", "9")
  tab.type("Returns that can be refurbished", "0")
  expect suggested(tab) == "63,252 boards"
}

test "with every board refurbished, one board lasts and none doesn't" {
  set_time_limit(3m)
  tab = open_under_a_year()
  tab.type("Failed boards sent back", "100")
  tab.type("Returns that can be refurbished", "100")
  expect suggested(tab) == "1 board"
  enter_order(tab, "0")
  expect verdict(tab) == ["63,252", "0"]
}

test "the largest fleet can be served by one board that goes round and round" {
  set_time_limit(3m)
  var perfect = scenario.Scenario { ..heaviest, on_hand: 0, order: :suggested }
  perfect.refurbishment = stock.Refurbishment { return_rate: 100, success_rate: 100, turnaround: 0 }
  tab = open_plan(perfect, heaviest)
  expect suggested(tab) == "1 board"
  needed = perfect.fleet.demand(2027).with_commas()
  expect rows_of(tab, "#ledger")[0]
    == "2027 | 1 | {needed} | {needed} | 1 | {needed} | 0 | {needed}"
}

test "it's compared by its name, and is saved, reset, undone and swapped" {
  set_time_limit(3m)
  tab = open_tab("/")
  tab.click("Pin this scenario")
  tab.type(turnaround, "0")
  for _ in 0..2 {
    rows = rows_of(tab, "#differences")
    expect rows[1] == "Suggested order | 47,607 | 45,549 | −2,058"
    expect rows[6..] == ["Back in stock after | 1 year | Under a year | "]
    expect rows_of(tab, "#bets") == [
      "Pinned order: 47,607 boards | 0 left over | 2,058 left over",
      "Current order: 45,549 boards | 2,058 unmet from 2036 | 0 left over",
    ]
    tab.reload()
  }

  tab.click("Reset")
  expect tab.value(turnaround) == "1"
  tab.click("Undo")
  expect tab.value(turnaround) == "0"
  tab.click("Swap with pinned")
  tab.reload()
  expect rows_of(tab, "#differences")[6..] == ["Back in stock after | Under a year | 1 year | "]
}
