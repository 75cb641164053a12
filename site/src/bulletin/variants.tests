import test_tabs { css, open_tab }
import ../charts/reading { position }
import ../helpers { open_under_a_year, rows_of }

with test_tabs

test "each variant is sized afresh, and tried with the order as it stands" {
  expect rows_of(open_tab("/"), "#variants") == [
    "Wear sets in sooner (7 years) | 66,825 | 23,708 unmet from 2033 | ",
    "Wear sets in later (11 years) | 30,806 | 16,801 left over | ",
    "More worn boards fail (11.0%) | 57,289 | 10,641 unmet from 2035 | ",
    "Fewer worn boards fail (7.0%) | 37,921 | 9,686 left over | ",
    "Boilers are kept longer (16 years) | 59,283 | 12,998 unmet from 2035 | ",
    "Boilers are retired sooner (12 years) | 34,634 | 12,973 left over | ",
    "Fewer returns can be refurbished (20%) | 55,433 | 8,048 unmet from 2035 | ",
    "More returns can be refurbished (60%) | 39,783 | 7,824 left over | ",
  ]
}

test "a variant stops at the end of its slider, and is left out if it can't move at all" {
  tab = open_tab("/")
  tab.type("Wear sets in after", "3")
  expect rows_of(tab, "#variants")[0].starts_with("Wear sets in sooner (2 years)")
  tab.type("Wear sets in after", "2")
  expect rows_of(tab, "#variants")[0].starts_with("Wear sets in later (4 years)")
}

test "the variants try the planner's own order, if she has one" {
  tab = open_tab("/")
  tab.type("Size of the order", "70000")
  expect rows_of(tab, "#variants")[0].ends_with("| 3,175 left over | ")
}

test "the bars share one scale, on which the worst shortage fills its half" {
  tab = open_tab("/")
  expect position(tab, "#variants tbody tr:nth-child(1) .unmet", "width") == 50.0
  later_wear = position(tab, "#variants tbody tr:nth-child(2) .left-over", "width")
  expect later_wear == 50.0 * 16_801.0 / 23_708.0
}

test "a shortage runs left from the middle, and a leftover runs right" {
  tab = open_tab("/")
  expect position(tab, "#variants tbody tr:nth-child(1) .unmet", "x") == 0.0
  expect position(tab, "#variants tbody tr:nth-child(2) .left-over", "x") == 50.0
}

test "each variant keeps a turnaround of under a year" {
  expect open_under_a_year().texts(css("#variants td:nth-child(2)"))
    == ["64,618", "29,075", "54,777", "36,318", "56,516", "33,272", "54,404", "36,696"]
}
