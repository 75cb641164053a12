import test_tabs { css, open_tab }
import ../helpers { paste_onto }
import ./reading { bar, dot, key_of, position, segment }

with test_tabs

test "the bars reach each year's demand" {
  tab = open_tab("/")
  expect tab.is_visible("Figure 2: Future demand peaks at 8,334 in 2034")
  tops = [2026, 2027, 2034, 2036].map(year => bar(tab, 2, segment(year, 2026)).1)
  expect tops == [2160, 2657, 8334, 7353]

  // Half of the 2,400 oldest boilers are left in 2026, and 9% of those need a board.
  expect bar(tab, 2, segment(2026, 2012)) == (0, 108)
}

test "a year's only board is drawn for the batch that gets it, and for no other" {
  tab = open_tab("/")
  tab.type("Young boards failing a year", "10")
  paste_onto(tab, "2,400", "1\n" + "0\n".repeat(12) + "26\n26")
  expect [2012, 2025, 2026].map(batch => bar(tab, 2, segment(2027, batch)))
    == [(0, 0), (0, 1), (1, 1)]
  tab.click("26 installed in 2025")
  expect key_of(tab, 2)[..2] == ["Needed 1", "2025 boilers 1"]
  tab.click("26 installed in 2026")
  expect key_of(tab, 2)[..2] == ["Needed 1", "2026 boilers 0"]
}

test "recorded sales are drawn up to 2026, and their trend after it" {
  tab = open_tab("/")
  expect dot(tab, 2, "sales", 2012) == 11 and dot(tab, 2, "sales", 2026) == 2127
  expect dot(tab, 2, "trend", 2027) == 2285 and dot(tab, 2, "trend", 2036) == 4112
}

test "the trend's line runs from dot to dot" {
  tab = open_tab("/")
  first_stretch = "#figure-2 .series.trend line:first-child"
  for (end, year) in [(1, 2027), (2, 2028)] {
    point = "#figure-2 .trend [data-year='{year}']"
    expect position(tab, first_stretch, "x{end}") == position(tab, point, "cx")
    expect position(tab, first_stretch, "y{end}") == position(tab, point, "cy")
  }

  // Each of the 25 columns is 4% wide, and 2027 is the sixteenth.
  expect position(tab, first_stretch, "x1") == 62.0
}
