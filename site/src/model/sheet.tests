// Each line has a bar between its cells.
fn corrections_for(lines: [Str]) -> List<Text> {
  rows = lines.map(line => line.split('|').list().map(cell => Text(cell)))
  corrections_by_year(rows).map(it => "{it.year} {it.measure.name} {it.count}")
}

test "each figure goes with its row's year, and what's modeled is ignored" {
  expect corrections_for([" 2026 |5,000,000| 0 |n/a", "2012|700|7"])
    == ["2026 installed 5000000", "2026 sold 0", "2012 installed 700", "2012 sold 7"]
}

test "a row that stops early gives just the figures that it has" {
  expect corrections_for(["2016|500", "2014"]) == ["2016 installed 500"]
  expect corrections_for([]) == []
}

test "a row without a past year is refused" {
  row = each("2011|7|7", "2027|7|7", "|7|7", "", "Year|Installed|Boards sold", "2014.5|7|7")
  expect corrections_for(["2013|5|5", row]) fails Refusal { row: 1, fault: :no_year }
}

test "a year that's there twice is refused, even with the same figures" {
  expect corrections_for(["2013|5|5", "2014|7|7", " 2013|5|5"]) fails Refusal {
    row: 2,
    fault: :repeated(2013),
  }
}

test "a bad figure is refused in either column" {
  bad = each("", "-1", "5000001", "1,5", "2.5", "many", "99999999999999999999")
  expect corrections_for(["2013|{bad}|5"]) fails Refusal {
    row: 0,
    fault: :bad_figure(2013, :installed),
  }

  expect corrections_for(["2013|5|{bad}"]) fails Refusal { row: 0, fault: :bad_figure(2013, :sold) }
}

test "a row that's wider than the source data is refused" {
  expect corrections_for(["2013|5|5|5|5"]) fails Refusal { row: 0, fault: :too_wide(2013) }
}
