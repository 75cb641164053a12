// What the bulletin's tables share. Their rows have an order that means something, so none sorts.
import extra/data_table { Column, Width }
import ../model/outcome { Outcome }

pub fn heading_column(field: Str, label: Str) -> Column {
  data_table.column(field, label, sortable: false, cell_class: "wrap")
}

pub fn year_column() -> Column {
  data_table.column("year", "Year", sortable: false, width: 60)
}

pub fn figure_column(
  field: Str,
  label: Str,
  has_data: Bool = true,
  width: Width? = none,
) -> Column {
  data_table.column(field, label, sortable: false, width: width, numeric: true, has_data: has_data)
}

// A data table gives a number's cell as bare digits.
pub fn with_commas(digits: Str) -> Text {
  digits.to_int()?.with_commas() else panic("the column holds numbers")
}

// An order can run short and still leave boards over, if refurbished ones arrive too late.
pub view OutcomeCell(outcome: Outcome) {
  left_over = "{outcome.left_over().with_commas()} left over"

  <span>
    if outcome.first_short_year() is some(year) {
      <strong class="danger">"{outcome.unmet().with_commas()} unmet from {year}"</strong>
      if outcome.left_over() > 0 { ", and {left_over}" }
    } else {
      {left_over}
    }
  </span>
}
