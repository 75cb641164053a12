// Rows from a spreadsheet that begin with their year. They have the source data's columns, which
// are Year, Installed, Boards sold and Modeled, though a row may stop early. The last is ignored.
import ./fleet { YearlyFigure }
import ./readers { read_figure }
import ./scenario { Correction, Measure }
import ./years { PastYear }

const column_count = 4

pub type Fault = no_year | repeated(PastYear) | too_wide(PastYear) | bad_figure(PastYear, Measure)

// `row` counts from 0.
pub data Refusal { row: Size, fault: Fault }

fn year_of(row: [Text]) -> PastYear? {
  cell = try row.first()
  PastYear.of(try cell.trim().to_int())
}

fn figure_of(row: [Text], measure: Measure) -> YearlyFigure? {
  cell = try row.get(column_of(measure))
  read_figure(cell.trim())
}

table column_of(measure: Measure) -> Size {
  :installed => 1
  :sold      => 2
}

pub fn corrections_by_year(rows: [List<Text>]) -> List<Correction> fails Refusal {
  claim succeeds == every at in 0..rows.size { is_sound(rows, at) }
  claim if fails refusal {
    refusal.row < rows.size
      and not is_sound(rows, refusal.row)
      and every at in 0..refusal.row { is_sound(rows, at) }
  }

  // No figure goes under a year but the one beside it, and none is left out.
  claim if succeeds {
    every correction: Correction {
      result.has(correction) == any row in rows { states(row, correction) }
    }
  }

  var corrections = List<Correction>()
  for at, row in rows {
    year = year_of(row) else fail Refusal { row: at, fault: :no_year }
    if rows[..at].any(earlier => year_of(earlier) == year) {
      fail Refusal { row: at, fault: :repeated(year) }
    }

    if row.size > column_count { fail Refusal { row: at, fault: :too_wide(year) } }
    for measure in Measure.all {
      if column_of(measure) >= row.size { continue }
      count = figure_of(row, measure)
        else fail Refusal { row: at, fault: :bad_figure(year, measure) }
      corrections.push(Correction { year, measure, count })
    }
  }

  corrections
}

spec fn states(row: [Text], correction: Correction) -> Bool {
  year_of(row) == correction.year and figure_of(row, correction.measure) == correction.count
}

spec fn is_sound(rows: [List<Text>], at: Size) -> Bool {
  require at < rows.size

  row = rows[at]
  year_of(row) is not none
    and (every earlier in 0..at { year_of(rows[earlier]) != year_of(row) })
    and (row.size < 2 or figure_of(row, :installed) is not none)
    and (row.size < 3 or figure_of(row, :sold) is not none)
    and row.size <= 4
}
