// The source data as a grid, which can be typed in or pasted over.
import fields
import extra/data_table
import extra/data_table/clipboard_text
import extra/data_table/grid
import ../model/fleet { YearlyFigure }
import ../model/readers { figure_rule, read_figure }
import ../model/scenario { Correction, Scenario }
import ../model/years { PastYear }
import ../plan
import ./grid_workarounds as workarounds
import ./tables { figure_column, with_commas, year_column }

// A cell that can be edited. Unlike a plain number, it takes the commas that spreadsheets copy.
pub data Entered { count: YearlyFigure }

pub Entered is Shown {
  fn text(self) -> Text { "{@count}" }
}

pub Entered is FromText {
  misfit = figure_rule

  fn read(text: Str) -> Entered? { Entered { count: try read_figure(text) } }
}

pub data PastRow { year: PastYear, installed: Entered, sold: Entered, modeled: Int }
pub PastRow is fields.Fields

pub live rows = past_rows(plan.current)

pub view SourceGrid() {
  live outdated = workarounds.outdated_news()
  live pastes = workarounds.paste_listener(on.paste: paste(value))
  live columns = [
    year_column(),
    figure_column("installed", "Installed", width: 90),
    figure_column("sold", "Boards sold", width: 105),
    figure_column("modeled", "Modeled", width: 95),
  ]
  live table = data_table.table(@rows, row => "{row.year}", @columns, is_paged: false)
  live cursor = grid.cursor(
    @table,
    can_edit: (_, field) => field is "installed" | "sold",
    on.edit: save(corrections_in(value)),
  )

  fn save(corrections: List<Correction>) {
    @outdated.forget()
    workarounds.hold_pressed_cell_still()
    if @pastes.is_under_way() {
      plan.paste_by_position(corrections)
    } else {
      for correction in corrections { plan.correct(correction) }
    }
  }

  fn starts_in_year_column() -> Bool {
    block = @cursor.block else return false
    @table.visible_columns[block.left].field == "year"
  }

  fn paste(text: Str) {
    if starts_in_year_column() {
      @outdated.hide(@cursor.news)
      plan.paste_by_year(clipboard_text.read(text))
    } else {
      @outdated.forget()
      @cursor.paste(TextEvent { text })
    }
  }

  <div
    class.outdated={@outdated.is_hidden(@cursor.news)}
    on.mount={@pastes.start()}
    on.mouseup={workarounds.end_drag_after_tap(@cursor)}
    on.keydown={workarounds.finish_on_arrow(@cursor, event)}
  >
    <grid.Grid table={@table} cursor={@cursor} label="Source data" class="past-years">
      view cell(row, field) {
        match field {
          "year" => <strong>{row.year}</strong>
          "modeled" => <span class="muted">{row.modeled.with_commas()}</span>
          else => "{with_commas(@table.cell_text(row, field))}"
        }
      }
    </grid.Grid>
  </div>
}

fn past_rows(scenario: Scenario) -> List<PastRow> {
  List.filled_by(scenario.sales.size, i => {
    batch = scenario.fleet.batches[i]
    modeled = scenario.fleet.demand(batch.year)
    PastRow {
      year: batch.year,
      installed: Entered { count: batch.installed },
      sold: Entered { count: scenario.sales[i] },
      modeled,
    }
  })
}

// An edit's other fields are as they were when its cell was opened, and may be out of date.
fn corrections_in(changes: [grid.Edit<PastRow>]) -> List<Correction> {
  var corrections = List<Correction>()
  for change in changes {
    row = change.after
    if change.fields.has("installed") {
      corrections.push(Correction {
        year: row.year,
        measure: :installed,
        count: row.installed.count,
      })
    }

    if change.fields.has("sold") {
      corrections.push(Correction { year: row.year, measure: :sold, count: row.sold.count })
    }
  }

  corrections
}
