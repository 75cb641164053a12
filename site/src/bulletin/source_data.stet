import browser
import fields
import extra/data_table
import extra/data_table/clipboard_text
import extra/data_table/grid
import ../model/fleet { YearlyFigure }
import ../model/readers { figure_rule, read_figure }
import ../model/scenario { Correction, Scenario }
import ../model/years { PastYear }
import ../plan
import ../wording
import ./tables { figure_column, with_commas, year_column }

// A cell that can be edited. Unlike a plain number, it takes the commas that spreadsheets copy.
pub data Entered { count: YearlyFigure }

pub Entered is Shown {
  fn text(self) -> Text { "{@count}" }
}

pub Entered is FromText {
  misfit = figure_rule

  fn read(text: Str) -> Entered? { Entered { count: try read_figure(text) } }
}

pub data PastRow { year: PastYear, installed: Entered, sold: Entered, modeled: Int }
pub PastRow is fields.Fields

pub view SourceData() {
  // The line under the grid doesn't hear of a paste by year, so what it said before one is hidden
  // until the next edit, paste, copy or Delete, which may say the same again.
  var outdated_news: Text? = none

  live rows = past_rows(plan.current)
  live columns = [
    year_column(),
    figure_column("installed", "Installed", width: 90),
    figure_column("sold", "Boards sold", width: 105),
    figure_column("modeled", "Modeled", width: 95),
  ]
  live table = data_table.table(@rows, row => "{row.year}", @columns, is_paged: false)
  live cursor = grid.cursor(
    @table,
    can_edit: (_, field) => field is "installed" | "sold",
    on.edit: {
      @outdated_news = none
      hold_pressed_cell_still()
      plan.correct(corrections_in(value))
    },
  )

  // A browser sends a paste to any text that's selected, and not to the focus, so this listens to
  // the whole page. It captures, or the grid would paste by position first.
  fn take_pastes() {
    document.on_paste(event => {
      if document.query_selector("#source :focus:not(input)") is none { return }
      event.prevent_default()
      event.stop_propagation()
      paste(event.clipboard_data?.get_data("text/plain") else "")
    }, capture: true)
  }

  fn paste(text: Str) {
    if @cursor.block?.left == 0 {
      @outdated_news = @cursor.news
      plan.paste_by_year(clipboard_text.read(text))
    } else {
      @outdated_news = none
      @cursor.paste(TextEvent { text })
    }
  }

  // The grid finishes a cell and moves down for Enter, and up for Shift and Enter.
  fn finish_on_arrow(event: KeyEvent) {
    if event.key is not "ArrowDown" | "ArrowUp" { return }
    @cursor.press_in_editor(KeyEvent { ..event, key: "Enter", shift: event.key == "ArrowUp" })
  }

  <section id="source">
    <h2>"Source data"</h2>
    <div class="columns">
      <div class="stack">
        <p>
          "The boilers installed and the boards sold are invented. To use your own figures, "
          "double-click a cell and type, or paste from a spreadsheet. Rows that are pasted into "
          "the Year column go under the years that they name, in any order."
        </p>
        <p id="fit">
          "Over these years, the model needs {wording.boards(@rows.sum(row => row.modeled))}, "
          "against {@rows.sum(row => row.sold.count).with_commas()} sold."
        </p>
        <p>
          "If the two are far apart, the assumptions don’t fit the past. A close fit says little "
          "about the future, though, while few boards have had time to wear."
        </p>
      </div>
      // A tap leaves the grid dragging, and the next touch would then drop the figure being typed.
      <div
        class.outdated={@outdated_news == @cursor.news}
        on.mount={take_pastes()}
        on.mouseup={@cursor.end_drag()}
        on.keydown={
          if event.key is "c" | "Delete" | "Backspace" { @outdated_news = none }
          if event.in_text_field { finish_on_arrow(event) }
        }
      >
        <grid.Grid table={@table} cursor={@cursor} label="Source data" class="past-years">
          view cell(row, field) {
            match field {
              "year" => <strong>{row.year}</strong>
              "modeled" => <span class="muted">{row.modeled.with_commas()}</span>
              else => "{with_commas(@table.cell_text(row, field))}"
            }
          }
        </grid.Grid>
      </div>
    </div>
  </section>
}

// A press on another cell finishes an edit, which can reflow what's above. If the cell moved, the
// grid would take that for a drag, and the second half of a double click could hit another year.
action hold_pressed_cell_still() {
  restart if running

  pressed = document.query_selector("#source td:active") else return
  top = pressed.get_bounding_client_rect().top
  await next_draw()
  window.scroll_by(0.0, pressed.get_bounding_client_rect().top - top)
}

fn past_rows(scenario: Scenario) -> List<PastRow> {
  List.filled_by(scenario.sales.size, i => {
    batch = scenario.fleet.batches[i]
    modeled = scenario.fleet.demand(batch.year)
    PastRow {
      year: batch.year,
      installed: Entered { count: batch.installed },
      sold: Entered { count: scenario.sales[i] },
      modeled,
    }
  })
}

// An edit's other fields are as they were when its cell was opened, and may be out of date.
fn corrections_in(changes: [grid.Edit<PastRow>]) -> List<Correction> {
  var corrections = List<Correction>()
  for change in changes {
    row = change.after
    if change.fields.has("installed") {
      corrections.push(Correction {
        year: row.year,
        measure: :installed,
        count: row.installed.count,
      })
    }

    if change.fields.has("sold") {
      corrections.push(Correction { year: row.year, measure: :sold, count: row.sold.count })
    }
  }

  corrections
}
