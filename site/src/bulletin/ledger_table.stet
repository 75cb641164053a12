import browser
import csv
import fields
import icons { Icon }
import extra/data_table
import ../model/stock { StockYear }
import ../model/years { order_year }
import ../plan
import ../wording
import ./tables { figure_column, with_commas, year_column }

pub data LedgerRow {
  year: Text,
  opening: Int,
  arrivals: Int,
  issued: Int,
  closing: Int,
  needed: Int,
  unmet: Int,
  returned: Int,
}

pub LedgerRow is fields.Fields
LedgerRow is csv.Csv

pub view LedgerTable() {
  live outcome = plan.projected.outcome
  live rows =
    List.filled_by(@outcome.years.size, i => ledger_row(order_year + i, @outcome.years[i]))
  live columns = [
    year_column(),
    figure_column("opening", "Opening stock"),
    figure_column("arrivals", "+ Arrivals"),
    figure_column("issued", "− Issued"),
    figure_column("closing", "= Closing stock"),
    figure_column("needed", "Needed"),
    figure_column("unmet", "Unmet"),
    figure_column("returned", "Sent back"),
  ]
  live table = data_table.table(@rows, row => row.year, @columns)

  <section id="ledger">
    <h2>"Stock, year by year"</h2>
    <p>
      "Your order of {wording.boards(@outcome.order)} "
      if @outcome.on_hand == 0 {
        "is"
      } else {
        "and the {@outcome.on_hand.with_commas()} on hand make"
      }
      " the opening stock for {order_year}. After that, the only arrivals are refurbished boards."
    </p>
    <data_table.Table table={@table} label="Stock, year by year" cards={false} class="pin-first">
      view cell(row, field) {
        text = @table.cell_text(row, field)
        match field {
          "year" => "{text}"
          "closing" => <strong>{with_commas(text)}</strong>
          "unmet" if row.unmet > 0 => <strong class="danger">{with_commas(text)}</strong>
          else => "{with_commas(text)}"
        }
      }
    </data_table.Table>
    <div class="screen-only">
      <button class="small" on.click={download(@rows)}>
        <Icon name={icons.download}/>"Download as CSV"
      </button>
    </div>
  </section>
}

fn ledger_row(year: Int, line: StockYear) -> LedgerRow {
  LedgerRow {
    year: "{year}",
    opening: line.opening,
    arrivals: line.arrivals,
    issued: line.issued,
    closing: line.closing,
    needed: line.needed,
    unmet: line.unmet,
    returned: line.returned,
  }
}

fn download(rows: [LedgerRow]) {
  var writer = csv.Writer.for_people(',')
  writer.write_header<LedgerRow>()
  for row in rows { writer.write_record(row) }
  Files.download(File([writer.take_text()], "last-order-stock.csv"))
}
