import ../wording
import ./source_grid { SourceGrid }

pub view SourceData() {
  live rows = source_grid.rows

  <section id="source">
    <h2>"Source data"</h2>
    <div class="columns">
      <div class="stack">
        <p>
          "The boilers installed and the boards sold are invented. To use your own figures, "
          "double-click a cell and type, or paste from a spreadsheet. Rows that are pasted into "
          "the Year column go under the years that they name, in any order."
        </p>
        <p id="fit">
          "Over these years, the model needs {wording.boards(@rows.sum(row => row.modeled))}, "
          "against {@rows.sum(row => row.sold.count).with_commas()} sold."
        </p>
        <p>
          "If the two are far apart, the assumptions don’t fit the past. A close fit says little "
          "about the future, though, while few boards have had time to wear."
        </p>
      </div>
      <SourceGrid/>
    </div>
  </section>
}
