// A small chart of installations by year, whose bars are the buttons that select a batch.
import ../model/fleet { Batch }
import ../plan
import ../spotlight
import ../wording
import ./batch_bars { newness }

pub view BatchPicker() {
  live batches = plan.current.fleet.batches
  live largest = @batches.map(batch => batch.installed).max() else 0

  <section id="batches" class.choosing={spotlight.batch is not none}>
    <header>
      <h3>"Boilers installed each year"</h3>
      <p role="status">
        if spotlight.batch is some(batch) {
          {wording.batch_share(batch, plan.projected)}
        } else {
          "Select a year to highlight its share of demand."
        }
      </p>
    </header>
    <div class="batches" on.keydown.escape={spotlight.clear_batch()}>
      for batch in @batches { <BatchButton batch={batch} largest={max(@largest, 1)}/> }
    </div>
  </section>
}

view BatchButton(batch: Batch, largest: Int) {
  <button
    class="plain"
    aria-label="{batch.installed.with_commas()} installed in {batch.year}"
    aria-pressed={spotlight.batch_year == batch.year}
    on.click={spotlight.toggle_batch(batch.year)}
  >
    <span class="count">{batch.installed.with_commas()}</span>
    <span
      class="bar"
      style.height="{2.4 * F64(batch.installed) / F64(largest)}rem"
      style.--newness="{newness(batch.year)}%"
    ></span>
    <span class="year"><span class="century">{batch.year / 100}</span>{batch.year % 100}</span>
  </button>
}
