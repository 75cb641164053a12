// A small chart of installations by year, whose bars are the buttons that select a batch.
import ../model/fleet { Batch }
import ../model/years { order_year }
import ../plan
import ../spotlight
import ../wording
import ./batch_bars { newness }

pub view BatchPicker() {
  live batches = plan.current.fleet.batches
  live largest = @batches.map(batch => batch.installed).max() else 0

  <section id="batches" class.choosing={spotlight.batch is not none}>
    <header>
      <h3>"Boilers installed each year"</h3>
      <p role="status">
        if spotlight.batch is some(batch) {
          {wording.batch_share(batch, plan.projected)}
        } else {
          "Select a year to highlight its share of demand."
        }
      </p>
    </header>
    <div class="batches" on.keydown.escape={spotlight.clear_batch()}>
      for batch in @batches { <BatchButton batch={batch} largest={max(@largest, 1)}/> }
    </div>
    <WearKey/>
  </section>
}

fn is_wearing(batch: Batch) -> Bool {
  order_year - batch.year > plan.current.fleet.failures.wear_age
}

view WearKey() {
  fleet = plan.current.fleet
  wearing =
    fleet.batches.filter(it => is_wearing(it)).sum(it => fleet.batch_in_service(it, order_year))
  young = fleet.in_service(order_year) - wearing

  <footer>
    <span>"Wearing by {order_year}: {wearing.with_commas()} in service"</span>
    <span>"Wear still to come: {young.with_commas()} in service"</span>
  </footer>
}

view BatchButton(batch: Batch, largest: Int) {
  <button
    class="plain"
    class.wearing={is_wearing(batch)}
    aria-label="{batch.installed.with_commas()} installed in {batch.year}"
    aria-pressed={spotlight.batch_year == batch.year}
    on.click={spotlight.toggle_batch(batch.year)}
  >
    <span class="count">{batch.installed.with_commas()}</span>
    <span
      class="bar"
      style.height="{2.4 * F64(batch.installed) / F64(largest)}rem"
      style.--newness="{newness(batch.year)}%"
    ></span>
    <span class="year"><span class="century">{batch.year / 100}</span>{batch.year % 100}</span>
  </button>
}
