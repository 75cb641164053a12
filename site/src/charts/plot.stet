// The parts that the three charts share.
import ../model/years { order_year }
import ./scale { Scale }

pub view Figure(number: Int, title: Str, measure: Str, children: view()) {
  <figure id="figure-{number}">
    <figcaption>
      <h3>"Figure {number}: {title}"</h3>
      <p class="note">{measure}</p>
    </figcaption>
    children()
  </figure>
}

pub view Plot(scale: Scale, label: Str, children: view()) {
  <div class="plot" role="img" aria-label={label}>
    <svg aria-hidden="true">
      if scale.first_year < order_year { <ProjectedYears scale={scale}/> }
      <Gridlines scale={scale}/>
      <YearLabels scale={scale}/>
      children()
    </svg>
  </div>
}

view ProjectedYears(scale: Scale) {
  left = scale.left(order_year)

  <rect class="projected" x="{left}%" width="{100.0 - left}%" height="100%"/>
  <text x="{left}%" y="-5">"Promised years →"</text>
}

view Gridlines(scale: Scale) {
  for tick in scale.axis.ticks() {
    y = scale.y(tick)
    <line class="gridline" class.zero={tick == 0} x2="100%" y1="{y}%" y2="{y}%"/>
    <text class="tick" x="-6" y="{y}%" dy="0.35em">{tick_label(tick)}</text>
  }
}

view YearLabels(scale: Scale) {
  for year in scale.first_year..=scale.last_year by 3 {
    <text class="year" x="{scale.center(year)}%" y="100%" dy="1.4em">{year}</text>
  }
}

// Millions are shortened so that they fit in the margin.
fn tick_label(tick: Int) -> Text {
  if tick.abs() < 1_000_000 { return tick.with_commas() }
  "{(F64(tick) / 1_000_000.0).to_fixed(1)}m"
}
