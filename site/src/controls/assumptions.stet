import icons { Icon }
import ../model/curves { oldest_age, parts_per_tenth, survivors }
import ../model/levers { Lever }
import ../plan
import ../wording
import ./age_curve { AgeCurve }
import ./slider { Slider }

// This is a column beside the charts, or on a narrow screen a drawer under them. It's never modal,
// since the point of moving a slider is to watch the charts.
pub view Assumptions() {
  var is_open = false

  <aside aria-label="Assumptions" class.open={@is_open}>
    <button id="drawer" class="plain" aria-expanded={@is_open} on.click={@is_open = not @is_open}>
      <Icon name={if @is_open { icons.chevron_down } else { icons.sliders_horizontal }}/>
      <strong>"Assumptions"</strong>
      <span>"Suggested: {plan.projected.suggested_order().with_commas()}"</span>
    </button>
    <div class="levers">
      <header>
        <h2>"Assumptions"</h2>
        <button class="small" disabled={plan.is_untouched} on.click={plan.reset()}>"Reset"</button>
      </header>
      <Failures/>
      <Retirement/>
      <Refurbishment/>
    </div>
  </aside>
}

view Failures() {
  failures = plan.current.fleet.failures
  rates = List.filled_by(oldest_age + 1, age => F64(failures.rate_at(age)) / F64(parts_per_tenth))

  <section id="failures">
    <h3>"How failures rise with age"</h3>
    <AgeCurve label="Boards failing" tenths={rates}/>
    <LeverSlider lever={:early_rate}/>
    <LeverSlider lever={:wear_age}/>
    <LeverSlider lever={:wear_years}/>
    <LeverSlider lever={:worn_rate}/>
  </section>
}

view Retirement() {
  median_life = plan.current.fleet.median_life
  shares = List.filled_by(oldest_age + 1, age => F64(survivors(1000, age, median_life)))

  <section id="retirement">
    <h3>"How quickly boilers are retired"</h3>
    <AgeCurve label="Boilers still in service" tenths={shares}/>
    <LeverSlider lever={:median_life}/>
  </section>
}

view Refurbishment() {
  <section>
    <h3>"How many boards are refurbished"</h3>
    <LeverSlider lever={:return_rate}/>
    <LeverSlider lever={:success_rate}/>
    <LeverSlider lever={:turnaround}/>
  </section>
}

view LeverSlider(lever: Lever) {
  position = lever.position(plan.current)
  setting = wording.setting(lever, plan.current)

  <label>
    <span>{lever.label}</span>
    <b>{setting}</b>
    <Slider
      aria-label={lever.label}
      aria-valuetext={setting}
      min={lever.least}
      max={lever.most}
      position={position}
      on.move={plan.move_lever(lever, value)}
    />
  </label>
}
