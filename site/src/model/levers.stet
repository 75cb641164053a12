// Each assumption as a whole number on a slider.
import ./curves { EarlyRate, WornRate }
import ./percent { Percent }
import ./scenario { Scenario }

// One step of a slider is a tenth of a percent, a whole percent or a year.
pub type Unit = tenths | percent | years

pub table Lever | label: Str                        | least: Int | most: Int | unit: Unit {
  early_rate    | "Young boards failing a year"     | 0          | 30        | :tenths
  wear_age      | "Wear sets in after"              | 2          | 16        | :years
  wear_years    | "Failures then climb for"         | 1          | 12        | :years
  worn_rate     | "Worn boards failing a year"      | 30         | 250       | :tenths
  median_life   | "Half are retired after"          | 8          | 24        | :years
  return_rate   | "Failed boards sent back"         | 0          | 100       | :percent
  success_rate  | "Returns that can be refurbished" | 0          | 100       | :percent
  turnaround    | "Back in stock after"             | 0          | 3         | :years
}

pub fn Lever.position(self, scenario: Scenario) -> Int {
  match self {
    :early_rate => scenario.fleet.failures.early_rate.units
    :wear_age => scenario.fleet.failures.wear_age
    :wear_years => scenario.fleet.failures.wear_years
    :worn_rate => scenario.fleet.failures.worn_rate.units
    :median_life => scenario.fleet.median_life
    :return_rate => scenario.refurbishment.return_rate.units / 10
    :success_rate => scenario.refurbishment.success_rate.units / 10
    :turnaround => scenario.refurbishment.turnaround
  }
}

// The assumption as it's saved. That's its position, except that the shares sent back and
// refurbished are saved more finely than their sliders move.
pub spec fn Lever.exact(self, scenario: Scenario) -> Int {
  match self {
    :return_rate => scenario.refurbishment.return_rate.units
    :success_rate => scenario.refurbishment.success_rate.units
    else => @position(scenario)
  }
}

pub fn Lever.moved(self, scenario: Scenario, position: Int) -> Scenario {
  require @least <= position <= @most
  claim never panics
  claim @position(result) == position
  claim @exact(result) == if @unit == :percent { position * 10 } else { position }
  claim every other: Lever {
    other == self or other.exact(result) == other.exact(scenario)
  }

  claim result.fleet.batches == scenario.fleet.batches and result.sales == scenario.sales
  claim result.order == scenario.order and result.on_hand == scenario.on_hand
  claim result.costs == scenario.costs and result.weights == scenario.weights

  var fleet = copy scenario.fleet, refurbishment = scenario.refurbishment
  match self {
    :early_rate => fleet.failures.early_rate = EarlyRate.units(position)
    :wear_age => fleet.failures.wear_age = position
    :wear_years => fleet.failures.wear_years = position
    :worn_rate => fleet.failures.worn_rate = WornRate.units(position)
    :median_life => fleet.median_life = position
    :return_rate => refurbishment.return_rate = Percent.units(position * 10)
    :success_rate => refurbishment.success_rate = Percent.units(position * 10)
    :turnaround => refurbishment.turnaround = position
  }

  Scenario { ..copy scenario, fleet, refurbishment }
}
