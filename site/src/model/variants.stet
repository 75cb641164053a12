// The ways in which one assumption may turn out wrong.
import ./levers { Lever }
import ./scenario { Scenario }

// Their weights are saved in this order.
pub table Variant    | label: Str                         | lever: Lever  | shift: Int {
  earlier_wear       | "Wear sets in sooner"              | :wear_age     | -2
  later_wear         | "Wear sets in later"               | :wear_age     | 2
  more_failures      | "More worn boards fail"            | :worn_rate    | 20
  fewer_failures     | "Fewer worn boards fail"           | :worn_rate    | -20
  longer_lives       | "Boilers are kept longer"          | :median_life  | 2
  shorter_lives      | "Boilers are retired sooner"       | :median_life  | -2
  less_refurbishment | "Fewer returns can be refurbished" | :success_rate | -20
  more_refurbishment | "More returns can be refurbished"  | :success_rate | 20
}

// A variant moves its lever only as far as the slider goes.
pub fn Variant.applied_to(self, scenario: Scenario) -> Scenario {
  claim never panics
  claim @lever.position(result)
    == max(@lever.least, min(@lever.position(scenario) + @shift, @lever.most))
  claim every other: Lever {
    other == @lever or other.exact(result) == other.exact(scenario)
  }

  claim result.fleet.batches == scenario.fleet.batches and result.on_hand == scenario.on_hand
  claim result.costs == scenario.costs

  position = @lever.position(scenario) + @shift
  @lever.moved(scenario, position.clamp(@lever.least, @lever.most))
}

// A variant is hidden if its slider is already at the end.
pub fn Variant.can_move(self, scenario: Scenario) -> Bool {
  spec end = if @shift < 0 { @lever.least } else { @lever.most }
  claim result == (@lever.exact(scenario) != if @lever.unit == :percent { end * 10 } else { end })

  @applied_to(scenario) != scenario
}
