import ./scenario { Correction }

fn with_sales(year: Int, count: Int) -> Scenario {
  var scenario = opening_scenario
  scenario.correct(Correction { year, measure: :sold, count })
  scenario
}

const a_paste = Step.paste(opening_scenario, with_sales(2020, 7))
const a_reset = Step.reset(with_sales(2020, 5))

// Each is a step, and whether the Undo of a reset, a paste, a dropped figure and a pin outlasts it.
const survivors: List<(Step, [Bool; 4])> = [
  (:choose_own_order, [true, true, false, true]),
  (:drop_own_order(2), [true, true, false, true]),
  (a_paste, [true, false, true, true]),
  (a_reset, [false, false, false, true]),
  (:pin_or_unpin, [true, true, true, false]),
  (:swap, [false, false, false, false]),
  (:change_in_another_tab, [false, false, false, false]),
]

test "each step ends just the Undos that it should" {
  for (step, expected) in survivors {
    var offers = Offers(), numbers = List<Int>()
    for earlier in [a_reset, a_paste, :drop_own_order(1), :pin_or_unpin] {
      numbers.push(offers.open(earlier))
    }

    offers.end_for(step)
    expect numbers.map(it => offers.is_open(it)) == expected
  }
}

test "an offer that has ended can't be accepted, though a newer one of its kind can, once" {
  var offers = Offers()
  older = offers.open(:drop_own_order(1))
  newer = offers.open(:drop_own_order(2))
  expect offers.accept(older) is none and offers.dropped_order() == 2
  expect offers.accept(newer) is some(:drop_own_order(2))
  expect offers.accept(newer) is none and offers.dropped_order() is none
}

test "once a reset is undone, undoing a later paste uncovers her figure" {
  var offers = Offers(), now = with_sales(2020, 7)
  for number in [offers.open(a_reset), offers.open(a_paste)] {
    step = offers.accept(number) else panic("both are on offer")
    step.undo(edit now)
  }

  expect now == with_sales(2020, 5)
}
