// The boilers in service, and the boards that they need, batch by batch.
import ./count { Count }
import ./curves { Failures, MedianLife, survivors }
import ./rounding { Parts, apportion, favors_largest_fractions, nearest_boards, parts_per_board }
import ./years { PastYear, Year, past_year_count }

pub const largest_yearly_figure = 5_000_000

// The boilers installed, or the boards sold, in one year.
pub type YearlyFigure = Int where 0 <= it <= largest_yearly_figure

// The boilers that were installed in one year.
pub data Batch { key year: PastYear, installed: YearlyFigure }

pub data Fleet { batches: List<Batch>, failures: Failures, median_life: MedianLife }

// A year's retirements are taken at its start, so a boiler is in service for all of a year or none.
pub fn Fleet.batch_in_service(self, batch: Batch, year: Year) -> Count {
  claim never panics
  claim result <= batch.installed
  claim if year < batch.year { result == 0 }
  claim if year == batch.year { result == batch.installed }
  claim if year >= batch.year {
    result == survivors(batch.installed, year - batch.year, @median_life)
  }

  if year < batch.year { return 0 }
  survivors(batch.installed, year - batch.year, @median_life)
}

fn Fleet.expected_failures(self, batch: Batch, year: Year) -> Parts {
  claim never panics

  // They're the failure rate's share of the boilers that are left, and not of those installed.
  claim if year >= batch.year {
    result == @batch_in_service(batch, year) * @failures.rate_at(year - batch.year)
  }

  claim result <= @batch_in_service(batch, year) * parts_per_board

  if year < batch.year { return 0 }
  @batch_in_service(batch, year) * @failures.rate_at(year - batch.year)
}

pub fn Fleet.installed(self) -> Count { @batches.sum(batch => batch.installed) }

pub fn Fleet.in_service(self, year: Year) -> Count {
  claim result == @batches.sum(batch => @batch_in_service(batch, year))
  claim result <= @installed()

  proof sum_le(@batches, batch => @batch_in_service(batch, year), batch => batch.installed)
  @batches.sum(batch => @batch_in_service(batch, year))
}

pub fn Fleet.demand(self, year: Year) -> Count {
  require @batches.size <= past_year_count

  spec expected = @batches.sum(batch => @expected_failures(batch, year))
  claim never panics
  claim -parts_per_board < 2 * (result * parts_per_board - expected) <= parts_per_board
  claim result <= @in_service(year)

  proof sum_bounds(@batches, it => @expected_failures(it, year), 0, 5_000_000 * parts_per_board)
  nearest_boards(@batches.sum(batch => @expected_failures(batch, year)))
}

// Each batch's share of the year's demand, in the batches' order.
pub fn Fleet.shares(self, year: Year) -> List<Count> {
  require @batches.size <= past_year_count
  claim never panics
  claim result.size == @batches.size and result.sum() == @demand(year)
  claim favors_largest_fractions(result, @batches.map(batch => @expected_failures(batch, year)))

  // Whatever the rate, each board that's needed has a boiler in service to go in.
  claim every i, batch in @batches { result[i] <= @batch_in_service(batch, year) }

  proof sum_bounds(@batches, it => @expected_failures(it, year), 0, 5_000_000 * parts_per_board)
  apportion(@batches.map(batch => @expected_failures(batch, year)))
}

// A year's demand is within half a board of the failures expected of its boilers in service.
pub proof fn rounding_loses_no_demand(fleet: Fleet, year: Year) {
  require fleet.batches.size <= past_year_count

  spec board = fleet.exact_board()
  spec expected = fleet.batches.sum(batch => fleet.exact_failures(batch, year))
  claim 2 * (fleet.demand(year) * board - expected).abs() <= board

  spec scale = parts_per_board / board
  prove every batch in fleet.batches {
    fleet.expected_failures(batch, year) == scale * fleet.exact_failures(batch, year)
  } by {
    parts_are_exact(fleet, batch, year)
  }

  sum_scaled(
    fleet.batches,
    scale,
    it => fleet.exact_failures(it, year),
    it => fleet.expected_failures(it, year),
  )
  nearness_survives_scaling(fleet.demand(year), expected, fleet.failures.wear_years)
}

pub proof fn each_share_is_less_than_a_board_out(fleet: Fleet, at: Size, year: Year) {
  require at < fleet.batches.size <= past_year_count

  spec board = fleet.exact_board()
  spec expected = fleet.exact_failures(fleet.batches[at], year)
  claim (fleet.shares(year)[at] * board - expected).abs() < board

  parts_are_exact(fleet, fleet.batches[at], year)
  nearness_survives_scaling(fleet.shares(year)[at], expected, fleet.failures.wear_years)
}

// A batch's expected failures, straight from the assumptions. So that nothing is divided, and so
// nothing can be rounded, one failure counts as `exact_board`.
spec fn Fleet.exact_failures(self, batch: Batch, year: Year) -> Int {
  @batch_in_service(batch, year) * @exact_rate(year - batch.year)
}

spec fn Fleet.exact_rate(self, age: Int) -> Int {
  gone = min(max(age - @failures.wear_age, 0), @failures.wear_years)
  @failures.early_rate.units * (@failures.wear_years - gone) + @failures.worn_rate.units * gone
}

spec fn Fleet.exact_board(self) -> Int { 1000 * @failures.wear_years }

proof fn parts_are_exact(fleet: Fleet, batch: Batch, year: Year) {
  claim fleet.expected_failures(batch, year)
    == parts_per_board / fleet.exact_board() * fleet.exact_failures(batch, year)

  if year >= batch.year {
    prove fleet.failures.rate_at(year - batch.year)
      == parts_per_board / fleet.exact_board() * fleet.exact_rate(year - batch.year)
  }
}

proof fn nearness_survives_scaling(boards: Int, expected: Int, wear_years: curves.WearYears) {
  spec board = 1000 * wear_years
  spec error = (boards * board - expected).abs()
  spec error_in_parts = (boards * parts_per_board - parts_per_board / board * expected).abs()
  claim if error_in_parts < parts_per_board { error < board }
  claim if 2 * error_in_parts <= parts_per_board { 2 * error <= board }
}

pub proof fn retired_boilers_stay_retired(fleet: Fleet, batch: Batch, earlier: Year, later: Year) {
  require batch.year <= earlier <= later
  claim fleet.batch_in_service(batch, later) <= fleet.batch_in_service(batch, earlier)

  (younger, older) = (earlier - batch.year, later - batch.year)
  curves.survivors_never_rise_with_age(batch.installed, younger, older, fleet.median_life)
}

// Take any one batch out of a fleet, and the year's totals fall by just that batch's figures. So no
// batch is dropped or counted twice, and one that has been retired might as well never have
// existed.
pub proof fn each_batch_counts_once(fleet: Fleet, others: Fleet, at: Size, year: Year) {
  require at < fleet.batches.size <= past_year_count and others.batches == fleet.batches.without(at)
  require others.failures == fleet.failures and others.median_life == fleet.median_life

  spec batch = fleet.batches[at]
  claim fleet.in_service(year) == others.in_service(year) + fleet.batch_in_service(batch, year)
  claim fleet.batches.sum(it => fleet.expected_failures(it, year))
    == others.batches.sum(it => others.expected_failures(it, year))
      + fleet.expected_failures(batch, year)
  claim if fleet.batch_in_service(batch, year) == 0 { fleet.demand(year) == others.demand(year) }
}
