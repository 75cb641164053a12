// The boilers in service, and the boards that they need, batch by batch.
import ./curves { Failures, MedianLife, survivors }
import ./percent { Count, nearest_share }
import ./years { PastYear, Year }

pub type YearlyFigure = Int where 0 <= it <= 5_000_000, "must be from 0 to 5,000,000"

// The boilers that were installed in one year.
pub data Batch { key year: PastYear, installed: YearlyFigure }

pub data Fleet { batches: List<Batch>, failures: Failures, median_life: MedianLife }

// A year's retirements are taken at its start, so a boiler is in service for all of a year or none.
pub fn Fleet.batch_in_service(self, batch: Batch, year: Year) -> Count {
  claim never panics
  claim result <= batch.installed
  claim if year < batch.year { result == 0 }
  claim if year == batch.year { result == batch.installed }
  claim if year >= batch.year {
    result == survivors(batch.installed, year - batch.year, @median_life)
  }

  if year < batch.year { return 0 }
  survivors(batch.installed, year - batch.year, @median_life)
}

pub fn Fleet.batch_demand(self, batch: Batch, year: Year) -> Count {
  claim never panics

  // Demand is the failure rate's share of the boilers that are left, and not of those installed.
  claim if year >= batch.year {
    result == nearest_share(@batch_in_service(batch, year), @failures.rate_at(year - batch.year))
  }

  // Whatever the rate, each board that's needed has a boiler in service to go in.
  claim result <= @batch_in_service(batch, year)

  if year < batch.year { return 0 }
  nearest_share(@batch_in_service(batch, year), @failures.rate_at(year - batch.year))
}

pub fn Fleet.installed(self) -> Count { @batches.sum(batch => batch.installed) }

pub fn Fleet.in_service(self, year: Year) -> Count {
  claim result == @batches.sum(batch => @batch_in_service(batch, year))
  claim result <= @installed()

  proof sum_le(@batches, batch => @batch_in_service(batch, year), batch => batch.installed)
  @batches.sum(batch => @batch_in_service(batch, year))
}

pub fn Fleet.demand(self, year: Year) -> Count {
  claim result == @batches.sum(batch => @batch_demand(batch, year))
  claim result <= @in_service(year)

  @batches.sum(batch => @batch_demand(batch, year))
}

// Each batch is rounded by itself, so a year's demand can be out by half a board for each.
pub proof fn rounding_costs_half_a_board_a_batch(fleet: Fleet, year: Year) {
  spec unrounded = fleet.batches.sum(batch => fleet.thousandths_needed(batch, year))
  claim (1000 * fleet.demand(year) - unrounded).abs() <= 500 * fleet.batches.size
}

spec fn Fleet.thousandths_needed(self, batch: Batch, year: Year) -> Int {
  if year < batch.year { return 0 }
  @batch_in_service(batch, year) * @failures.rate_at(year - batch.year).units
}

// A year's demand is within half a board of the failures expected of its boilers in service.
pub proof fn rounding_loses_no_demand(fleet: Fleet, year: Year) {
  spec board = fleet.exact_board()
  spec expected = fleet.batches.sum(batch => fleet.exact_failures(batch, year))
  claim 2 * (fleet.demand(year) * board - expected).abs() <= board
}

// A batch's expected failures, straight from the assumptions. So that nothing is divided, and so
// nothing can be rounded, one failure counts as `exact_board`.
spec fn Fleet.exact_failures(self, batch: Batch, year: Year) -> Int {
  gone = min(max(year - batch.year - @failures.wear_age, 0), @failures.wear_years)
  to_go = @failures.wear_years - gone
  @batch_in_service(batch, year)
    * (@failures.early_rate.units * to_go + @failures.worn_rate.units * gone)
}

spec fn Fleet.exact_board(self) -> Int { 1000 * @failures.wear_years }

pub proof fn retired_boilers_stay_retired(fleet: Fleet, batch: Batch, earlier: Year, later: Year) {
  require batch.year <= earlier <= later
  claim fleet.batch_in_service(batch, later) <= fleet.batch_in_service(batch, earlier)

  (younger, older) = (earlier - batch.year, later - batch.year)
  curves.survivors_never_rise_with_age(batch.installed, younger, older, fleet.median_life)
}

// Take any one batch out of a fleet, and the year's totals fall by just that batch's figures. So no
// batch is dropped or counted twice, and one that has been retired might as well never have
// existed.
pub proof fn each_batch_counts_once(fleet: Fleet, others: Fleet, at: Size, year: Year) {
  require at < fleet.batches.size and others.batches == fleet.batches.without(at)
  require others.failures == fleet.failures and others.median_life == fleet.median_life

  spec batch = fleet.batches[at]
  claim fleet.in_service(year) == others.in_service(year) + fleet.batch_in_service(batch, year)
  claim fleet.demand(year) == others.demand(year) + fleet.batch_demand(batch, year)
  claim if fleet.batch_in_service(batch, year) == 0 { fleet.demand(year) == others.demand(year) }
}
