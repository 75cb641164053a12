// How boards fail, and how boilers are retired, as they get older.
import ./count { Count }
import ./percent { Percent }
import ./rounding { Parts, parts_per_board }

// The first batch is this old in the last promised year.
pub const oldest_age = 24

pub type Age = Int where 0 <= it <= oldest_age
pub type EarlyRate = Percent where it <= 3
pub type WornRate = Percent where 3 <= it <= 25
pub type WearAge = Int where 2 <= it <= 16
pub type WearYears = Int where 1 <= it <= 12
pub type MedianLife = Int where 8 <= it <= 24

// Boards fail at `early_rate` until their boiler is `wear_age` years old. Over the next
// `wear_years` the rate climbs in a straight line to `worn_rate`, and there it stays.
pub data Failures {
  early_rate: EarlyRate,
  wear_age: WearAge,
  wear_years: WearYears,
  worn_rate: WornRate,
}

// A tenth of a percent, which is the unit of the two rates.
pub const parts_per_tenth = parts_per_board / 1000

// The parts of a board that a boiler of this age is expected to need during a year.
pub fn Failures.rate_at(self, age: Age) -> Parts {
  spec early = @early_rate.units * parts_per_board / 1000
  spec worn = @worn_rate.units * parts_per_board / 1000
  claim if age <= @wear_age { result == early }
  claim if age >= @wear_age + @wear_years { result == worn }
  claim early <= result <= worn

  // Between those ages it's exactly the weighted mean of the two rates.
  claim if @wear_age <= age <= @wear_age + @wear_years {
    (gone, to_go) = (age - @wear_age, @wear_age + @wear_years - age)
    result * @wear_years == early * to_go + worn * gone
  }

  years_worn = (age - @wear_age).clamp(0, @wear_years)
  yearly_climb = (@worn_rate.units - @early_rate.units) * (parts_per_tenth / @wear_years)
  @early_rate.units * parts_per_tenth + yearly_climb * years_worn
}

// How many of a batch are still in service at this age. The curve is log-logistic, so few go early,
// half have gone by the median life, and some linger long after it.
pub fn survivors(installed: Count, age: Age, median_life: MedianLife) -> Count {
  claim result <= installed
  claim if age == 0 { result == installed }
  claim if age == median_life { result == installed / 2 }
  claim result == installed * median_life.pow(4) / (median_life.pow(4) + age.pow(4))

  weight = fourth_power(median_life)
  installed * weight / (weight + fourth_power(age))
}

fn fourth_power(years: Age) -> Count {
  claim result == years.pow(4) and result <= oldest_age.pow(4)

  square = years * years
  square * square
}

pub proof fn failures_never_fall_with_age(failures: Failures, younger: Age, older: Age) {
  require younger <= older
  claim failures.rate_at(younger) <= failures.rate_at(older)
}

pub proof fn survivors_never_rise_with_age(
  installed: Count,
  younger: Age,
  older: Age,
  life: MedianLife,
) {
  require younger <= older
  claim survivors(installed, older, life) <= survivors(installed, younger, life)

  prove younger * younger <= older * older
}

test "the failure rate is flat until wear sets in, and then climbs to the worn rate" {
  failures = Failures { early_rate: 0.5, wear_age: 8, wear_years: 5, worn_rate: 6.5 }
  expect [0, 8, 9, 12, 13, 24].map(age => failures.rate_at(age))
    == [5, 5, 17, 53, 65, 65].map(tenths => Parts(tenths * parts_per_tenth))
}

test "a seventeenth of a batch has gone at half the median life, and is left at twice it" {
  expect survivors(1700, 5, 10) == 1600
  expect survivors(1700, 10, 10) == 850
  expect survivors(1700, 20, 10) == 100
}
