const old_batch = Batch { year: 2012, installed: 17_000 }
const new_batch = Batch { year: 2022, installed: 4000 }

const fleet = Fleet {
  batches: [old_batch, new_batch],
  failures: Failures { early_rate: 1, wear_age: 8, wear_years: 12, worn_rate: 25 },
  median_life: 10,
}

test "each batch fails at the rate for its own age, among the boilers that it has left" {
  // In 2032, 25% of 1,000 twenty-year-olds fail, and 5% of 2,000 ten-year-olds.
  expect fleet.in_service(2032) == 3000
  expect fleet.batch_demand(old_batch, 2032) == 250
  expect fleet.batch_demand(new_batch, 2032) == 100
  expect fleet.demand(2032) == 350
}

test "a batch needs nothing before it's installed" {
  expect fleet.batch_demand(new_batch, 2021) == 0
  expect fleet.batch_demand(new_batch, 2022) == 40
}

test "a batch that has all been retired needs nothing, even at the worst failure rate" {
  gone = Fleet {
    batches: [Batch { year: 2012, installed: 80 }],
    failures: Failures { early_rate: 3, wear_age: 2, wear_years: 1, worn_rate: 25 },
    median_life: 8,
  }

  expect gone.in_service(2036) == 0 and gone.demand(2036) == 0
}
