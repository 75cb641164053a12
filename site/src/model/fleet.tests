const old_batch = Batch { year: 2012, installed: 17_000 }
const new_batch = Batch { year: 2022, installed: 4000 }

const fleet = Fleet {
  batches: [old_batch, new_batch],
  failures: Failures { early_rate: 1, wear_age: 8, wear_years: 12, worn_rate: 25 },
  median_life: 10,
}

test "each batch fails at the rate for its own age, among the boilers that it has left" {
  // In 2032, 25% of 1,000 twenty-year-olds fail, and 5% of 2,000 ten-year-olds.
  expect fleet.in_service(2032) == 3000
  expect fleet.shares(2032) == [250, 100]
  expect fleet.demand(2032) == 350
}

test "a batch needs nothing before it's installed" {
  expect fleet.shares(2021)[1] == 0
  expect fleet.shares(2022)[1] == 40
}

test "a batch that has all been retired needs nothing, even at the worst failure rate" {
  gone = Fleet {
    batches: [Batch { year: 2012, installed: 80 }],
    failures: Failures { early_rate: 3, wear_age: 2, wear_years: 1, worn_rate: 25 },
    median_life: 8,
  }

  expect gone.in_service(2036) == 0 and gone.demand(2036) == 0
}

test "half a failure needs a board, which goes to the older of two equal batches" {
  tiny = Fleet {
    batches: [
      Batch { year: 2012, installed: 1 },
      Batch { year: 2025, installed: 26 },
      Batch { year: 2026, installed: 26 },
    ],
    failures: Failures { early_rate: 1, wear_age: 9, wear_years: 5, worn_rate: 9 },
    median_life: 14,
  }

  expect tiny.batches.map(batch => tiny.batch_in_service(batch, 2027)) == [0, 25, 25]
  expect tiny.demand(2027) == 1 and tiny.shares(2027) == [0, 1, 0]
}
