const unit = 100 * states.grains_per_hundredth

test "each state has its own price, and what's good costs nothing" {
  prices = Prices { fair: 10, poor: 200, severe: 3000 }
  expect prices.cost_of(States { good: 9 * unit, fair: unit, poor: 2 * unit, severe: 3 * unit })
    == 9410
}

test "only the sum is rounded, and a half goes up" {
  prices = Prices { fair: 0.25, poor: 0.25, severe: 0 }
  expect prices.cost_of(States { good: 0, fair: unit, poor: unit, severe: 0 }) == 1
  expect prices.cost_of(States { good: 0, fair: unit, poor: unit - 1, severe: 0 }) == 0
  expect prices.cost_of(States { good: 0, fair: 5 * unit, poor: 5 * unit, severe: 0 }) == 3
}

test "a quantity too small to print is paid for, and so is the largest" {
  dearest = Prices { fair: 1_000_000, poor: 1_000_000, severe: 1_000_000 }
  expect dearest.cost_of(States { ..States.empty(), fair: unit / 1000 }) == 1000
  expect dearest.cost_of(States { ..States.empty(), severe: i128(unit) * 1_000_000_000 })
    == 1_000_000_000_000_000
}
