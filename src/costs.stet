// What it costs to make a note's quantities good.
import ./entries { Amount }
import ./states { States }

pub type Price = Amount where 0 <= it <= 1_000_000

// The price of making one unit in each of these states good.
pub data Prices { fair: Price, poor: Price, severe: Price }

// Whole units of money. The repairs in one plan can add up to more than an Int holds.
pub type Money = i128 where it >= 0

// A grain times a price in hundredths is this fraction of a unit of money.
const fractions_per_unit = 100 * 100 * states.grains_per_hundredth

// The quantities are in trillionths and the prices in hundredths.
pub spec fn rounded_cost(prices: Prices, worn: States) -> Int {
  exact = worn.fair * prices.fair.units
    + worn.poor * prices.poor.units
    + worn.severe * prices.severe.units
  exact / 100_000_000_000_000
    + if exact % 100_000_000_000_000 >= 50_000_000_000_000 { 1 } else { 0 }
}

// Only the sum is rounded, and a half goes up.
pub fn Prices.cost_of(self, worn: States) -> Money {
  claim result == rounded_cost(self, worn)

  exact = worn.fair * @fair.units + worn.poor * @poor.units + worn.severe * @severe.units
  (exact + fractions_per_unit / 2) / fractions_per_unit
}
