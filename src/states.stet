// A quantity as it's spread over the four condition states.
//
// The numbers are whole grains and not floats, so that totals are exact. A grain is a trillionth of
// a unit, which lets even a single bearing wear by a small share each year.
import ./entries { Amount, Entry }

pub type Grains = i128 where it >= 0

pub const grains_per_hundredth = 10_000_000_000

pub data States { good: Grains, fair: Grains, poor: Grains, severe: Grains }

fn grains(amount: Amount) -> Grains { i128(amount.units) * grains_per_hundredth }

pub fn States.of(entry: Entry) -> States {
  claim result.total() == entry.total.units * grains_per_hundredth

  States {
    good: grains(entry.good),
    fair: grains(entry.fair),
    poor: grains(entry.poor),
    severe: grains(entry.severe),
  }
}

pub fn States.empty() -> States { States { good: 0, fair: 0, poor: 0, severe: 0 } }

pub fn States.total(self) -> Grains { @good + @fair + @poor + @severe }

pub fn States.made_good(self) -> States { States { good: @total(), fair: 0, poor: 0, severe: 0 } }

pub fn States.plus(self, other: States) -> States {
  States {
    good: @good + other.good,
    fair: @fair + other.fair,
    poor: @poor + other.poor,
    severe: @severe + other.severe,
  }
}

// Whether `after` is the same quantity as `before`, with none of it moved to a better state.
pub spec fn has_worn(before: States, after: States) -> Bool {
  after.good <= before.good
    and after.good + after.fair <= before.good + before.fair
    and after.good + after.fair + after.poor <= before.good + before.fair + before.poor
    and after.good + after.fair + after.poor + after.severe
      == before.good + before.fair + before.poor + before.severe
}

fn nearest_hundredth(quantity: Grains) -> Amount {
  Amount.units(Int((quantity + grains_per_hundredth / 2) / grains_per_hundredth))
}

// Whether a printed amount is less than a hundredth from the quantity that it stands for.
spec fn shows(amount: Amount, quantity: Grains) -> Bool {
  -grains_per_hundredth < amount.units * grains_per_hundredth - quantity < grains_per_hundredth
}

// Returns the figures to print. Rounding the running sums, and not each state by itself, keeps the
// four adding up to the total.
pub fn States.rounded(self) -> entries.Figures {
  claim result.good + result.fair + result.poor + result.severe == result.total
  claim result.good >= 0 and result.fair >= 0 and result.poor >= 0 and result.severe >= 0
  claim shows(result.good, @good) and shows(result.fair, @fair)
  claim shows(result.poor, @poor) and shows(result.severe, @severe)
  claim if @total() % grains_per_hundredth == 0 {
    result.total.units * grains_per_hundredth == @total()
  }

  good = nearest_hundredth(@good)
  fair_or_better = nearest_hundredth(@good + @fair)
  poor_or_better = nearest_hundredth(@good + @fair + @poor)
  total = nearest_hundredth(@total())
  entries.Figures {
    total,
    good,
    fair: fair_or_better - good,
    poor: poor_or_better - fair_or_better,
    severe: total - poor_or_better,
  }
}

// What's printed for an entry is what was entered.
pub proof fn entries_print_as_entered(entry: Entry) {
  claim States.of(entry).rounded() == entry.figures()
}
