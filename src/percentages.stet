// Turns states that are given as percentages of their total into an entry in quantities.
import ./elements { Element }
import ./entries { Amount, Entry, Figures, Slip }

// Reads a percentage, with or without its %.
pub fn read(word: Str) -> Amount? { entries.read_amount(word.trim_suffix("%")) }

// Whether any of these words, which were read as `amounts`, is a quantity and not a percentage.
// Only a 0 may go without its %.
pub fn has_a_quantity(words: [Str], amounts: [Amount]) -> Bool {
  any at, word in words { amounts[at] != 0 and not word.ends_with("%") }
}

// The least that a quantity of this element can change by, in hundredths.
spec fn step(element: Element) -> Int {
  if element.group == :bearing { 100 } else { 1 }
}

spec fn is_sound(element: Element, given: Figures) -> Bool {
  0 < given.total <= 1_000_000_000
    and given.total.units % step(element) == 0
    and given.good.units + given.fair.units + given.poor.units + given.severe.units == 10_000
    and every percentage in [given.good, given.fair, given.poor, given.severe] { percentage >= 0 }
}

// Whether a quantity is less than a hundredth, or one bearing, from its exact share of the total.
spec fn is_share(quantity: Amount, element: Element, total: Amount, percentage: Amount) -> Bool {
  -10_000 * step(element)
    < quantity.units * 10_000 - total.units * percentage.units
    < 10_000 * step(element)
}

// `given` is a total, and the percentage of it that's in each state.
pub fn check(element: Element, given: Figures) -> Entry {
  spec percentages = [given.good, given.fair, given.poor, given.severe]
  claim never panics
  claim succeeds == is_sound(element, given)
  claim if succeeds { result.element == element and result.total == given.total }
  claim if succeeds {
    every at, quantity in [result.good, result.fair, result.poor, result.severe] {
      is_share(quantity, element, given.total, percentages[at])
    }
  }

  // Rounding never makes up a state that the inspector didn't see.
  claim if succeeds {
    every at, quantity in [result.good, result.fair, result.poor, result.severe] {
      if percentages[at] == 0 { quantity == 0 }
    }
  }

  // The element may have this total if all of it could be good.
  total = given.total
  _ = entries.check(element, Figures { total, good: total, fair: 0, poor: 0, severe: 0 })
  if not given.states().all(each => 0 <= each <= 100) { fail Slip.percentage_out_of_range }
  sum = given.states().sum()
  if sum != 100 { fail Slip.wrong_percentages(sum) }

  // The split is in hundredths, so each bearing stands as one until it's done.
  scale = if element.unit() == :each { 100 } else { 1 }

  // A tie goes to the earlier weight. The worst state is first, so that a tie can't hide damage.
  weights = [given.severe.units, given.poor.units, given.fair.units, given.good.units]
  shares = Amount.units(total.units / scale).split_by_weights(weights)
    else panic("the percentages make 100")
  [severe, poor, fair, good] =
    shares.map(share => share * scale)[..] else panic("each weight has a share")

  entries.check(element, Figures { total, good, fair, poor, severe })
}
