// Turns states that are given as percentages of their total into an entry in quantities.
import ./elements { Element }
import ./entries { Amount, Entry, Figures, Slip }

// The percentages are from good to severe, as they were typed.
pub fn check(element: Element, total: Amount, percentages: [Amount; 4]) -> Entry {
  // The element may have this total if all of it could be good.
  _ = entries.check(element, Figures { total, good: total, fair: 0, poor: 0, severe: 0 })
  if not percentages.all(each => 0 <= each <= 100) { fail Slip.percentage_out_of_range }
  sum = percentages.sum()
  if sum != 100 { fail Slip.wrong_percentages(sum) }

  // The split is in hundredths, so each bearing stands as one until it's done.
  scale = if element.unit() == :each { 100 } else { 1 }

  // A tie goes to the earlier weight. The worst state is first, so that a tie can't hide damage.
  weights = [percentages[3].units, percentages[2].units, percentages[1].units, percentages[0].units]
  shares = Amount.units(total.units / scale).split_by_weights(weights)
    else panic("the percentages make 100")

  entries.check(element, Figures {
    total,
    good: shares[3] * scale,
    fair: shares[2] * scale,
    poor: shares[1] * scale,
    severe: shares[0] * scale,
  })
}
