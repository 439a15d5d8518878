// Totals of elements, and the health index that's formed from them.
part health_proofs

import ./elements { Element }
import ./states { States }

pub type Points = Decimal(1)
pub type Health = Points where 0 <= it <= 100
pub type Importance = Int where 1 <= it <= 1000

// One element of one span.
pub data Part { element: Element, states: States }

// Whether these are the same parts in the same order, each of which `has_worn`.
pub spec fn have_worn(before: [Part], after: [Part]) -> Bool {
  before.size == after.size and every at in 0..before.size {
    before[at].element == after[at].element and states.has_worn(before[at].states, after[at].states)
  }
}

// The importance of each element that doesn't have its group's.
pub data Weights { overrides: Map<Element, Importance> = Map() }

table default_importance(group: elements.Group) -> Importance {
  :girder  => 10
  :deck    => 8
  :bearing => 4
  :joint   => 2
  :railing => 1
}

pub fn Weights.of(self, element: Element) -> Importance {
  claim if @overrides.get(element) is some(given) { result == given }

  @overrides.get(element) else default_importance(element.group)
}

// What a part adds to an element's total.
spec fn share_of(part: Part, element: Element) -> States {
  if part.element == element {
    part.states
  } else {
    States { good: 0, fair: 0, poor: 0, severe: 0 }
  }
}

// Adds up the parts that are of this element.
pub fn pool(parts: [Part], element: Element) -> States {
  claim result.good == parts.sum(part => share_of(part, element).good)
  claim result.fair == parts.sum(part => share_of(part, element).fair)
  claim result.poor == parts.sum(part => share_of(part, element).poor)
  claim result.severe == parts.sum(part => share_of(part, element).severe)
  claim quantity(result) == pooled_quantity(parts, element)
  claim thirds(result) == pooled_thirds(parts, element)

  var sum = States.empty()
  for part in parts {
    if part.element == element { sum = sum.plus(part.states) }
  }

  sum
}

// Scores are kept much finer than they're printed, so that only the last step's rounding shows.
const score_per_tenth = 3_000_000

// Good counts in full, fair as two thirds, poor as one third and severe as nothing.
fn score(states: States) -> i128 {
  require states.total() > 0
  claim result == score_of(thirds(states), quantity(states))

  (3 * states.good + 2 * states.fair + states.poor) * (1000 * score_per_tenth / 3) / states.total()
}

fn weighted_mean(weighted_scores: i128, weight: i128) -> Points {
  Points.units(Int((weighted_scores / weight + score_per_tenth / 2) / score_per_tenth))
}

pub fn of_element(states: States) -> Points {
  require states.total() > 0
  claim 0 <= result <= 100
  claim result.units == nearest_tenth(score_of(thirds(states), quantity(states)))

  weighted_mean(score(states), 1)
}

// Returns the mean health of the elements that are present, weighted by importance, or none if
// there are none. Each element is pooled first, so a long span counts for more than a short one.
pub fn index(parts: [Part], weights: Weights) -> Points? {
  claim (result is none) == (total_weight(Element.all, parts, weights) == 0)
  claim if result is some(health) {
    0 <= health <= 100 and health.units == index_tenths(parts, weights)
  }

  var weighted_scores: i128 = 0, weight: i128 = 0
  for at, element in Element.all {
    invariant weighted_scores == total_score(Element.all[..at], parts, weights)

    // The prover can find this one, but it says what the mean is divided by.
    invariant weight == total_weight(Element.all[..at], parts, weights)
    invariant 0 <= weighted_scores <= weight * 1000 * score_per_tenth

    pooled = pool(parts, element)
    if pooled.total() > 0 {
      weighted_scores += weights.of(element) * score(pooled)
      weight += weights.of(element)
    }
  }

  if weight == 0 { none } else { weighted_mean(weighted_scores, weight) }
}
