// The health index in exact arithmetic, and why wear never raises it.
part of health

spec fn quantity(states: States) -> Int { states.good + states.fair + states.poor + states.severe }

spec fn thirds(states: States) -> Int { 3 * states.good + 2 * states.fair + states.poor }

spec fn pooled_quantity(parts: [Part], element: Element) -> Int {
  parts.sum(part => if part.element == element { quantity(part.states) } else { 0 })
}

spec fn pooled_thirds(parts: [Part], element: Element) -> Int {
  parts.sum(part => if part.element == element { thirds(part.states) } else { 0 })
}

// A perfect score is three billion.
spec fn score_of(thirds_left: Int, whole: Int) -> Int {
  if whole > 0 { thirds_left * 1_000_000_000 / whole } else { 0 }
}

spec fn nearest_tenth(score: Int) -> Int { (score + 1_500_000) / 3_000_000 }

// An element's health as it's printed, in tenths.
pub spec fn tenths(states: States) -> Int {
  nearest_tenth(score_of(thirds(states), quantity(states)))
}

spec fn weight_in(parts: [Part], weights: Weights, element: Element) -> Int {
  if pooled_quantity(parts, element) > 0 { weights.of(element) } else { 0 }
}

spec fn weighted_score(parts: [Part], weights: Weights, element: Element) -> Int {
  weights.of(element) * score_of(pooled_thirds(parts, element), pooled_quantity(parts, element))
}

spec fn total_weight(among: [Element], parts: [Part], weights: Weights) -> Int {
  among.sum(element => weight_in(parts, weights, element))
}

spec fn total_score(among: [Element], parts: [Part], weights: Weights) -> Int {
  among.sum(element => weighted_score(parts, weights, element))
}

spec fn index_tenths(parts: [Part], weights: Weights) -> Int {
  weight = total_weight(Element.all, parts, weights)
  if weight > 0 {
    nearest_tenth(total_score(Element.all, parts, weights) / weight)
  } else {
    0
  }
}

proof fn less_scores_less(less: Int, more: Int, whole: Int) {
  require 0 <= less <= more
  claim 0 <= score_of(less, whole) <= score_of(more, whole)
}

proof fn pools_wear(before: [Part], after: [Part], element: Element) {
  require have_worn(before, after)
  claim pooled_quantity(after, element) == pooled_quantity(before, element)
  claim 0 <= pooled_thirds(after, element) <= pooled_thirds(before, element)

  if before.size > 0 {
    pools_wear(before[..before.size - 1], after[..after.size - 1], element)
  }
}

proof fn scores_wear(among: [Element], before: [Part], after: [Part], weights: Weights) {
  require have_worn(before, after)
  claim total_weight(among, after, weights) == total_weight(among, before, weights)
  claim 0 <= total_score(among, after, weights) <= total_score(among, before, weights)

  if among.last() is some(element) {
    scores_wear(among[..among.size - 1], before, after, weights)
    pools_wear(before, after, element)
  }
}

pub proof fn wear_never_raises_the_index(before: [Part], after: [Part], weights: Weights) {
  require have_worn(before, after)
  claim if index(before, weights) is some(earlier) {
    index(after, weights) is some(later) and later <= earlier
  }

  scores_wear(Element.all, before, after, weights)
}

pub proof fn wear_never_raises_an_element(before: States, after: States) {
  require quantity(before) > 0, states.has_worn(before, after)
  claim of_element(after) <= of_element(before)

  less_scores_less(thirds(after), thirds(before), quantity(before))
}
