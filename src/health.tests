fn part(element: Element, good: u32, fair: u32, poor: u32, severe: u32) -> Part {
  Part { element, states: States { good, fair, poor, severe } }
}

test "the four states count as 100, 66.7, 33.3 and 0" {
  expect of_element(part(:timber_deck, 5, 0, 0, 0).states) == 100
  expect of_element(part(:timber_deck, 0, 5, 0, 0).states) == 66.7
  expect of_element(part(:timber_deck, 0, 0, 5, 0).states) == 33.3
  expect of_element(part(:timber_deck, 0, 0, 0, 5).states) == 0
}

test "elements count by importance, whatever their size" {
  parts = [part(:timber_deck, 9000, 0, 0, 0), part(:pot_bearing, 0, 0, 0, 4)]
  expect index(parts, Weights {}) == 66.7
  expect index(parts, Weights { overrides: Map.of_pairs([(Element.pot_bearing, 24)]) }) == 25
}

test "one element's spans count by their size" {
  expect index([part(:timber_deck, 300, 0, 0, 0), part(:timber_deck, 0, 0, 0, 100)], Weights {})
    == 75
}

expect index([], Weights {}) is none

table Sample | element: Element | importance: F64 {
  deck       | :timber_deck     | 8.0
  girder     | :steel_girder    | 10.0
  joint      | :open_joint      | 2.0
  bearing    | :pot_bearing     | 4.0
  railing    | :metal_railing   | 1.0
}

test "the index is the plain formula's, to the nearest tenth" (rows: List<(Sample, [u16; 4])>) {
  var sum = 0.0, weight = 0.0
  for sample in Sample.all {
    var value = 0.0, total = 0.0
    for (each, quantities) in rows {
      if each != sample { continue }
      for state, quantity in quantities {
        value += F64(quantity) * (1.0 - F64(state) / 3.0)
        total += F64(quantity)
      }
    }

    if total > 0.0 {
      sum += sample.importance * 100.0 * value / total
      weight += sample.importance
    }
  }

  parts = rows.map(((sample, q)) => part(sample.element, q[0], q[1], q[2], q[3]))
  if index(parts, Weights {}) is some(health) {
    expect (F64(health) - sum / weight).abs() < 0.050001
  } else {
    expect weight == 0.0
  }
}
