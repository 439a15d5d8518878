fn entry_of(element: Element, total: Amount, percentages: [Amount; 4]) -> Entry {
  [good, fair, poor, severe] = percentages
  check(element, Figures { total, good, fair, poor, severe })
}

fn shares(element: Element, total: Amount, percentages: [Amount; 4]) -> [Amount; 4] {
  entry = entry_of(element, total, percentages)
  [entry.good, entry.fair, entry.poor, entry.severe]
}

test "each state gets its share, in hundredths or in whole bearings" {
  expect shares(:concrete_deck, 320, [70, 25, 5, 0]) == [224, 80, 16, 0]
  expect shares(:concrete_deck, 320.55, [87, 13, 0, 0]) == [278.88, 41.67, 0, 0]
  expect shares(:pot_bearing, 8, [70, 0, 30, 0]) == [6, 0, 2, 0]
  expect shares(:concrete_deck, 1_000_000_000, [99.99, 0, 0, 0.01]) == [999_900_000, 0, 0, 100_000]
}

test "shares that would all round the same way still make the total" {
  expect shares(:pot_bearing, 2, [30, 26, 44, 0]) == [1, 0, 1, 0]
  expect shares(:pot_bearing, 1, [33.33, 33.34, 33.33, 0]) == [0, 1, 0, 0]
  expect shares(:concrete_deck, 0.01, [26, 25, 25, 24]) == [0.01, 0, 0, 0]
}

test "a tie goes to the worse state, but never to one at 0%" {
  expect shares(:pot_bearing, 1, [50, 0, 0, 50]) == [0, 0, 0, 1]
  expect shares(:pot_bearing, 6, [25, 25, 25, 25]) == [1, 1, 2, 2]
  expect shares(:concrete_deck, 10.01, [50, 50, 0, 0]) == [5, 5.01, 0, 0]
}

test "the percentages must make exactly 100" {
  expect entry_of(:concrete_deck, 1, [99.99, 0, 0, 0]) fails :wrong_percentages(99.99)
  expect entry_of(:concrete_deck, 1, [100, 0, 0, 0.01]) fails :wrong_percentages(100.01)
  expect entry_of(:concrete_deck, 1, [110, -10, 0, 0]) fails :percentage_out_of_range
  expect entry_of(:concrete_deck, 1, [60, 50, 0, -10]) fails :percentage_out_of_range
  expect "{Slip.wrong_percentages(95)}" == "the percentages sum to 95, which is 5 short of 100"
  expect "{Slip.wrong_percentages(105)}" == "the percentages sum to 105, which is 5 over 100"
}

test "a total that the element can't have is refused, whatever the percentages make" {
  percentages: [Amount; 4] = [each(100, 70), 0, 0, 0]
  expect entry_of(:concrete_deck, 0, percentages) fails :no_total
  expect entry_of(:concrete_deck, -5, percentages) fails :negative
  expect entry_of(:concrete_deck, 1_000_000_000.01, percentages) fails :too_large
  expect entry_of(:pot_bearing, 7.5, percentages) fails :not_whole
}

test "no numbers make the check panic" (element: Element, total: Amount, percentages: [Amount; 4]) {
  _ = entry_of(element, total, percentages) catch Slip(_) { return }
}

// Tries every way to round each share down or up that makes the count, and returns the nearest.
// Of those that are as near, it has the most in the worst states.
fn nearest_split(count: Int, basis_points: [Int]) -> List<Int> {
  splits = List.filled_by(16, ups => {
    List.filled_by(4, at => count * basis_points[at] / 10_000 + ((ups >> at) & 1))
  })

  splits.filter(split => split.sum() == count).min_by(split => {
    distance = [0, 1, 2, 3].sum(at => (split[at] * 10_000 - count * basis_points[at]).abs())
    (distance, -split[3], -split[2], -split[1])
  }) else panic("some rounding makes the count")
}

type Count = Int where 1 <= it <= 1_000_000_000
type Cut = Int where 0 <= it <= 10_000

test "no other quantities are nearer to the percentages" (
  element: Element,
  count: Count,
  cuts: [Cut; 3],
) {
  // Coarse percentages often tie.
  coarseness = each(1, 500, 2500)
  ends = [0] + cuts.map(cut => cut / coarseness * coarseness).sorted() + [10_000]
  points = List.filled_by(4, at => ends[at + 1] - ends[at])
  given = points.map(each => Amount.units(each))
  step = if element.group == :bearing { 100 } else { 1 }

  found = shares(element, Amount.units(count * step), [given[0], given[1], given[2], given[3]])
  expect found.map(share => share.units) == nearest_split(count, points).map(share => share * step)
}
