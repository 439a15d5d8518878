import ./entries { Amount, Figures }
import ./health { Weights }
import ./inputs

// Returns a note that was entered in 2000.
fn noted(element: Element, good: Amount, fair: Amount, poor: Amount, severe: Amount) -> Note {
  figures = Figures { total: good + fair + poor + severe, good, fair, poor, severe }
  Note { span: "1", entered: inputs.date("2000-06-01"), entry: entries.check(element, figures) }
}

fn tables(element: Element, rows: [[Int; 4]; 4]) -> Map<Element, Table> {
  Map.of_pairs([(element, transitions.check(rows))])
}

const halving = [[500, 500, 0, 0], [0, 500, 500, 0], [0, 0, 500, 500], [0, 0, 0, 1000]]

test "a deck is due in the first year below the trigger, and not in one that's at it" {
  years = run([noted(:timber_deck, 80, 0, 0, 0)], tables(:timber_deck, halving), 2000, 2003)
  expect years.map(year => health.of_element(year.parts[0].states)) == [100, 83.3, 66.7, 50]
  expect years[3].parts[0] == noted(:timber_deck, 10, 30, 30, 10).part()
  expect years_until_repair(years, 0, 100) == 1
  expect years_until_repair(years, 0, 50.1) == 3
  expect years_until_repair(years, 0, 50) is none
}

test "rounding doesn't stop a single bearing from wearing" {
  slow = [[999, 1, 0, 0], [0, 1000, 0, 0], [0, 0, 1000, 0], [0, 0, 0, 1000]]
  years = run([noted(:pot_bearing, 1, 0, 0, 0)], tables(:pot_bearing, slow), 2000, 2693)
  expect years[693].parts[0].states.rounded().good == 0.5
}

test "each element without a table is named once" {
  all = [Element.open_joint, :timber_deck, :open_joint].map(element => noted(element, 1, 0, 0, 0))
  expect run(all, tables(:timber_deck, halving), 2000, 2001) fails NoTable {
    elements: [:open_joint],
  }
}

// The textbook chain, in floats.
data Spread { good: F64, fair: F64, poor: F64, severe: F64 }
Spread is vector

fn Spread.of(row: [Int; 4]) -> Spread {
  Spread { good: F64(row[0]), fair: F64(row[1]), poor: F64(row[2]), severe: F64(row[3]) }
}

fn Spread.next(self, rows: [[Int; 4]; 4]) -> Spread {
  from_better = Spread.of(rows[0]) * @good + Spread.of(rows[1]) * @fair
  (from_better + Spread.of(rows[2]) * @poor + Spread.of(rows[3]) * @severe) / 1000
}

test "a forecast prints the textbook chain, keeps its total and never gains health" (
  start: [u32; 4],
  cuts: inputs.Cuts,
) {
  hundredths = [Int(start[0]) + 1, Int(start[1]), Int(start[2]), Int(start[3])]
  amounts = hundredths.map(each => Amount.units(each))
  rows = inputs.cut_table(cuts)
  deck = noted(:timber_deck, amounts[0], amounts[1], amounts[2], amounts[3])

  var model = Spread.of(hundredths) / 100, last_index: health.Points = 100
  for year in run([deck], tables(:timber_deck, rows), 2000, 2060) {
    shown = year.parts[0].states.rounded()
    expect shown.good + shown.fair + shown.poor + shown.severe == amounts.sum()

    error = model
      - Spread.of([shown.good.units, shown.fair.units, shown.poor.units, shown.severe.units]) / 100
    expect [error.good, error.fair, error.poor, error.severe].all(each => each.abs() < 0.01001)
    model = model.next(rows)

    index = health.index(year.parts, Weights {}) else panic("there's a deck")
    expect 0 <= index <= last_index
    last_index = index
  }
}
