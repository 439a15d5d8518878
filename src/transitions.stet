// Yearly transition tables. `rows[from][to]` is the share of the quantity in one state that's in
// the other a year later, in thousandths. States are numbered from 0, which is good, to 3, severe.
import ./states { Grains, States }

pub type Thousandths = Int where 0 <= it <= 1000

pub type Table { pub readonly rows: [[Thousandths; 4]; 4] }
  claim every from in 0..4 {
    @rows[from][0] + @rows[from][1] + @rows[from][2] + @rows[from][3] == 1000
  }
  claim every from in 0..4 {
    every to in 0..from { @rows[from][to] == 0 }
  }

pub type Fault = out_of_range | improves | wrong_sum(Int)
pub data BadRow { from: Size, fault: Fault }

pub BadRow is Shown {
  fn text(self) -> Text {
    row = "the row for {["good", "fair", "poor", "severe"][@from]}"
    match @fault {
      :out_of_range => "{row} has a share outside 0 to 1000"
      :improves => "{row} moves quantity to a better state"
      :wrong_sum(sum) => "{row} sums to {sum}, and must sum to 1000"
    }
  }
}

spec fn is_sound_row(from: Int, row: [Int; 4]) -> Bool {
  row[0] + row[1] + row[2] + row[3] == 1000
    and every to in 0..4 { row[to] >= 0 and (to >= from or row[to] == 0) }
}

fn check_row(from: Size, row: [Int; 4]) -> [Thousandths; 4] {
  require from < 4

  if row.any(each => each < 0 or each > 1000) { fail BadRow { from, fault: :out_of_range } }
  if row[..from].any(each => each > 0) { fail BadRow { from, fault: :improves } }
  sum = row[0] + row[1] + row[2] + row[3]
  if sum != 1000 { fail BadRow { from, fault: :wrong_sum(sum) } }
  [row[0], row[1], row[2], row[3]]
}

pub fn check(rows: [[Int; 4]; 4]) -> Table {
  claim succeeds == every from in 0..4 { is_sound_row(from, rows[from]) }
  claim if succeeds {
    every from in 0..4 {
      every to in 0..4 { result.rows[from][to] == rows[from][to] }
    }
  }

  Table {
    rows: [
      check_row(0, rows[0]),
      check_row(1, rows[1]),
      check_row(2, rows[2]),
      check_row(3, rows[3]),
    ],
  }
}

// Whether `result` is within three grains of the exact Markov step, which is in thousandths of one.
spec fn is_near(result: Int, exact: Int) -> Bool { -3000 < 1000 * result - exact < 3000 }

// What the table sends to one state from all four, in thousandths of a grain.
spec fn inflow(yearly: Table, now: States, to: Size) -> Int {
  require to < 4

  now.good * yearly.rows[0][to]
    + now.fair * yearly.rows[1][to]
    + now.poor * yearly.rows[2][to]
    + now.severe * yearly.rows[3][to]
}

// Whether `later` is `now` times the table.
pub spec fn is_markov_step(yearly: Table, now: States, later: States) -> Bool {
  is_near(later.good, inflow(yearly, now, 0))
    and is_near(later.fair, inflow(yearly, now, 1))
    and is_near(later.poor, inflow(yearly, now, 2))
    and is_near(later.severe, inflow(yearly, now, 3))
}

// Returns the states a year later. What moves is rounded down to a grain, and the rest stays put.
pub fn Table.advance(self, now: States) -> States {
  claim states.has_worn(now, result)
  claim is_markov_step(self, now, result)

  good_to_fair = share(now.good, @rows[0][1])
  good_to_poor = share(now.good, @rows[0][2])
  good_to_severe = share(now.good, @rows[0][3])
  fair_to_poor = share(now.fair, @rows[1][2])
  fair_to_severe = share(now.fair, @rows[1][3])
  poor_to_severe = share(now.poor, @rows[2][3])
  States {
    good: now.good - good_to_fair - good_to_poor - good_to_severe,
    fair: now.fair + good_to_fair - fair_to_poor - fair_to_severe,
    poor: now.poor + good_to_poor + fair_to_poor - poor_to_severe,
    severe: now.severe + good_to_severe + fair_to_severe + poor_to_severe,
  }
}

fn share(quantity: Grains, thousandths: Thousandths) -> Grains { quantity * thousandths / 1000 }
