// Yearly transition tables. `rows[from][to]` is the share of the quantity in one state that's in
// the other a year later, in thousandths. States are numbered from 0, which is good, to 3, severe.

pub type Thousandths = Int where 0 <= it <= 1000

pub type Table { pub readonly rows: [[Thousandths; 4]; 4] }
  claim every from in 0..4 {
    @rows[from][0] + @rows[from][1] + @rows[from][2] + @rows[from][3] == 1000
  }
  claim every from in 0..4 {
    every to in 0..from { @rows[from][to] == 0 }
  }

pub type Fault = out_of_range | improves | wrong_sum(Int)
pub data BadRow { from: Size, fault: Fault }

pub BadRow is Shown {
  fn text(self) -> Text {
    row = "the row for {["good", "fair", "poor", "severe"][@from]}"
    match @fault {
      :out_of_range => "{row} has a share outside 0 to 1000"
      :improves => "{row} moves quantity to a better state"
      :wrong_sum(sum) => "{row} sums to {sum}, and must sum to 1000"
    }
  }
}

spec fn is_sound_row(from: Int, row: [Int; 4]) -> Bool {
  row[0] + row[1] + row[2] + row[3] == 1000
    and every to in 0..4 { row[to] >= 0 and (to >= from or row[to] == 0) }
}

fn check_row(from: Size, row: [Int; 4]) -> [Thousandths; 4] {
  require from < 4

  if row.any(share => share < 0 or share > 1000) { fail BadRow { from, fault: :out_of_range } }
  if row[..from].any(share => share > 0) { fail BadRow { from, fault: :improves } }
  sum = row[0] + row[1] + row[2] + row[3]
  if sum != 1000 { fail BadRow { from, fault: :wrong_sum(sum) } }
  [row[0], row[1], row[2], row[3]]
}

pub fn check(rows: [[Int; 4]; 4]) -> Table {
  claim succeeds == every from in 0..4 { is_sound_row(from, rows[from]) }
  claim if succeeds {
    every from in 0..4 {
      every to in 0..4 { result.rows[from][to] == rows[from][to] }
    }
  }

  Table {
    rows: [
      check_row(0, rows[0]),
      check_row(1, rows[1]),
      check_row(2, rows[2]),
      check_row(3, rows[3]),
    ],
  }
}
