// The totals, and the owner's importance in every health index.
import server/scenarios { write_file }
import ../main { with_tool }
import ./helpers { answer, column, first_day, halving_decks, second_day, two_spans, with_owner }

test "the rollup totals each span and the whole bridge" with scenarios {
  with_tool(() => {
    expect answer("rollup") == "There are no notes yet.\n"
    expect answer(two_spans + "rollup").ends_with("""
        Span 1: health index 87.2
        Element                  Unit   Total    Good   Fair  Poor  Severe  Health
        12 concrete-deck         m2    300.00  240.00  60.00  0.00    0.00    93.3
        310 elastomeric-bearing  each    8.00    4.00   2.00  2.00    0.00    75.0

        Span 2: health index 42.0
        Element           Unit   Total  Good   Fair   Poor  Severe  Health
        12 concrete-deck  m2    100.50  0.50  50.00  25.00   25.00    42.0

        Whole bridge: health index 78.6
        Element                  Unit   Total    Good    Fair   Poor  Severe  Health
        12 concrete-deck         m2    400.50  240.50  110.00  25.00   25.00    80.4
        310 elastomeric-bearing  each    8.00    4.00    2.00   2.00    0.00    75.0

        """)
  })
}

test "the owner's importance weights the index" with scenarios {
  with_tool(() => {
    write_file("owner.txt", "importance 310 8\n")
    expect answer(two_spans + "rollup", with_owner(first_day))
      .contains("Whole bridge: health index 77.7\n")
  })
}

test "every index that's printed uses the owner's importance" with scenarios {
  with_tool(() => {
    _ = answer("span 1\n12 80 80 0 0 0\n310 8 0 0 0 8")
    write_file("owner.txt", "importance 12 1\nimportance 310 3\n{halving_decks}")
    later = with_owner(second_day)

    // The deck is a quarter of the weight. By default it would be two thirds.
    rollup = answer(each("rollup", "rollup 1999-05-04"), later)
    expect rollup.contains("Span 1: health index 25.0\n")
    expect rollup.contains("Whole bridge: health index 25.0\n")
    expect answer("history", later)
      == "1999-05-04  health index 25.0, 2 notes, 2 entered that day\n"
    expect column(answer("years 3\nforecast", later), "Health index", 0) == ["25.0", "12.5"]
  })
}
