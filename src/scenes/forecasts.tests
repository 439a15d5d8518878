// Forecasts of the bridge and of one element, and their repair lines.
import server/scenarios { CommandResult, run_command, write_file }
import ../elements { Element }
import ../main { with_tool }
import ./helpers {
  answer, column, first_day, halving_decks, printed, recent_day, second_day, tenth_a_year,
  two_spans, with_owner, write_two_sessions,
}

test "the bridge's forecast starts from the last session, and names each deck's year"
    with scenarios {
  with_tool(() => {
    write_file("owner.txt", halving_decks)
    _ = answer(
      "span 3\n12 20 0 0 0 20\nspan 1\n310 8 4 2 2 0\n12 80 80 0 0 0\nspan 2\n12 8 4 4 0 0"
    )
    expect answer("years 2\nforecast", with_owner(second_day)) == """
        Forecasts now look 2 years ahead.
        Whole bridge, from the session of 1999-05-04
        Element                        Year   Total   Good   Fair   Poor  Severe  Health
        12 concrete-deck, m2           1999  108.00  84.00   4.00   0.00   20.00    80.2
                                       2001  108.00  21.00  43.00  23.00   21.00    53.1
        310 elastomeric-bearing, each  1999    8.00   4.00   2.00   2.00    0.00    75.0
                                       2001    8.00   4.00   2.00   2.00    0.00    75.0

        Year  Health index
        1999          78.5
        2001          60.4

        Span 1: 12 concrete-deck falls below the repair trigger of 70.0 in 2001
        Span 2: 12 concrete-deck falls below the repair trigger of 70.0 in 2000
        Span 3: 12 concrete-deck is already below the repair trigger of 70.0

        """
  })
}

test "one element is forecast year by year" with scenarios {
  with_tool(() => {
    write_file("owner.txt", halving_decks)
    expect answer(two_spans + "span 1\nyears 1\nforecast 12", with_owner(first_day)).ends_with("""
        Span 1: 12 concrete-deck, from the session of 1999-05-04
        Year  Unit   Total    Good    Fair   Poor  Severe  Health
        1999  m2    300.00  240.00   60.00   0.00    0.00    93.3
        2000  m2    300.00  120.00  150.00  30.00    0.00    76.7
        Span 1: 12 concrete-deck doesn't fall below the repair trigger of 70.0 by 2000

        """)
  })
}

test "unless they're set, the trigger is 60 and a forecast looks 30 years ahead" with scenarios {
  with_tool(() => {
    write_file("owner.txt", halving_decks.replace("trigger 70", ""))
    _ = answer("span 1\n12 80 80 0 0 0\nyears 2")

    bridge = answer("forecast", with_owner(first_day))
    expect column(bridge, "Severe", 6) == ["1999", "2009", "2019", "2029"]
    expect column(bridge, "Health index", 1)
      == ["1999", "2004", "2009", "2014", "2019", "2024", "2029"]
    expect bridge.ends_with("12 concrete-deck falls below the repair trigger of 60.0 in 2002\n")
    expect answer("span 1\nforecast 12", with_owner(first_day)).ends_with("""
        2029  m2    80.00   0.00   0.00   0.00   80.00     0.0
        Span 1: 12 concrete-deck falls below the repair trigger of 60.0 in 2002

        """)
  })
}

test "every kind of deck has a repair year, and nothing else has" with scenarios {
  with_tool(() => {
    codes = Element.all.map(element => element.code)
    listed = codes.map(code => "{code}").join(" ")
    write_file("owner.txt", "table {listed}\n0 0 0 1000\n0 0 0 1000\n0 0 0 1000\n0 0 0 1000")
    _ = answer("span 1\n" + codes.map(code => "{code} 1 1 0 0 0\n").join(""))

    input = each("forecast", "span 1\n" + codes.map(code => "forecast {code}\n").join(""))
    report = answer("years 1\n{input}", with_owner(first_day))
    due = report.lines().filter(line => line.contains("repair trigger"))
    expect due.filter_map(line => (try line.words().get(2)).to_int())
      == [12, 13, 15, 16, 28, 29, 30, 31, 38, 54, 60]
    expect due.all(line => line.ends_with("falls below the repair trigger of 60.0 in 2000"))
  })
}

test "an element with its own trigger has a repair line in both forecasts" with scenarios {
  with_tool(() => {
    _ = answer("span 2\n12 1000 0 1000 0 0", recent_day)
    _ = answer("span 1\n330 100 100 0 0 0\n300 100 100 0 0 0\n12 1000 1000 0 0 0", recent_day)
    settings = "trigger 12 65\ntrigger 300 95\ntrigger 99"
    input = "years 2\nforecast\nspan 1\nforecast 300\n"
    write_file("owner.txt", "{settings}\n{tenth_a_year()}")
    expect printed(input, with_owner(recent_day)) == """
        Session of 2024-06-01, starting from 4 notes of 2024-06-01.
        Forecasts now look 2 years ahead.
        Whole bridge, from the session of 2024-06-01
        Element                  Year    Total     Good     Fair    Poor  Severe  Health
        12 concrete-deck, m2     2024  2000.00  1000.00  1000.00    0.00    0.00    83.3
                                 2026  2000.00   810.00   990.00  190.00   10.00    76.7
        300 strip-seal-joint, m  2024   100.00   100.00     0.00    0.00    0.00   100.0
                                 2026   100.00    81.00    18.00    1.00    0.00    93.3
        330 metal-railing, m     2024   100.00   100.00     0.00    0.00    0.00   100.0
                                 2026   100.00    81.00    18.00    1.00    0.00    93.3

        Year  Health index
        2024          87.9
        2026          81.2

        Span 1: 12 concrete-deck doesn't fall below the repair trigger of 65.0 by 2026
        Span 1: 300 strip-seal-joint falls below the repair trigger of 95.0 in 2026
        Span 2: 12 concrete-deck falls below the repair trigger of 65.0 in 2025
        Span 1
          12 concrete-deck, 1000 m2: good 1000, fair 0, poor 0, severe 0
          300 strip-seal-joint, 100 m: good 100, fair 0, poor 0, severe 0
          330 metal-railing, 100 m: good 100, fair 0, poor 0, severe 0
        Span 1: 300 strip-seal-joint, from the session of 2024-06-01
        Year  Unit   Total    Good   Fair  Poor  Severe  Health
        2024  m     100.00  100.00   0.00  0.00    0.00   100.0
        2025  m     100.00   90.00  10.00  0.00    0.00    96.7
        2026  m     100.00   81.00  18.00  1.00    0.00    93.3
        Span 1: 300 strip-seal-joint falls below the repair trigger of 95.0 in 2026

        """
  })
}

test "a forecast is refused without a note, a table or a sensible horizon" with scenarios {
  with_tool(() => {
    expect answer("forecast") == "There are no notes yet.\n"
    _ = answer(two_spans)
    expect run_command(first_day, input: "forecast\nspan 2\nforecast 310\nyears 0").stderr == """
        rollup: line 1: there's no transition table for 12 concrete-deck, 310 elastomeric-bearing; give the owner's file with --owner
        rollup: line 3: span 2 has no note on 310 elastomeric-bearing
        rollup: line 4: expected years N, with N from 1 to 1000

        """
  })
}

test "a missing table stops the bridge's forecast and plan, but not another element's"
    with scenarios {
  with_tool(() => {
    write_two_sessions()
    write_file("owner.txt", "trigger 70\n{tenth_a_year("12")}")
    input = "forecast\nplan\nspan 1\nyears 1\nforecast 12\n"
    expect run_command(with_owner(recent_day), input: input) == CommandResult {
      exit_code: 1,
      stdout: """
        Session of 2024-06-01, starting from 2 notes of 2022-05-04.
        Span 1
          12 concrete-deck, 300 m2: good 0, fair 300, poor 0, severe 0 (from 2022-05-04)
          310 elastomeric-bearing, 8 each: good 4, fair 2, poor 2, severe 0 (from 2020-05-04)
        Forecasts now look 1 year ahead.
        Span 1: 12 concrete-deck, from the session of 2022-05-04
        Year  Unit   Total  Good    Fair   Poor  Severe  Health
        2022  m2    300.00  0.00  300.00   0.00    0.00    66.7
        2023  m2    300.00  0.00  270.00  30.00    0.00    63.3
        Span 1: 12 concrete-deck is already below the repair trigger of 70.0

        """,
      stderr: """
        rollup: line 1: there's no transition table for 310 elastomeric-bearing; give the owner's file with --owner
        rollup: line 2: there's no transition table for 310 elastomeric-bearing; give the owner's file with --owner

        """,
    }
  })
}
