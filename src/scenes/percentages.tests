// Entries whose states are given as percentages.
import server/scenarios { CommandResult, read_file, run_command, write_file }
import ../main { with_tool }
import ./helpers { answer, on_day, printed, recent_day, tenth_a_year, with_owner }

test "percentages are confirmed, saved and reported as quantities" with scenarios {
  with_tool(() => {
    first = """
        span 1
        12 320 70% 25% 5% 0%
        107 120 100 20 0 0
        elast 8 50% 25% 12.5% 12.5%
        330 60.5 0 0 0 100%
        rollup
        """
    expect printed(first, recent_day) == """
        Session of 2024-06-01, the first for this bridge.
        Span 1 has no notes yet.
        Span 1: 12 concrete-deck, 320 m2: good 224, fair 80, poor 16, severe 0
        Span 1: 107 steel-girder, 120 m: good 100, fair 20, poor 0, severe 0
        Span 1: 310 elastomeric-bearing, 8 each: good 4, fair 2, poor 1, severe 1
        Span 1: 330 metal-railing, 60.5 m: good 0, fair 0, poor 0, severe 60.5
        Span 1: health index 84.1
        Element                  Unit   Total    Good   Fair   Poor  Severe  Health
        12 concrete-deck         m2    320.00  224.00  80.00  16.00    0.00    88.3
        107 steel-girder         m     120.00  100.00  20.00   0.00    0.00    94.4
        310 elastomeric-bearing  each    8.00    4.00   2.00   1.00    1.00    70.8
        330 metal-railing        m      60.50    0.00   0.00   0.00   60.50     0.0

        Whole bridge: health index 84.1
        Element                  Unit   Total    Good   Fair   Poor  Severe  Health
        12 concrete-deck         m2    320.00  224.00  80.00  16.00    0.00    88.3
        107 steel-girder         m     120.00  100.00  20.00   0.00    0.00    94.4
        310 elastomeric-bearing  each    8.00    4.00   2.00   1.00    1.00    70.8
        330 metal-railing        m      60.50    0.00   0.00   0.00   60.50     0.0

        """

    write_file("owner.txt", tenth_a_year("12"))
    second = """
        span 1
        12 320 40.25% 39.75% 20% 0
        years 2
        forecast 12
        history
        """
    expect answer(second, with_owner(on_day("2026-06-01"))) == """
        Span 1
          12 concrete-deck, 320 m2: good 224, fair 80, poor 16, severe 0 (from 2024-06-01)
          107 steel-girder, 120 m: good 100, fair 20, poor 0, severe 0 (from 2024-06-01)
          310 elastomeric-bearing, 8 each: good 4, fair 2, poor 1, severe 1 (from 2024-06-01)
          330 metal-railing, 60.5 m: good 0, fair 0, poor 0, severe 60.5 (from 2024-06-01)
        Span 1: 12 concrete-deck, 320 m2: good 128.8, fair 127.2, poor 64, severe 0
          was 320 m2: good 224, fair 80, poor 16, severe 0
        Forecasts now look 2 years ahead.
        Span 1: 12 concrete-deck, from the session of 2026-06-01
        Year  Unit   Total    Good    Fair   Poor  Severe  Health
        2026  m2    320.00  128.80  127.20  64.00    0.00    73.4
        2027  m2    320.00  115.92  127.36  70.32    6.40    70.1
        2028  m2    320.00  104.33  126.21  76.03   13.43    66.8
        Span 1: 12 concrete-deck doesn't fall below the repair trigger of 60.0 by 2028
        2024-06-01  health index 84.1, 4 notes, 4 entered that day
        2026-06-01  health index 78.9, 4 notes, 1 entered that day

        """
  })
}

test "percentages come to hundredths or whole bearings, up to the largest total" with scenarios {
  with_tool(() => {
    input = """
        span 1
        12 320.55 87% 13% 0 0
        310 8 70% 0% 30% 0%
        13 1000000000 99.99% 0 0 0.01%
        """
    expect answer(input) == """
        Span 1 has no notes yet.
        Span 1: 12 concrete-deck, 320.55 m2: good 278.88, fair 41.67, poor 0, severe 0
        Span 1: 310 elastomeric-bearing, 8 each: good 6, fair 0, poor 2, severe 0
        Span 1: 13 prestressed-deck, 1000000000 m2: good 999900000, fair 0, poor 0, severe 100000

        """
  })
}

test "nothing that's saved shows that an entry was in percentages" with scenarios {
  with_tool(() => {
    _ = answer("span 1\n12 320.55 87% 13% 0 0", "one --date 1999-05-04")
    _ = answer("span 1\n12 320.55 278.88 41.67 0 0", "other --date 1999-05-04")
    saved = read_file("one/1999-05-04.json") else panic("the session was saved")
    expect read_file("other/1999-05-04.json") == saved
  })
}

test "percentages that are short of 100 are refused, and the span stays chosen" with scenarios {
  with_tool(() => {
    input = """
        span 1
        12 320 70% 20% 5% 0%
        12 320 70% 25% 5% 0%
        """
    expect run_command(recent_day, input: input) == CommandResult {
      exit_code: 1,
      stdout: """
        Session of 2024-06-01, the first for this bridge.
        Span 1 has no notes yet.
        Span 1: 12 concrete-deck, 320 m2: good 224, fair 80, poor 16, severe 0

        """,
      stderr: """
        rollup: line 2: the percentages sum to 95, which is 5 short of 100

        """,
    }
  })
}

test "percentages that are over 100 leave the note as it was" with scenarios {
  with_tool(() => {
    input = """
        span 1
        12 100 100 0 0 0
        12 100 70% 25% 5% 5%
        107 50 50 0 0 0
        history
        """
    expect run_command(recent_day, input: input) == CommandResult {
      exit_code: 1,
      stdout: """
        Session of 2024-06-01, the first for this bridge.
        Span 1 has no notes yet.
        Span 1: 12 concrete-deck, 100 m2: good 100, fair 0, poor 0, severe 0
        Span 1: 107 steel-girder, 50 m: good 50, fair 0, poor 0, severe 0
        2024-06-01  health index 100.0, 2 notes, 2 entered that day

        """,
      stderr: """
        rollup: line 3: the percentages sum to 105, which is 5 over 100

        """,
    }
  })
}

test "a mix of percentages and quantities is refused" with scenarios {
  with_tool(() => {
    input = """
        span 1
        12 100 70% 30 0 0
        history
        """
    expect run_command(recent_day, input: input) == CommandResult {
      exit_code: 1,
      stdout: """
        Session of 2024-06-01, the first for this bridge.
        Span 1 has no notes yet.
        There are no sessions yet.

        """,
      stderr: """
        rollup: line 2: give all four states as percentages, or none; only a 0 may go without its %

        """,
    }
  })
}

test "anything else with a % is refused" with scenarios {
  with_tool(() => {
    input = """
        span 1
        12 100% 70% 30% 0% 0%
        span 1
        12 100 110% -10% 0% 0%
        span 1
        12 100 99.995% 0.005% 0% 0%
        span 1
        12 100 70 % 30% 0%
        span 1
        310 7.5 100% 0 0 0
        history
        """
    expect run_command(recent_day, input: input) == CommandResult {
      exit_code: 1,
      stdout: """
        Session of 2024-06-01, the first for this bridge.
        Span 1 has no notes yet.
        Span 1 has no notes yet.
        Span 1 has no notes yet.
        Span 1 has no notes yet.
        Span 1 has no notes yet.
        There are no sessions yet.

        """,
      stderr: """
        rollup: line 2: '100%' isn't a quantity, which is a number with at most two decimals
        rollup: line 4: percentages are from 0 to 100
        rollup: line 6: '99.995%' isn't a percentage; percentages are like 12.5%, with at most two decimals
        rollup: line 8: '%' isn't a percentage; percentages are like 12.5%, with at most two decimals
        rollup: line 10: this element is counted, so its quantities must be whole numbers

        """,
    }
  })
}
