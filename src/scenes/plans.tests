// Repair plans, with and without a budget.
import server/scenarios { CommandResult, read_file, run_command, write_file }
import ../main { with_tool }
import ./helpers {
  answer, first_day, on_day, printed, recent_day, tenth_a_year, two_spans, with_owner,
}

const deck_prices = "trigger 90\ncost 12 10 50 200"
const deck_and_railing = "span 1\n12 1000 1000 0 0 0\n330 100 100 0 0 0"

test "a plan with no limit repairs a note whenever it falls due" with scenarios {
  with_tool(() => {
    _ = answer(deck_and_railing, on_day("2024-03-01"))
    write_file("owner.txt", "{deck_prices}\n{tenth_a_year()}")
    expect printed("years 9\nplan\n", with_owner(on_day("2024-03-01"))) == """
        Session of 2024-03-01, starting from 2 notes of 2024-03-01.
        Forecasts now look 9 years ahead.
        Repair plan from 2024 to 2033, with no limit
        Year  Span  Element            Due  Health  Cost
        2028  1     12 concrete-deck  2028    86.7  6086
        2032  1     12 concrete-deck  2032    86.7  6086
        Total cost: 12172

        Year  Without repairs  With repairs
        2024            100.0         100.0
        2029             83.3          95.2
        2033             70.3          93.7

        No cost is given for 330 metal-railing

        """
  })
}

test "a plan goes by the owner's importance, triggers and prices" with scenarios {
  with_tool(() => {
    _ = answer(
      "span 1\n107 10 0 10 0 0\n330 10 0 5 5 0\n310 8 8 0 0 0\n300 10 10 0 0 0",
      recent_day,
    )
    settings = "trigger 107 70\nimportance 330 11\ncost 107 1.24 0 0\ncost 330 0.25 0.25 0"
    write_file("owner.txt", "{settings}\n{tenth_a_year()}")
    expect printed("years 1\nplan\n", with_owner(recent_day)) == """
        Session of 2024-06-01, starting from 4 notes of 2024-06-01.
        Forecasts now look 1 year ahead.
        Repair plan from 2024 to 2025, with no limit
        Year  Span  Element             Due  Health  Cost
        2024  1     330 metal-railing  2024    50.0     3
        2024  1     107 steel-girder   2024    66.7    12
        Total cost: 15

        Year  Without repairs  With repairs
        2024             67.3         100.0
        2025             64.0          96.7

        No cost is given for 300 strip-seal-joint, 310 elastomeric-bearing

        """
  })
}

test "a plan starts in the year of the run, and saves up for a repair" with scenarios {
  with_tool(() => {
    _ = answer(deck_and_railing, on_day("2024-03-01"))
    input = "years 5\nplan 3000\nplan 0\nhistory\n"
    write_file("owner.txt", "{deck_prices}\n{tenth_a_year()}")
    expect printed(input, with_owner(on_day("2026-12-31"))) == """
        Session of 2026-12-31, starting from 2 notes of 2024-03-01.
        Forecasts now look 5 years ahead.
        Repair plan from 2026 to 2031, with 3000 a year
        Year  Span  Element            Due  Health  Cost
        2028  1     12 concrete-deck  2028    86.7  6086
        Total cost: 6086

        Year  Without repairs  With repairs
        2026             93.3          93.3
        2031             76.8          88.5

        No cost is given for 330 metal-railing
        Repair plan from 2026 to 2031, with 0 a year
        Total cost: 0

        Year  Without repairs  With repairs
        2026             93.3          93.3
        2031             76.8          76.8

        Span 1: 12 concrete-deck is still waiting in 2031, due in 2028, cost 15059
        No cost is given for 330 metal-railing
        2024-03-01  health index 100.0, 2 notes, 2 entered that day

        """
  })
}

test "a note may be due from before the plan, and again after its repair" with scenarios {
  with_tool(() => {
    _ = answer("span 1\n12 1000 1000 0 0 0", on_day("2018-05-01"))
    _ = answer("span 1\n300 10 0 10 0 0", on_day("2022-05-01"))
    settings = "{deck_prices}\ntrigger 300 70\ncost strip-seal-joint 20.25 100 300"
    write_file("owner.txt", "{settings}\n{tenth_a_year()}")
    expect printed("years 6\nplan 9000\n", with_owner(on_day("2024-01-01"))) == """
        Session of 2024-01-01, starting from 2 notes of 2022-05-01.
        Forecasts now look 6 years ahead.
        Repair plan from 2024 to 2030, with 9000 a year
        Year  Span  Element                Due  Health   Cost
        2024  1     300 strip-seal-joint  2022    60.0    374
        2025  1     12 concrete-deck      2022    76.8  15059
        2029  1     12 concrete-deck      2029    86.7   6086
        Total cost: 21519

        Year  Without repairs  With repairs
        2024             76.0          84.0
        2029             60.1          96.7
        2030             57.1          93.3

        """
  })
}

test "due notes are tried by importance, then health, then span" with scenarios {
  with_tool(() => {
    _ = answer(
      "span 11\n12 100 0 50 50 0\n107 100 0 100 0 0\nspan 10\n12 100 0 100 0 0",
      recent_day,
    )
    _ = answer("span 2\n12 100 0 100 0 0\n310 4 0 0 0 4", recent_day)
    settings = "trigger 70\ncost 12 1 1 1\ncost 107 1 1 1\ncost 310 25 25 25"
    write_file("owner.txt", "{settings}\n{tenth_a_year()}")
    expect printed("years 1\nplan 100\nplan 150\n", with_owner(recent_day)) == """
        Session of 2024-06-01, starting from 5 notes of 2024-06-01.
        Forecasts now look 1 year ahead.
        Repair plan from 2024 to 2025, with 100 a year
        Year  Span  Element            Due  Health  Cost
        2024  11    107 steel-girder  2024    66.7   100
        2025  11    12 concrete-deck  2024    46.7   100
        Total cost: 200

        Year  Without repairs  With repairs
        2024             52.5          67.7
        2025             49.8          71.4

        Span 2: 12 concrete-deck is still waiting in 2025, due in 2024, cost 100
        Span 10: 12 concrete-deck is still waiting in 2025, due in 2024, cost 100
        Span 2: 310 elastomeric-bearing is still waiting in 2025, due in 2024, cost 100
        Repair plan from 2024 to 2025, with 150 a year
        Year  Span  Element            Due  Health  Cost
        2024  11    107 steel-girder  2024    66.7   100
        2025  11    12 concrete-deck  2024    46.7   100
        2025  2     12 concrete-deck  2024    63.3   100
        Total cost: 300

        Year  Without repairs  With repairs
        2024             52.5          67.7
        2025             49.8          75.9

        Span 10: 12 concrete-deck is still waiting in 2025, due in 2024, cost 100
        Span 2: 310 elastomeric-bearing is still waiting in 2025, due in 2024, cost 100

        """
  })
}

test "a plan is refused if nothing on the bridge has a cost, or the budget is bad" with scenarios {
  with_tool(() => {
    budgets = "plan -1\nplan 10.5\nplan 1000000000001\nplan 5 5\n"
    input = "plan\nspan 1\n12 10 10 0 0 0\nplan\n{budgets}"
    write_file("owner.txt", "cost 107 1 2 3\n{tenth_a_year()}")
    expect run_command(with_owner(recent_day), input: input) == CommandResult {
      exit_code: 1,
      stdout: """
        Session of 2024-06-01, the first for this bridge.
        There are no notes yet.
        Span 1 has no notes yet.
        Span 1: 12 concrete-deck, 10 m2: good 10, fair 0, poor 0, severe 0

        """,
      stderr: """
        rollup: line 4: no cost is given for any of this bridge's elements; add a cost line to the owner's file
        rollup: line 5: expected plan, or plan BUDGET, with a whole number from 0 to 1000000000000
        rollup: line 6: expected plan, or plan BUDGET, with a whole number from 0 to 1000000000000
        rollup: line 7: expected plan, or plan BUDGET, with a whole number from 0 to 1000000000000
        rollup: line 8: expected plan, or plan BUDGET, with a whole number from 0 to 1000000000000

        """,
    }
  })
}

test "without a note or a table, a plan is answered as a forecast is" with scenarios {
  with_tool(() => {
    expect answer("plan") == "There are no notes yet.\n"
    _ = answer(two_spans)
    write_file("owner.txt", each("", "cost 12 1 2 3", "cost 12 1 2 3\n{tenth_a_year("12 330")}"))
    refused = run_command(with_owner(first_day), input: "plan")
    expect refused.stderr.contains("there's no transition table for ")
    expect refused == run_command(with_owner(first_day), input: "forecast")
  })
}

test "a plan saves nothing, and a forecast after it assumes no repairs" with scenarios {
  with_tool(() => {
    _ = answer(deck_and_railing, on_day("2024-03-01"))
    saved = read_file("bridge/2024-03-01.json")
    others = "forecast\nrollup\nhistory"
    write_file("owner.txt", "{deck_prices}\n{tenth_a_year()}")
    before = answer(others, with_owner(on_day("2026-12-31")))
    after = answer("plan\n{others}", with_owner(on_day("2026-12-31")))
    expect after.contains("Total cost: 48688\n")
    expect after.ends_with(before)
    expect read_file("bridge/2024-03-01.json") == saved
    expect read_file("bridge/2026-12-31.json") is none
  })
}
