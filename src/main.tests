// These tests run the real main on a simulated machine.
import server/scenarios {
  CommandResult, HostProcess, becomes_true, read_file, run_command, start_command, write_file,
}
import ./scenes/helpers {
  answer, first_day, on_day, press, printed, recent_day, second_day, tenth_a_year, two_spans,
  with_owner,
}

pub fn with_tool(scene: fn()) { scenarios.run(main, autostart: false, scene) }

test "find lists the matching codes" with scenarios {
  with_tool(() => {
    expect answer("# a comment\n\nfind elastom\nfind xyz\nquit\nfind deck\n")
      == "310  elastomeric-bearing  each\nNo element matches.\n"
  })
}

test "help lists the commands, and a wrong command line exits with 2" with scenarios {
  with_tool(() => {
    expect answer("help") == commands.help + "\n"
    expect run_command(each("", "bridge --date 1999-02-30")).exit_code == 2
  })
}

test "a bad or missing owner's file stops the program before any entry" with scenarios {
  with_tool(() => {
    expect run_command(with_owner(first_day), input: two_spans)
      == CommandResult { exit_code: 2, stderr: "rollup: \"owner.txt\": no such file or folder\n" }

    write_file("owner.txt", "table 12\n1000 0 0 0\n0 1000 0 0\n0 0 1000 0\n1000 0 0 0\n")
    expect run_command(with_owner(first_day), input: two_spans) == CommandResult {
      exit_code: 2,
      stderr: "rollup: the owner's file, line 5: the row for severe moves quantity to a better state\n",
    }
  })
}

test "a second cost for one element stops the program" with scenarios {
  with_tool(() => {
    settings = "trigger 12 70\ncost 12 1 2 3\ncost concrete-deck 1 2 4"
    write_file("owner.txt", "{settings}\n{tenth_a_year()}")
    expect run_command(with_owner(recent_day), input: "plan\n") == CommandResult {
      exit_code: 2,
      stderr: "rollup: the owner's file, line 3: 12 concrete-deck already has a cost\n",
    }
  })
}

const deck_prices = "trigger 90\ncost 12 10 50 200"
const deck_and_railing = "span 1\n12 1000 1000 0 0 0\n330 100 100 0 0 0"

test "a plan with no limit repairs a note whenever it falls due" with scenarios {
  with_tool(() => {
    _ = answer(deck_and_railing, on_day("2024-03-01"))
    write_file("owner.txt", "{deck_prices}\n{tenth_a_year()}")
    expect printed("years 9\nplan\n", with_owner(on_day("2024-03-01"))) == """
        Session of 2024-03-01, starting from 2 notes of 2024-03-01.
        Forecasts now look 9 years ahead.
        Repair plan from 2024 to 2033, with no limit
        Year  Span  Element            Due  Health  Cost
        2028  1     12 concrete-deck  2028    86.7  6086
        2032  1     12 concrete-deck  2032    86.7  6086
        Total cost: 12172

        Year  Without repairs  With repairs
        2024            100.0         100.0
        2029             83.3          95.2
        2033             70.3          93.7

        No cost is given for 330 metal-railing

        """
  })
}

test "a plan goes by the owner's importance, triggers and prices" with scenarios {
  with_tool(() => {
    _ = answer(
      "span 1\n107 10 0 10 0 0\n330 10 0 5 5 0\n310 8 8 0 0 0\n300 10 10 0 0 0",
      recent_day,
    )
    settings = "trigger 107 70\nimportance 330 11\ncost 107 1.24 0 0\ncost 330 0.25 0.25 0"
    write_file("owner.txt", "{settings}\n{tenth_a_year()}")
    expect printed("years 1\nplan\n", with_owner(recent_day)) == """
        Session of 2024-06-01, starting from 4 notes of 2024-06-01.
        Forecasts now look 1 year ahead.
        Repair plan from 2024 to 2025, with no limit
        Year  Span  Element             Due  Health  Cost
        2024  1     330 metal-railing  2024    50.0     3
        2024  1     107 steel-girder   2024    66.7    12
        Total cost: 15

        Year  Without repairs  With repairs
        2024             67.3         100.0
        2025             64.0          96.7

        No cost is given for 300 strip-seal-joint, 310 elastomeric-bearing

        """
  })
}

test "a plan starts in the year of the run, and saves up for a repair" with scenarios {
  with_tool(() => {
    _ = answer(deck_and_railing, on_day("2024-03-01"))
    input = "years 5\nplan 3000\nplan 0\nhistory\n"
    write_file("owner.txt", "{deck_prices}\n{tenth_a_year()}")
    expect printed(input, with_owner(on_day("2026-12-31"))) == """
        Session of 2026-12-31, starting from 2 notes of 2024-03-01.
        Forecasts now look 5 years ahead.
        Repair plan from 2026 to 2031, with 3000 a year
        Year  Span  Element            Due  Health  Cost
        2028  1     12 concrete-deck  2028    86.7  6086
        Total cost: 6086

        Year  Without repairs  With repairs
        2026             93.3          93.3
        2031             76.8          88.5

        No cost is given for 330 metal-railing
        Repair plan from 2026 to 2031, with 0 a year
        Total cost: 0

        Year  Without repairs  With repairs
        2026             93.3          93.3
        2031             76.8          76.8

        Span 1: 12 concrete-deck is still waiting in 2031, due in 2028, cost 15059
        No cost is given for 330 metal-railing
        2024-03-01  health index 100.0, 2 notes, 2 entered that day

        """
  })
}

test "a note may be due from before the plan, and again after its repair" with scenarios {
  with_tool(() => {
    _ = answer("span 1\n12 1000 1000 0 0 0", on_day("2018-05-01"))
    _ = answer("span 1\n300 10 0 10 0 0", on_day("2022-05-01"))
    settings = "{deck_prices}\ntrigger 300 70\ncost strip-seal-joint 20.25 100 300"
    write_file("owner.txt", "{settings}\n{tenth_a_year()}")
    expect printed("years 6\nplan 9000\n", with_owner(on_day("2024-01-01"))) == """
        Session of 2024-01-01, starting from 2 notes of 2022-05-01.
        Forecasts now look 6 years ahead.
        Repair plan from 2024 to 2030, with 9000 a year
        Year  Span  Element                Due  Health   Cost
        2024  1     300 strip-seal-joint  2022    60.0    374
        2025  1     12 concrete-deck      2022    76.8  15059
        2029  1     12 concrete-deck      2029    86.7   6086
        Total cost: 21519

        Year  Without repairs  With repairs
        2024             76.0          84.0
        2029             60.1          96.7
        2030             57.1          93.3

        """
  })
}

test "due notes are tried by importance, then health, then span" with scenarios {
  with_tool(() => {
    _ = answer(
      "span 11\n12 100 0 50 50 0\n107 100 0 100 0 0\nspan 10\n12 100 0 100 0 0",
      recent_day,
    )
    _ = answer("span 2\n12 100 0 100 0 0\n310 4 0 0 0 4", recent_day)
    settings = "trigger 70\ncost 12 1 1 1\ncost 107 1 1 1\ncost 310 25 25 25"
    write_file("owner.txt", "{settings}\n{tenth_a_year()}")
    expect printed("years 1\nplan 100\nplan 150\n", with_owner(recent_day)) == """
        Session of 2024-06-01, starting from 5 notes of 2024-06-01.
        Forecasts now look 1 year ahead.
        Repair plan from 2024 to 2025, with 100 a year
        Year  Span  Element            Due  Health  Cost
        2024  11    107 steel-girder  2024    66.7   100
        2025  11    12 concrete-deck  2024    46.7   100
        Total cost: 200

        Year  Without repairs  With repairs
        2024             52.5          67.7
        2025             49.8          71.4

        Span 2: 12 concrete-deck is still waiting in 2025, due in 2024, cost 100
        Span 10: 12 concrete-deck is still waiting in 2025, due in 2024, cost 100
        Span 2: 310 elastomeric-bearing is still waiting in 2025, due in 2024, cost 100
        Repair plan from 2024 to 2025, with 150 a year
        Year  Span  Element            Due  Health  Cost
        2024  11    107 steel-girder  2024    66.7   100
        2025  11    12 concrete-deck  2024    46.7   100
        2025  2     12 concrete-deck  2024    63.3   100
        Total cost: 300

        Year  Without repairs  With repairs
        2024             52.5          67.7
        2025             49.8          75.9

        Span 10: 12 concrete-deck is still waiting in 2025, due in 2024, cost 100
        Span 2: 310 elastomeric-bearing is still waiting in 2025, due in 2024, cost 100

        """
  })
}

test "a plan is refused if nothing on the bridge has a cost, or the budget is bad" with scenarios {
  with_tool(() => {
    budgets = "plan -1\nplan 10.5\nplan 1000000000001\nplan 5 5\n"
    input = "plan\nspan 1\n12 10 10 0 0 0\nplan\n{budgets}"
    write_file("owner.txt", "cost 107 1 2 3\n{tenth_a_year()}")
    expect run_command(with_owner(recent_day), input: input) == CommandResult {
      exit_code: 1,
      stdout: """
        Session of 2024-06-01, the first for this bridge.
        There are no notes yet.
        Span 1 has no notes yet.
        Span 1: 12 concrete-deck, 10 m2: good 10, fair 0, poor 0, severe 0

        """,
      stderr: """
        rollup: line 4: no cost is given for any of this bridge's elements; add a cost line to the owner's file
        rollup: line 5: expected plan, or plan BUDGET, with a whole number from 0 to 1000000000000
        rollup: line 6: expected plan, or plan BUDGET, with a whole number from 0 to 1000000000000
        rollup: line 7: expected plan, or plan BUDGET, with a whole number from 0 to 1000000000000
        rollup: line 8: expected plan, or plan BUDGET, with a whole number from 0 to 1000000000000

        """,
    }
  })
}

test "without a note or a table, a plan is answered as a forecast is" with scenarios {
  with_tool(() => {
    expect answer("plan") == "There are no notes yet.\n"
    _ = answer(two_spans)
    write_file("owner.txt", each("", "cost 12 1 2 3", "cost 12 1 2 3\n{tenth_a_year("12 330")}"))
    refused = run_command(with_owner(first_day), input: "plan")
    expect refused.stderr.contains("there's no transition table for ")
    expect refused == run_command(with_owner(first_day), input: "forecast")
  })
}

test "a plan saves nothing, and a forecast after it assumes no repairs" with scenarios {
  with_tool(() => {
    _ = answer(deck_and_railing, on_day("2024-03-01"))
    saved = read_file("bridge/2024-03-01.json")
    others = "forecast\nrollup\nhistory"
    write_file("owner.txt", "{deck_prices}\n{tenth_a_year()}")
    before = answer(others, with_owner(on_day("2026-12-31")))
    after = answer("plan\n{others}", with_owner(on_day("2026-12-31")))
    expect after.contains("Total cost: 48688\n")
    expect after.ends_with(before)
    expect read_file("bridge/2024-03-01.json") == saved
    expect read_file("bridge/2026-12-31.json") is none
  })
}

fn has_red(app: HostProcess) -> Bool { app.terminal_output().contains("31m") }

test "at a terminal, an inspector picks a span, recalls a note and mends a slip" with scenarios {
  with_tool(() => {
    _ = answer(two_spans)
    app = start_command(second_day, has_terminal: true)
    press(app, "span\r", "Which span?\n> 1")
    press(app, "\u{3}", "Which span?\n>\n")
    press(app, "span\r", "> span\nWhich span?\n> 1")
    press(app, "\r", "span 1>")
    press(app, "\u{1b}[A", "span 1> 12 300 240 60 0 0")
    press(app, "\u{7f}5\r", "the states sum to 305, which is 5 over the total 300")
    expect read_file("bridge/2001-06-01.json") is none

    press(app, "\u{7f}".repeat(6) + "55 0 5\r", "good 240, fair 55, poor 0, severe 5")
    press(app, "timbrail\t", "span 1> timber-railing")
    press(app, " 9 9 0 0 0\r", "Span 1: 332 timber-railing, 9 m")
    press(app, "remove 13\r", "Not done: span 1 has no note on 13 prestressed-deck")
    app.type_text("\u{4}")
    expect app.wait_for_exit(1s) == 0
    expect answer("history", second_day).ends_with("4 notes, 2 entered that day\n")
  })
}

test "at a terminal, each span recalls its own notes, and the menu starts at the chosen one"
    with scenarios {
  with_tool(() => {
    _ = answer(two_spans)
    app = start_command(second_day, has_terminal: true)
    press(app, "span\r", "Which span?\n> 1")
    press(app, "\u{1b}[B\r", "span 2>")
    press(app, "\u{1b}[A", "span 2> 12 100.5 0.5 50 25 25")

    // Ctrl-C drops the line, and the session goes on.
    app.type_text("\u{3}")
    press(app, "span\r", "Which span?\n  1\n> 2")
    press(app, "\u{1b}[A\r", "span 1>")
    app.type_text("quit\r")
    expect app.wait_for_exit(1s) == 0
    expect read_file("bridge/2001-06-01.json") is none
  })
}

test "at a terminal, a paste stops at the first line that can't be done" with scenarios {
  with_tool(() => {
    app = start_command(first_day, has_terminal: true)
    press(app, "span\r", "There are no notes yet.")
    pasted = "span 1\n12 9 9 0 0 0\nremove 13\n330 5 5 0 0 0"
    press(
      app,
      "\u{1b}[200~{pasted}\u{1b}[201~\r",
      "Not done: span 1 has no note on 13 prestressed-deck\nspan 1>",
    )
    expect answer("history").ends_with("1 note, 1 entered that day\n")
  })
}

test "at a terminal, a paste stops if its menu of spans is closed with no choice" with scenarios {
  with_tool(() => {
    _ = answer(two_spans)
    app = start_command(second_day, has_terminal: true)
    press(app, "span 1\r", "span 1>")
    press(app, "\u{1b}[200~span\n12 5 0 0 0 5\u{1b}[201~\r", "Which span?\n> 1")
    press(app, each("\u{1b}", "\u{3}"), "Not done: no span was chosen, so the paste stops here")
    expect read_file("bridge/2001-06-01.json") is none

    press(app, "330 9 9 0 0 0\r", "Span 1: 330 metal-railing")
  })
}

test "at a terminal, a slip turns red, and is refused wherever the cursor is" with scenarios {
  with_tool(() => {
    app = start_command(first_day, has_terminal: true)
    press(app, "span 1\r", "span 1>")
    press(app, "12 9 9 0 0 0", "span 1> 12 9 9 0 0 0")
    expect not has_red(app)
    press(app, "5", "span 1> 12 9 9 0 0 05")
    expect has_red(app)
    press(app, "\u{1b}[D\r", "the states sum to 14, which is 5 over the total 9")
    expect app.exit_code() is none
  })
}

test "at a terminal, a fraction of a bearing is red by the next space" with scenarios {
  with_tool(() => {
    app = start_command(first_day, has_terminal: true)
    whole = each("310 8", "310 8 6")
    press(app, whole, "> {whole}")
    expect not has_red(app)
    app.type_text(".5 ")
    expect becomes_true(1s, () => has_red(app))
  })
}

test "at a terminal, percentages are typed with no red, and recalled as quantities" with scenarios {
  with_tool(() => {
    app = start_command(first_day, has_terminal: true)
    press(app, "span 1\r", "span 1>")
    line = "elast 8 50% 12.5% 37.5% 0"
    for end in 1..=line.size {
      press(app, line[end - 1..end], "span 1> " + line[..end].trim())
    }

    expect not has_red(app)
    expect app.terminal_output().contains("32m")
    press(app, "\r", "8 each: good 4, fair 1, poor 3, severe 0")

    press(app, "12 320 70% 20% 5% 0\r", "the percentages sum to 95, which is 5 short of 100")
    press(app, "\u{7f}5%\r", "320 m2: good 224, fair 64, poor 16, severe 16")
    press(app, "span 2\r", "span 2>")
    press(app, "span 1\r", "  310 elastomeric-bearing")
    press(app, "\u{1b}[A", "span 1> 12 320 224 64 16 16")
  })
}

test "at a terminal, a span that can't be read doesn't leave the one before chosen" with scenarios {
  with_tool(() => {
    _ = answer(two_spans)
    sound = read_file("bridge/1999-05-04.json") else panic("the session was saved")
    app = start_command(first_day, has_terminal: true)
    press(app, "span 1\r", "span 1>")
    write_file("bridge/1999-05-04.json", "")
    press(app, "span 2\r", "Not done: the session file 1999-05-04.json is damaged")

    write_file("bridge/1999-05-04.json", sound)
    press(app, "12 5 5 0 0 0\r", "Not done: choose a span first")
    expect read_file("bridge/1999-05-04.json") == sound
  })
}

test "a dumb terminal gets plain lines" with scenarios {
  with_tool(() => {
    app = start_command("TERM=dumb {first_day}", has_terminal: true)
    press(app, "find elastom\n", "310  elastomeric-bearing")
    app.type_text("quit\n")
    expect app.wait_for_exit(1s) == 0
  })
}
