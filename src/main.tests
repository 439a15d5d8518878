// These tests run the real main on a simulated machine.
import server/scenarios { CommandResult, run_command }

fn with_tool(scene: fn()) { scenarios.run(main, autostart: false, scene) }

test "find lists the matching codes" with scenarios {
  with_tool(() => {
    expect run_command("", input: "# a comment\n\nfind elastom\nfind xyz\nquit\nfind deck\n")
      == CommandResult { stdout: "310  elastomeric-bearing  each\nNo element matches.\n" }
  })
}

test "a line that isn't understood is reported, and the run goes on" with scenarios {
  with_tool(() => {
    expect run_command("", input: "fnid deck\nfind elastom\n") == CommandResult {
      exit_code: 1,
      stdout: "310  elastomeric-bearing  each\n",
      stderr: "rollup: line 1: 'fnid' isn't a command; type help to list them\n",
    }
  })
}

// Runs these lines, none of which may be refused, and returns what they print.
fn answer(input: Str) -> Text {
  outcome = run_command("", input: input)
  expect outcome.stderr == ""
  expect outcome.exit_code == 0
  outcome.stdout
}

test "an entry replaces the span's note on that element, and no other" with scenarios {
  with_tool(() => {
    printed = answer("""
        span North
        pot 4 4 0 0 0
        12 10 10 0 0 0
        span 2
        12 20 20 0 0 0
        span north
        12 10 7.5 2.5 0 0
        remove 314
        span NORTH
        span 2
        """)
    expect printed == """
        Span North has no notes yet.
        Span North: 314 pot-bearing, 4 each: good 4, fair 0, poor 0, severe 0
        Span North: 12 concrete-deck, 10 m2: good 10, fair 0, poor 0, severe 0
        Span 2 has no notes yet.
        Span 2: 12 concrete-deck, 20 m2: good 20, fair 0, poor 0, severe 0
        Span North
          12 concrete-deck, 10 m2: good 10, fair 0, poor 0, severe 0
          314 pot-bearing, 4 each: good 4, fair 0, poor 0, severe 0
        Span North: 12 concrete-deck, 10 m2: good 7.5, fair 2.5, poor 0, severe 0
          was 10 m2: good 10, fair 0, poor 0, severe 0
        Span North: removed 314 pot-bearing
        Span North
          12 concrete-deck, 10 m2: good 7.5, fair 2.5, poor 0, severe 0
        Span 2
          12 concrete-deck, 20 m2: good 20, fair 0, poor 0, severe 0

        """
  })
}

test "numbered spans are listed in order" with scenarios {
  with_tool(() => {
    input = ["west end", "10", "2"].map(span => "span {span}\n12 1 1 0 0 0\n").join("")
    expect answer(input + "span").ends_with("Span 2\nSpan 10\nSpan west end\n")
  })
}

test "a refused entry leaves the notes as they were" with scenarios {
  with_tool(() => {
    outcome = run_command("", input: "span 1\n12 9 9 0 0 0\n12 9 5 5 0 0\nremove 13\nspan 1\n")
    expect outcome.exit_code == 1
    expect outcome.stdout.ends_with(
      "\n  12 concrete-deck, 9 m2: good 9, fair 0, poor 0, severe 0\n"
    )
    expect outcome.stderr == """
        rollup: line 3: the states sum to 10, which is 1 over the total 9
        rollup: line 4: span 1 has no note on 13 prestressed-deck

        """
  })
}

test "entries after a garbled span line don't land on the span before" with scenarios {
  with_tool(() => {
    garbled = each("spna 2", "span \u{1b}[2J", "spna 2 of the north approach", "span")
    outcome = run_command("", input: "span 1\n12 9 9 0 0 0\n{garbled}\n12 5 5 0 0 0\n")
    expect outcome.stderr.ends_with("rollup: line 4: choose a span first, as in: span 1\n")
  })
}

const two_spans = """
    span 1
    12 300 240 60 0 0
    310 8 4 2 2 0
    span 2
    12 100.5 0.5 50 25 25

    """

test "the rollup totals each span and the whole bridge" with scenarios {
  with_tool(() => {
    expect answer("rollup") == "There are no notes yet.\n"
    expect answer(two_spans + "rollup").ends_with("""
        Span 1: health index 87.2
        Element                  Unit   Total    Good   Fair  Poor  Severe  Health
        12 concrete-deck         m2    300.00  240.00  60.00  0.00    0.00    93.3
        310 elastomeric-bearing  each    8.00    4.00   2.00  2.00    0.00    75.0

        Span 2: health index 42.0
        Element           Unit   Total  Good   Fair   Poor  Severe  Health
        12 concrete-deck  m2    100.50  0.50  50.00  25.00   25.00    42.0

        Whole bridge: health index 78.6
        Element                  Unit   Total    Good    Fair   Poor  Severe  Health
        12 concrete-deck         m2    400.50  240.50  110.00  25.00   25.00    80.4
        310 elastomeric-bearing  each    8.00    4.00    2.00   2.00    0.00    75.0

        """)
  })
}
