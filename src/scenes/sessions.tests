// How each session starts from the one before.
import server/scenarios { CommandResult, read_file, run_command, write_file }
import ../main { with_tool }
import ./helpers {
  SpanName, answer, first_day, halving_decks, on_day, recent_day, second_day, two_spans, with_owner,
  write_two_sessions,
}

test "a session starts from the last one's notes, and leaves that one as it was" with scenarios {
  with_tool(() => {
    first_rollup = answer(two_spans) + answer("rollup")
    first_file = read_file("bridge/1999-05-04.json")
    expect run_command(second_day, input: "span 1\n12 300 0 300 0 0\nspan 1\nhistory").stdout == """
        Session of 2001-06-01, starting from 3 notes of 1999-05-04.
        Span 1
          12 concrete-deck, 300 m2: good 240, fair 60, poor 0, severe 0 (from 1999-05-04)
          310 elastomeric-bearing, 8 each: good 4, fair 2, poor 2, severe 0 (from 1999-05-04)
        Span 1: 12 concrete-deck, 300 m2: good 0, fair 300, poor 0, severe 0
          was 300 m2: good 240, fair 60, poor 0, severe 0
        Span 1
          12 concrete-deck, 300 m2: good 0, fair 300, poor 0, severe 0
          310 elastomeric-bearing, 8 each: good 4, fair 2, poor 2, severe 0 (from 1999-05-04)
        1999-05-04  health index 78.6, 3 notes, 3 entered that day
        2001-06-01  health index 65.3, 3 notes, 1 entered that day

        """
    expect answer("rollup", second_day).ends_with("carried over from before 2001-06-01: 2 of 3\n")
    expect answer("rollup 1999-05-04", second_day) == answer("rollup", first_day)
    expect first_rollup.ends_with(answer("rollup", first_day))

    refused = run_command(first_day, input: "span 1\nremove 12\nrollup 2000-01-01")
    expect refused.stderr == """
        rollup: line 2: this session can't be changed, as there's a later one, of 2001-06-01
        rollup: line 3: there's no session of 2000-01-01; type history to list them

        """
    expect read_file("bridge/1999-05-04.json") == first_file
  })
}

test "a past session is totaled as it stood, and only on its own date" with scenarios {
  with_tool(() => {
    write_two_sessions()
    input = "rollup 2020-05-04\nrollup 2021-01-01\nrollup 2022-05-04\n"
    expect run_command(recent_day, input: input) == CommandResult {
      exit_code: 1,
      stdout: """
        Session of 2024-06-01, starting from 2 notes of 2022-05-04.
        Span 1: health index 87.2
        Element                  Unit   Total    Good   Fair  Poor  Severe  Health
        12 concrete-deck         m2    300.00  240.00  60.00  0.00    0.00    93.3
        310 elastomeric-bearing  each    8.00    4.00   2.00  2.00    0.00    75.0

        Whole bridge: health index 87.2
        Element                  Unit   Total    Good   Fair  Poor  Severe  Health
        12 concrete-deck         m2    300.00  240.00  60.00  0.00    0.00    93.3
        310 elastomeric-bearing  each    8.00    4.00   2.00  2.00    0.00    75.0
        Span 1: health index 69.4
        Element                  Unit   Total  Good    Fair  Poor  Severe  Health
        12 concrete-deck         m2    300.00  0.00  300.00  0.00    0.00    66.7
        310 elastomeric-bearing  each    8.00  4.00    2.00  2.00    0.00    75.0

        Whole bridge: health index 69.4
        Element                  Unit   Total  Good    Fair  Poor  Severe  Health
        12 concrete-deck         m2    300.00  0.00  300.00  0.00    0.00    66.7
        310 elastomeric-bearing  each    8.00  4.00    2.00  2.00    0.00    75.0

        Notes carried over from before 2022-05-04: 1 of 2

        """,
      stderr: "rollup: line 2: there's no session of 2021-01-01; type history to list them\n",
    }
  })
}

test "a session whose notes were all removed is still a session" with scenarios {
  with_tool(() => {
    _ = answer("span 1\n12 1 1 0 0 0")
    _ = answer("span 1\nremove 12", second_day)
    expect answer("history\nrollup", second_day)
      .ends_with("2001-06-01  no notes\nThere are no notes yet.\n")
  })
}

test "a day on which nothing changed isn't a session" with scenarios {
  with_tool(() => {
    expect answer("history\nspan\nspan 1")
      == "There are no sessions yet.\nThere are no notes yet.\nSpan 1 has no notes yet.\n"
    _ = answer(two_spans)
    expect run_command(second_day, input: "span 1\nremove 13\n12 9 8 0 0 0\nrollup").exit_code == 1
    expect answer("history", second_day).lines().size == 1
  })
}

test "a date between two sessions shows the earlier, and can change neither" with scenarios {
  with_tool(() => {
    write_file("owner.txt", halving_decks)
    _ = answer("span 1\n12 8 8 0 0 0")
    _ = answer("span 1\n12 8 0 0 0 8", second_day)
    between = with_owner(on_day("2000-01-01"))

    expect run_command(between).stdout
      == "Session of 2000-01-01, starting from 1 note of 1999-05-04.\n"
    expect answer("rollup", between).starts_with("Span 1: health index 100.0\n")
    expect answer("forecast", between) == answer("forecast", with_owner(first_day))
    expect run_command(between, input: "span 2\n12 1 1 0 0 0").exit_code == 1
    expect read_file("bridge/2000-01-01.json") is none
  })
}

test "before the latest session, an entry and a removal are both refused" with scenarios {
  with_tool(() => {
    write_two_sessions()
    input = "span 1\n12 300 0 0 300 0\nremove 310\nhistory\n"
    expect run_command(on_day("2021-01-01"), input: input) == CommandResult {
      exit_code: 1,
      stdout: """
        Session of 2021-01-01, starting from 2 notes of 2020-05-04.
        Span 1
          12 concrete-deck, 300 m2: good 240, fair 60, poor 0, severe 0 (from 2020-05-04)
          310 elastomeric-bearing, 8 each: good 4, fair 2, poor 2, severe 0 (from 2020-05-04)
        2020-05-04  health index 87.2, 2 notes, 2 entered that day
        2022-05-04  health index 69.4, 2 notes, 1 entered that day

        """,
      stderr: """
        rollup: line 2: this session can't be changed, as there's a later one, of 2022-05-04
        rollup: line 3: this session can't be changed, as there's a later one, of 2022-05-04

        """,
    }
  })
}

type Step = enter(SpanName, is_deck: Bool, fair: u8) | remove(SpanName, is_deck: Bool) | next_year
type Steps = List<Step> where it.size <= 12

test "across runs and sessions, the notes are the last ones entered" (steps: Steps) with scenarios {
  with_tool(() => {
    var model = Map<(SpanName, Bool), Text>(), year = 1990
    for step in steps {
      arguments = on_day("{year}-01-01")
      match step {
        :next_year => year += 1
        :enter(span, is_deck, fair) => {
          good = 300 - Int(fair)
          _ = answer(
            "span {span}\n{if is_deck { 12 } else { 330 }} 300 {good} {fair} 0 0",
            arguments,
          )
          model[(span, is_deck)] = "good {good}, fair {fair}, poor 0, severe 0 (from {year}-01-01)"
        }
        :remove(span, is_deck) => {
          outcome =
            run_command(arguments, input: "span {span}\nremove {if is_deck { 12 } else { 330 }}")
          expect outcome.exit_code == if model.swap_remove((span, is_deck)) is none { 1 } else { 0 }
        }
      }
    }

    for span in SpanName.all {
      var lines = ""
      if model.get((span, true)) is some(note) { lines += "  12 concrete-deck, 300 m2: {note}\n" }
      if model.get((span, false)) is some(note) { lines += "  330 metal-railing, 300 m: {note}\n" }
      expected = if lines == "" {
        "Span {span} has no notes yet.\n"
      } else {
        "Span {span}\n{lines}"
      }

      expect answer("span {span}", on_day("2010-01-01")) == expected
    }
  })
}
