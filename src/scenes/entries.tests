// Entering, replacing and removing notes, and entering one element twice.
import server/scenarios { CommandResult, run_command, start_command }
import ../elements { Element }
import ../main { with_tool }
import ./helpers {
  SpanName, answer, first_day, press, printed, recent_day, refused_lines, sample_notes,
}

test "an entry replaces the span's note on that element, and no other" with scenarios {
  with_tool(() => {
    first = answer("""
        span North
        pot 4 4 0 0 0
        12 10 10 0 0 0
        span 2
        12 20 20 0 0 0
        """)
    second = answer("""
        span north
        12 10 7.5 2.5 0 0
        remove 314
        span NORTH
        span 2
        """)
    expect first + second == """
        Span North has no notes yet.
        Span North: 314 pot-bearing, 4 each: good 4, fair 0, poor 0, severe 0
        Span North: 12 concrete-deck, 10 m2: good 10, fair 0, poor 0, severe 0
        Span 2 has no notes yet.
        Span 2: 12 concrete-deck, 20 m2: good 20, fair 0, poor 0, severe 0
        Span North
          12 concrete-deck, 10 m2: good 10, fair 0, poor 0, severe 0
          314 pot-bearing, 4 each: good 4, fair 0, poor 0, severe 0
        Span North: 12 concrete-deck, 10 m2: good 7.5, fair 2.5, poor 0, severe 0
          was 10 m2: good 10, fair 0, poor 0, severe 0
        Span North: removed 314 pot-bearing
        Span North
          12 concrete-deck, 10 m2: good 7.5, fair 2.5, poor 0, severe 0
        Span 2
          12 concrete-deck, 20 m2: good 20, fair 0, poor 0, severe 0

        """
  })
}

test "a refused entry leaves the notes as they were" with scenarios {
  with_tool(() => {
    outcome =
      run_command(first_day, input: "span 1\n12 9 9 0 0 0\n12 9 5 5 0 0\nremove 13\nspan 1\n")
    expect outcome.exit_code == 1
    expect outcome.stdout.ends_with(
      "\n  12 concrete-deck, 9 m2: good 9, fair 0, poor 0, severe 0\n"
    )
    expect outcome.stderr == """
        rollup: line 3: the states sum to 10, which is 1 over the total 9
        rollup: line 4: span 1 has no note on 13 prestressed-deck

        """
  })
}

test "rc-deck enters no steel deck, and silt removes no joint" with scenarios {
  with_tool(() => {
    input = """
        span 1
        STRIP 11 6 4 1 0
        rc-deck 320 280 35 5 0
        107 10 10 0 0 0
        span 1
        remove silt
        span 1
        elast 8 8 0 0 0
        find rc-deck
        history
        """
    expect run_command(recent_day, input: input) == CommandResult {
      exit_code: 1,
      stdout: """
        Session of 2024-06-01, the first for this bridge.
        Span 1 has no notes yet.
        Span 1: 300 strip-seal-joint, 11 m: good 6, fair 4, poor 1, severe 0
        Span 1
          300 strip-seal-joint, 11 m: good 6, fair 4, poor 1, severe 0
        Span 1
          300 strip-seal-joint, 11 m: good 6, fair 4, poor 1, severe 0
        Span 1: 310 elastomeric-bearing, 8 each: good 8, fair 0, poor 0, severe 0
        30  orthotropic-steel-deck  m2
        2024-06-01  health index 93.9, 2 notes, 2 entered that day

        """,
      stderr: """
        rollup: line 3: 'rc-deck' could be 30 orthotropic-steel-deck; if so, type its code or name
        rollup: line 4: choose a span first, as in: span 1
        rollup: line 6: 'silt' could be 300 strip-seal-joint; if so, type its code or name

        """,
    }
  })
}

test "a second piped entry on one element is refused, and a later run can replace the first"
    with scenarios {
  with_tool(() => {
    input = """
        span 1
        330 60 0 0 0 60
        330 60 60 0 0 0
        12 10 10 0 0 0
        span 2
        330 60 60 0 0 0
        span 01
        330 60 0 0 0 100%
        history
        """
    expect run_command(recent_day, input: input) == CommandResult {
      exit_code: 1,
      stdout: """
        Session of 2024-06-01, the first for this bridge.
        Span 1 has no notes yet.
        Span 1: 330 metal-railing, 60 m: good 0, fair 0, poor 0, severe 60
        Span 2 has no notes yet.
        Span 2: 330 metal-railing, 60 m: good 60, fair 0, poor 0, severe 0
        Span 1
          330 metal-railing, 60 m: good 0, fair 0, poor 0, severe 60
        2024-06-01  health index 50.0, 2 notes, 2 entered that day

        """,
      stderr: """
        rollup: line 3: 330 metal-railing was already entered on span 1; add the two together, or look for a missed span line
        rollup: line 4: choose a span first, as in: span 1
        rollup: line 8: 330 metal-railing was already entered on span 1; add the two together, or look for a missed span line

        """,
    }

    later = """
        span 1
        330 120 60 0 0 60
        remove 330
        330 120 50 10 0 60
        12 1000000000 99.99% 0 0 0.01%
        quit
        107 10 10 0 0 0
        """
    expect printed(later, recent_day) == """
        Session of 2024-06-01, starting from 2 notes of 2024-06-01.
        Span 1
          330 metal-railing, 60 m: good 0, fair 0, poor 0, severe 60
        Span 1: 330 metal-railing, 120 m: good 60, fair 0, poor 0, severe 60
          was 60 m: good 0, fair 0, poor 0, severe 60
        Span 1: removed 330 metal-railing
        Span 1: 330 metal-railing, 120 m: good 50, fair 10, poor 0, severe 60
        Span 1: 12 concrete-deck, 1000000000 m2: good 999900000, fair 0, poor 0, severe 100000

        """
  })
}

test "an element that's entered twice in percentages is refused too, until a later run"
    with scenarios {
  with_tool(() => {
    input = """
        span 1
        12 320.55 87% 13% 0 0
        310 8 70% 0% 30% 0%
        12 1000000000 99.99% 0 0 0.01%
        """
    expect run_command(recent_day, input: input) == CommandResult {
      exit_code: 1,
      stdout: """
        Session of 2024-06-01, the first for this bridge.
        Span 1 has no notes yet.
        Span 1: 12 concrete-deck, 320.55 m2: good 278.88, fair 41.67, poor 0, severe 0
        Span 1: 310 elastomeric-bearing, 8 each: good 6, fair 0, poor 2, severe 0

        """,
      stderr: "rollup: line 4: 12 concrete-deck was already entered on span 1; add the two together, or look for a missed span line\n",
    }

    expect answer("span 1\n12 1000000000 99.99% 0 0 0.01%", recent_day).ends_with("""
        Span 1: 12 concrete-deck, 1000000000 m2: good 999900000, fair 0, poor 0, severe 100000
          was 320.55 m2: good 278.88, fair 41.67, poor 0, severe 0

        """)
  })
}

test "a span line that's missed in the sample notes overwrites nothing" with scenarios {
  with_tool(() => {
    _ = answer(sample_notes, "whole --date 1999-05-04")
    outcome = run_command(first_day, input: sample_notes.replace("span 2", "# span 2"))
    expect outcome.exit_code == 1
    expect outcome.stderr.lines().size == 4
    expect answer("span 1") == answer("span 1", "whole --date 1999-05-04")
  })
}

test "at any kind of terminal, an entry replaces the one that was just typed" with scenarios {
  with_tool(() => {
    app = start_command("TERM={each("xterm", "dumb")} {first_day}", has_terminal: true)
    press(app, "span 1\r", "Span 1 has no notes yet.")
    press(app, "330 60 0 0 0 60\r", "severe 60")
    press(app, "330 60 60 0 0 0\r", "was 60 m: good 0, fair 0, poor 0, severe 60")
    expect answer("history") == "1999-05-04  health index 100.0, 1 note, 1 entered that day\n"
  })
}

type NoteLine =
  | choose(SpanName, is_capital: Bool)
  | enter(is_deck: Bool, is_severe: Bool, is_by_name: Bool)
  | remove(is_deck: Bool)

type NoteLines = List<NoteLine> where it.size <= 10

fn deck_or_railing(is_deck: Bool) -> Element {
  if is_deck { :concrete_deck } else { :metal_railing }
}

fn NoteLine.typed(self) -> Text {
  match self {
    :choose(span, is_capital) =>
      "span {if is_capital { span.name.upper_ascii() } else { span.name }}"
    :enter(is_deck, is_severe, is_by_name) => {
      element = deck_or_railing(is_deck)
      word = if is_by_name { element.title() } else { "{element.code}" }
      "{word} 9 {if is_severe { "0 0 0 100%" } else { "9 0 0 0" }}"
    }
    :remove(is_deck) => "remove {deck_or_railing(is_deck).code}"
  }
}

test "whatever is piped in, a run replaces only the notes of earlier runs" (runs: [NoteLines; 2])
    with scenarios {
  with_tool(() => {
    // For each span's deck and railing, the run that entered it, and whether it's severe.
    var model = Map<(SpanName, Bool), (Int, Bool)>()
    for run_number, drawn in runs {
      lines = [NoteLine.choose(:north, false)] + drawn
      var chosen: SpanName? = none, refused = List<Int>()
      for at, line in lines {
        match (line, chosen) {
          (:choose(span, _), _) => chosen = span
          (_, none) => refused.push(at + 1)
          (:remove(is_deck), some(span)) => if model.swap_remove((span, is_deck)) is none {
            refused.push(at + 1)
          }
          (:enter(is_deck, is_severe, _), some(span)) => if model.get((span, is_deck))?.0
              == run_number {
            refused.push(at + 1)
            chosen = none
          } else {
            model[(span, is_deck)] = (run_number, is_severe)
          }
        }
      }

      outcome = run_command(first_day, input: lines.map(line => line.typed()).join("\n"))
      expect refused_lines(outcome) == refused
      expect outcome.exit_code == if refused.is_empty() { 0 } else { 1 }
    }

    for span in SpanName.all {
      saved = answer("span {span}").lines()[1..].map(line => line.ends_with("severe 9"))
      expect saved == [true, false].filter_map(is_deck => model.get((span, is_deck))?.1)
    }
  })
}
