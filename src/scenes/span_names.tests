// Which names are one span, which are refused, and how spans are listed.
import server/scenarios { CommandResult, read_file, run_command, start_command, write_file }
import ../commands
import ../elements { Element }
import ../main { with_tool }
import ./helpers {
  SavedNote, Words, answer, first_day, halving_decks, paste_and_leave, press, printed, recent_day,
  second_day, send, two_spans, with_owner, write_session,
}

const entry_in_name = "a new span's name can't have five words that begin with a digit; put an entry or a comment on a line of its own"

test "numbered spans are listed in order" with scenarios {
  with_tool(() => {
    input = ["west end", "10", "2"].map(span => "span {span}\n12 1 1 0 0 0\n").join("")
    expect answer(input + "span").ends_with("Span 2\nSpan 10\nSpan west end\n")
  })
}

test "named spans follow any numbered one as they were entered, and ignore case beyond ASCII"
    with scenarios {
  with_tool(() => {
    input = ["west", "Écluse", "5000", "east"].map(span => "span {span}\n12 1 1 0 0 0\n")
    _ = answer(input.join("") + "span éCLUSE\n330 1 1 0 0 0")
    expect answer("span") == "Span 5000\nSpan west\nSpan Écluse\nSpan east\n"
  })
}

test "span 1: is a named span, and listing the spans leaves none chosen" with scenarios {
  with_tool(() => {
    input = """
        span west
        12 10 10 0 0 0
        span 10
        12 10 10 0 0 0
        span 1:
        12 10 10 0 0 0
        span 2
        12 10 10 0 0 0
        span
        107 5 5 0 0 0
        """
    expect run_command(recent_day, input: input) == CommandResult {
      exit_code: 1,
      stdout: """
        Session of 2024-06-01, the first for this bridge.
        Span west has no notes yet.
        Span west: 12 concrete-deck, 10 m2: good 10, fair 0, poor 0, severe 0
        Span 10 has no notes yet.
        Span 10: 12 concrete-deck, 10 m2: good 10, fair 0, poor 0, severe 0
        Span 1: has no notes yet.
        Span 1:: 12 concrete-deck, 10 m2: good 10, fair 0, poor 0, severe 0
        Span 2 has no notes yet.
        Span 2: 12 concrete-deck, 10 m2: good 10, fair 0, poor 0, severe 0
        Span 2
        Span 10
        Span west
        Span 1:

        """,
      stderr: "rollup: line 10: choose a span first, as in: span 1\n",
    }
  })
}

test "a span isn't counted twice for a leading zero or a character that can't be seen"
    with scenarios {
  with_tool(() => {
    (name, again) =
      each(("1", "01"), ("Pier 07", "pier 7"), ("Pier B", "Pier\u{a0}B"), ("2", "2\u{200b}"))
    _ = answer("span {name}\n12 9 9 0 0 0")
    _ = answer("span {again}\n12 9 0 9 0 0", second_day)
    expect answer("span", second_day) == "Span {name}\n"
    expect answer("rollup", second_day).contains("Whole bridge: health index 66.7\n")
  })
}

test "spans 1 and 01 that were saved apart can each be chosen, and one removed" with scenarios {
  with_tool(() => {
    _ = answer(two_spans)
    saved = read_file("bridge/1999-05-04.json") else panic("the session was saved")
    write_file("bridge/1999-05-04.json", saved.replace(`"span": "2"`, `"span": "01"`))

    expect answer("span 1").contains("300 m2")
    expect answer("span 01\nremove 12").contains("100.5 m2")
    expect answer("span 01").starts_with("Span 1\n  12 concrete-deck, 300 m2")
  })
}

test "once span 01 is emptied, its entries go to span 1, and a repeat there is refused"
    with scenarios {
  with_tool(() => {
    write_session("2024-01-01", [
      SavedNote { span: "1", entered: "2024-01-01", good: 10 },
      SavedNote { span: "01", entered: "2024-01-01", fair: 20 },
    ])
    input = "span 01\nremove 12\n107 10 0 0 0 10\n107 10 10 0 0 0\nspan\nhistory\n"
    expect run_command(recent_day, input: input) == CommandResult {
      exit_code: 1,
      stdout: """
        Session of 2024-06-01, starting from 2 notes of 2024-01-01.
        Span 01
          12 concrete-deck, 20 m2: good 0, fair 20, poor 0, severe 0 (from 2024-01-01)
        Span 01: removed 12 concrete-deck
        Span 1: 107 steel-girder, 10 m: good 0, fair 0, poor 0, severe 10
        Span 1
        2024-01-01  health index 77.8, 2 notes, 2 entered that day
        2024-06-01  health index 44.4, 2 notes, 1 entered that day

        """,
      stderr: "rollup: line 4: 107 steel-girder was already entered on span 1; add the two together, or look for a missed span line\n",
    }
  })
}

test "a note that's removed can be entered again, however its span was spelled" with scenarios {
  with_tool(() => {
    write_session("2024-01-01", [
      SavedNote { span: "1", entered: "2024-01-01", good: 10 },
      SavedNote { span: "01", entered: "2024-01-01", fair: 20 },
    ])
    input = "span 01\nremove 12\n107 10 0 0 0 10\nremove 107\n107 10 10 0 0 0\n"
    expect answer(input, recent_day).ends_with("""
        Span 01: removed 107 steel-girder
        Span 1: 107 steel-girder, 10 m: good 10, fair 0, poor 0, severe 0

        """)
  })
}

test "two inspectors who start one span in different cases share it" with scenarios {
  with_tool(() => {
    write_file("owner.txt", halving_decks)
    app = start_command(with_owner(first_day))
    send(app, "span north\n", "Span north has no notes yet.\n")
    _ = answer("span North\n12 9 9 0 0 0\n310 4 4 0 0 0")

    send(app, "12 5 5 0 0 0\n", "  was 9 m2: good 9, fair 0, poor 0, severe 0\n")
    send(app, "forecast 12\n", "falls below the repair trigger of 70.0 in 2001\n")
    send(app, "remove 310\n", "removed 310 elastomeric-bearing\n")
    expect answer("span\nspan north")
      == "Span North\nSpan North\n  12 concrete-deck, 5 m2: good 5, fair 0, poor 0, severe 0\n"
  })
}

test "a saved span name is read exactly if typing it gives that name" (name: Text) with scenarios {
  with_tool(() => {
    write_session("1999-05-04", [SavedNote { span: name, entered: "1998-07-09", good: 10 }])
    outcome = run_command(first_day, input: "span")

    typed = commands.parse("span {name}") catch _ { :nothing }
    if typed == :span(name) {
      expect outcome.stdout.ends_with("\nSpan {name}\n")
    } else {
      expect outcome.exit_code == 2 and outcome.stdout == ""
    }
  })
}

test "a comment on a span line is refused, so the span isn't counted twice" with scenarios {
  with_tool(() => {
    input =
      "span 2\n12 10 10 0 0 0\nspan 2 # north\n12 10 0 10 0 0\nspan #2\n12 10 0 10 0 0\nhistory\n"
    expect run_command(recent_day, input: input) == CommandResult {
      exit_code: 1,
      stdout: """
        Session of 2024-06-01, the first for this bridge.
        Span 2 has no notes yet.
        Span 2: 12 concrete-deck, 10 m2: good 10, fair 0, poor 0, severe 0
        2024-06-01  health index 100.0, 1 note, 1 entered that day

        """,
      stderr: """
        rollup: line 3: a new span's name can't have a #; put a comment on a line of its own
        rollup: line 4: choose a span first, as in: span 1
        rollup: line 5: a new span's name can't have a #; put a comment on a line of its own
        rollup: line 6: choose a span first, as in: span 1

        """,
    }
  })
}

test "a span that was saved with a # in its name can be chosen and changed" with scenarios {
  with_tool(() => {
    write_session("2024-01-01", [SavedNote { span: "Pier # 3", entered: "2024-01-01", good: 10 }])
    expect printed("span pier # 3\n12 10 7 3 0 0\n", recent_day) == """
        Session of 2024-06-01, starting from 1 note of 2024-01-01.
        Span Pier # 3
          12 concrete-deck, 10 m2: good 10, fair 0, poor 0, severe 0 (from 2024-01-01)
        Span Pier # 3: 12 concrete-deck, 10 m2: good 7, fair 3, poor 0, severe 0
          was 10 m2: good 10, fair 0, poor 0, severe 0

        """

    // Its only note can be swapped for another, too.
    expect printed("span pier # 03\nremove 12\n13 10 7 3 0 0\nspan", recent_day)
      .ends_with("severe 0\nSpan Pier # 3\n")
  })
}

test "at a terminal, a paste stops at a span line with a comment, and the menu has a saved #"
    with scenarios {
  with_tool(() => {
    write_session("1999-05-04", [SavedNote { span: "Pier # 3", entered: "1999-05-04", good: 10 }])
    app = start_command(first_day, has_terminal: true)
    press(app, "span\r", "Which span?\n> Pier # 3")
    press(app, "\r", "span Pier # 3>")

    pasted = "span 2\n12 9 9 0 0 0\nspan 2 # north\n12 9 0 9 0 0\nspan 4\n12 1 1 0 0 0"
    press(app, "\u{1b}[200~{pasted}\u{1b}[201~\r", "put a comment on a line of its own\n>")
    expect answer("history") == "1999-05-04  health index 100.0, 2 notes, 2 entered that day\n"
  })
}

test "wherever a # is in a name, its entries go to a span that was saved so, or nowhere" (
  words: Words,
  position: u8,
  is_spaced: Bool,
  is_saved: Bool,
  is_pasted: Bool,
) with scenarios {
  with_tool(() => {
    plain = words.map(word => word.text).join(" ")
    at = Int(position) % (plain.size + 1)
    name =
      "{plain[..at]}{if is_spaced { " # " } else { "#" }}{plain[at..]}".words().list().join(" ")

    var decks: List<SavedNote> = [SavedNote { span: plain, entered: "1999-05-04", good: 9 }]
    if is_saved {
      decks.push(SavedNote { span: name, entered: "1999-05-04", good: 9 })
    }

    write_session("1999-05-04", decks)
    before = answer("span\nspan {plain}")

    text = "span {plain}\nspan {name}\n12 5 0 0 0 5"
    if is_pasted { paste_and_leave(text) } else { _ = run_command(first_day, input: text) }
    expect answer("span\nspan {plain}") == before
    if is_saved { expect answer("span {name}").ends_with("poor 0, severe 5\n") }
  })
}

test "an entry on a span line is refused, and leaves no span chosen" with scenarios {
  with_tool(() => {
    input = """
        span 1
        12 10 10 0 0 0
        span 2 12 320 224 80 16 0
        107 10 0 0 0 10
        span north elast 8 50% 50% 0 0
        span piers 1 2 3 4
        310 8 8 0 0 0
        history
        """
    expect run_command(recent_day, input: input) == CommandResult {
      exit_code: 1,
      stdout: """
        Session of 2024-06-01, the first for this bridge.
        Span 1 has no notes yet.
        Span 1: 12 concrete-deck, 10 m2: good 10, fair 0, poor 0, severe 0
        Span piers 1 2 3 4 has no notes yet.
        Span piers 1 2 3 4: 310 elastomeric-bearing, 8 each: good 8, fair 0, poor 0, severe 0
        2024-06-01  health index 100.0, 2 notes, 2 entered that day

        """,
      stderr: """
        rollup: line 3: {entry_in_name}
        rollup: line 4: choose a span first, as in: span 1
        rollup: line 5: {entry_in_name}

        """,
    }
  })
}

test "a span that was saved with an entry in its name can be chosen and changed" with scenarios {
  with_tool(() => {
    write_session("2024-01-01", [
      SavedNote {
        span: "2 12 320 224 80 16 0",
        entered: "2024-01-01",
        element: :steel_girder,
        good: 10,
      },
    ])
    expect printed("span 2 12 320 224 80 16 0\n107 10 7 3 0 0\nremove 107\n", recent_day) == """
        Session of 2024-06-01, starting from 1 note of 2024-01-01.
        Span 2 12 320 224 80 16 0
          107 steel-girder, 10 m: good 10, fair 0, poor 0, severe 0 (from 2024-01-01)
        Span 2 12 320 224 80 16 0: 107 steel-girder, 10 m: good 7, fair 3, poor 0, severe 0
          was 10 m: good 10, fair 0, poor 0, severe 0
        Span 2 12 320 224 80 16 0: removed 107 steel-girder

        """
  })
}

// What may come between the cells of a sheet's row.
table Gap        | text: Str {
  space          | " "
  tab            | "\t"
  no_break_space | "\u{a0}"
  zero_width     | " \u{200b}"
  direction_mark | " \u{200e}"
}

test "no entry is lost without a word for being on a span line" (
  name: Words,
  element: Element,
  is_by_name: Bool,
  is_in_percentages: Bool,
  has_comment: Bool,
  gap: Gap,
) with scenarios {
  with_tool(() => {
    word = if is_by_name { element.title() } else { "{element.code}" }
    entry = "{word} 8 {if is_in_percentages { "50% 50% 0 0" } else { "4 4 0 0" }}"
    row = "{name.map(each => each.text).join(" ")} {entry}{if has_comment { " # wet" } else { "" }}"

    outcome = run_command(first_day, input: "span {row.replace(" ", gap.text)}")
    expect outcome.exit_code == 1
    reason = if gap == :direction_mark {
      "a span's name must be printable UTF-8"
    } else {
      entry_in_name
    }

    expect outcome.stderr == "rollup: line 1: {reason}\n"
  })
}

type NumberedWords = Int where 3 <= it <= 6

test "a name takes entries if it's saved, or has at most four words that begin with a digit" (
  numbered: NumberedWords,
  is_saved: Bool,
  is_pasted: Bool,
) with scenarios {
  with_tool(() => {
    name = "pier b2 -1 " + ["1", "2a", "0.5", "3-4", "50%", "007"][..numbered].join(" ")
    var decks: List<SavedNote> = [SavedNote { span: "1", entered: "1999-05-04", good: 9 }]
    if is_saved {
      decks.push(SavedNote { span: name, entered: "1999-05-04", good: 9 })
    }

    write_session("1999-05-04", decks)
    before = answer("span 1")

    text = "span 1\nspan {name}\n12 5 0 0 0 5"
    if is_pasted { paste_and_leave(text) } else { _ = run_command(first_day, input: text) }
    expect answer("span 1") == before
    if is_saved or numbered <= 4 {
      expect answer("span {name}").ends_with("poor 0, severe 5\n")
    } else {
      expect answer("span") == "Span 1\n"
    }
  })
}
