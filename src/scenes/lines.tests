// How lines are read, and what becomes of the entries after one that can't be.
import server/scenarios { CommandResult, run_command, start_command, write_file }
import ../commands
import ../main { with_tool }
import ./helpers {
  Words, answer, first_day, paste_and_leave, press, recent_day, refused_lines, sample_notes,
  sample_owner, send, with_owner,
}

test "a line that isn't understood is reported, and the run goes on" with scenarios {
  with_tool(() => {
    expect run_command(first_day, input: "fnid deck\nfind elastom\n") == CommandResult {
      exit_code: 1,
      stdout: "Session of 1999-05-04, the first for this bridge.\n310  elastomeric-bearing  each\n",
      stderr: "rollup: line 1: 'fnid' isn't a command; type help to list them\n",
    }
  })
}

test "entries after a line that can't be read don't land on the span before" with scenarios {
  with_tool(() => {
    garbled = each(
      "spna 2",
      "span \u{1b}[2J",
      "span \u{fffd}",
      "spna 2 of the north approach",
      "span",
      "spna 1 2 3",
      "spn 4 of 12 ramp 2",
      "sapn 2 # 3 girders, 4 bearings",
      "span2 3 4 5",
      "spna 1 2 3 4",
      "2 of 3",
      "12",
      "spna 2 # 4 girders 8 bearings 2 joints 1 deck",
      "330 6 6 0 0 0span 2",
      "spna 1 2 3 4 5",
      "17 9 9",
      "elast 8 6 1",
      "elast 8 6 1O 0 0",
      "railing 9 9 0 0 0",
      "xyz 9 9 0 0 0",
      "years 0",
      "12 9 70% 30 0 0span",
      "12 9 99.995% 0.005% 0 0",
      "12 100% 70% 30% 0 0",
    )
    outcome = run_command(first_day, input: "span 1\n12 9 9 0 0 0\n{garbled}\n12 5 5 0 0 0\n")
    expect outcome.stderr.ends_with("rollup: line 4: choose a span first, as in: span 1\n")
  })
}

test "entries after a slip in an entry stay on their span" with scenarios {
  with_tool(() => {
    slip = each(
      "12 9 8 0 0 0",
      "12 9 10 -1 0 0",
      "12 0 0 0 0 0",
      "elast 8 7.5 0.5 0 0",
      "remove 13",
      "12 9 70% 30 0 0",
      "12 9 110% -10% 0 0",
      "elast 7.5 100% 0 0 0",
    )
    outcome = run_command(first_day, input: "span 1\n{slip}\n12 5 5 0 0 0\n")
    expect outcome.exit_code == 1
    expect outcome.stderr.lines().size == 1
    expect outcome.stdout.ends_with(
      "Span 1: 12 concrete-deck, 5 m2: good 5, fair 0, poor 0, severe 0\n"
    )
  })
}

type Garbling =
  | wrong_letter(at: u8, letter: u8)
  | no_keyword
  | no_name
  | joined(above: u8, has_space: Bool)

fn Garbling.of(self, name: Str) -> Text {
  match self {
    :wrong_letter(at, letter) => {
      cut = Int(at) % 4
      "{"span"[..cut]}{Char('a' + letter % 26)}{"span"[cut + 1..]} {name}"
    }
    :no_keyword => name
    :no_name => "span"
    :joined(above, has_space) => {
      lines = ["330 6 6 0 0 0", "elast 8 6", "remove 330", "rollup", "years 5", "forecast 12"]
      "{lines[Int(above) % lines.size]}{if has_space { " " } else { "" }}span {name}"
    }
  }
}

test "however a span line is garbled, the span before keeps its notes" (
  garbling: Garbling,
  words: Words,
  remark: Words?,
  is_pasted: Bool,
) with scenarios {
  with_tool(() => {
    _ = answer("span 1\n12 9 9 0 0 0")
    before = answer("span 1")

    var name = words.map(word => word.text).join(" ")
    if remark is some(counted) {
      name += " #" + counted.map(word => " 4 {word.text}").join("")
    }

    text = "span 1\n{garbling.of(name)}\n12 5 0 0 0 5\n107 5 5 0 0 0\nremove 12"
    if is_pasted { paste_and_leave(text) } else { _ = run_command(first_day, input: text) }
    expect answer("span 1") == before
  })
}

test "a remark that begins with quit is refused, and the run goes on" with scenarios {
  with_tool(() => {
    input = """
        span 1
        12 10 10 0 0 0
        Quit early, rain
        107 10 10 0 0 0
        span 2
        12 10 0 0 0 10
        history
        Quit
        330 10 10 0 0 0
        """
    expect run_command(recent_day, input: input) == CommandResult {
      exit_code: 1,
      stdout: """
        Session of 2024-06-01, the first for this bridge.
        Span 1 has no notes yet.
        Span 1: 12 concrete-deck, 10 m2: good 10, fair 0, poor 0, severe 0
        Span 2 has no notes yet.
        Span 2: 12 concrete-deck, 10 m2: good 0, fair 0, poor 0, severe 10
        2024-06-01  health index 50.0, 2 notes, 2 entered that day

        """,
      stderr: """
        rollup: line 3: expected nothing after quit
        rollup: line 4: choose a span first, as in: span 1

        """,
    }
  })
}

// These come from the help, so that a command that's added later is tried too.
fn command_words() -> List<Text> {
  forms = commands.help.lines().map(line => line.cut_text("  ").0.replace(",", ""))
  words = forms.flat_map(form => form.words().map(word => Text(word)))
  Set.of(words.filter(word => word == word.lower_ascii())).keys()
}

expect command_words().has("quit")

test "whatever word a remark begins with, the entries after it are saved or refused" (
  rest: Words,
  is_capital: Bool,
) with scenarios {
  with_tool(() => {
    first = each(command_words())
    remark = "{if is_capital { first.upper_ascii() } else { first }} "
      + rest.map(word => word.text).join(" ")
    outcome =
      run_command(first_day, input: "span 1\n{remark}\n107 9 9 0 0 0\nspan 9\n330 9 9 0 0 0")

    expect outcome.stdout.contains(": 107 steel-girder, 9 m") != refused_lines(outcome).has(3)
    expect answer("span 9").starts_with("Span 9\n  330 metal-railing, 9 m")
  })
}

test "a carriage return alone ends a line, in the input and in the owner's file" with scenarios {
  with_tool(() => {
    write_file("owner.txt", "# ours\rimportance 330 8\r")
    input = "# notes\rspan 1\r\n12 10 10 0 0 0\r330 10 0 0 0 10\n107 5 4 0 0 0\rhistory\r"
    expect run_command(with_owner(recent_day), input: input) == CommandResult {
      exit_code: 1,
      stdout: """
        Session of 2024-06-01, the first for this bridge.
        Span 1 has no notes yet.
        Span 1: 12 concrete-deck, 10 m2: good 10, fair 0, poor 0, severe 0
        Span 1: 330 metal-railing, 10 m: good 0, fair 0, poor 0, severe 10
        2024-06-01  health index 50.0, 2 notes, 2 entered that day

        """,
      stderr: "rollup: line 5: the states sum to 4, which is 1 short of the total 5\n",
    }
  })
}

test "a line is answered at its carriage return, and a line feed that comes later adds no line"
    with scenarios {
  with_tool(() => {
    app = start_command(first_day)
    send(app, "span 1\r", "Span 1 has no notes yet.\n")
    send(app, "\nspan", "Span 1 has no notes yet.\n")
    send(app, " 2\rremove 12\rspan 3\r", "Span 3 has no notes yet.\n")
    expect app.stderr() == "rollup: line 3: span 2 has no note on 12 concrete-deck\n"
  })
}

test "at a terminal, a pasted line may end in any way" with scenarios {
  with_tool(() => {
    app = start_command(first_day, has_terminal: true)
    pasted = "# notes\nspan 1\n12 9 9 0 0 0".replace("\n", each("\r", "\n", "\r\n"))
    press(app, "\u{1b}[200~{pasted}\u{1b}[201~\r", "Span 1: 12 concrete-deck, 9 m2")
  })
}

table Ending | text: Str {
  cr         | "\r"
  lf         | "\n"
  cr_lf      | "\r\n"
}

type Endings = List<Ending> where it.size >= 1

// Ends the lines with each of the endings in turn.
fn with_endings(text: Str, endings: Endings) -> Text {
  var changed = ""
  for at, line in text.lines() {
    changed += line

    // An empty line's LF would be the rest of a CR LF.
    ending = endings[at % endings.size]
    changed += if ending == :lf and changed.ends_with("\r") { "\r\n" } else { ending.text }
  }

  changed
}

test "however lines end, the answers and the line numbers are the same" (
  endings: Endings,
  has_byte_order_mark: Bool,
  has_bad_owner: Bool,
) with scenarios {
  with_tool(() => {
    input = sample_notes + "\n\n12 9 8 0 0 0\nrollup\nforecast\nremove 13"
    policy = sample_owner + if has_bad_owner { "\n\ntrigger 50" } else { "" }
    write_file("owner.txt", policy)
    expected = run_command(with_owner("plain --date 1999-05-04"), input: input)
    expect expected.exit_code == if has_bad_owner { 2 } else { 1 }

    mark = if has_byte_order_mark { "\u{feff}" } else { "" }
    write_file("owner.txt", mark + with_endings(policy, endings))
    expect run_command(with_owner(first_day), input: mark + with_endings(input, endings))
      == expected
  })
}
