// The line editor, its menu of spans, and pastes at a terminal.
import server/scenarios { HostProcess, becomes_true, read_file, start_command, write_file }
import ../main { with_tool }
import ./helpers { answer, first_day, press, second_day, two_spans }

fn has_red(app: HostProcess) -> Bool { app.terminal_output().contains("31m") }

test "at a terminal, an inspector picks a span, recalls a note and mends a slip" with scenarios {
  with_tool(() => {
    _ = answer(two_spans)
    app = start_command(second_day, has_terminal: true)
    press(app, "span\r", "Which span?\n> 1")
    press(app, "\u{3}", "Which span?\n>\n")
    press(app, "span\r", "> span\nWhich span?\n> 1")
    press(app, "\r", "span 1>")
    press(app, "\u{1b}[A", "span 1> 12 300 240 60 0 0")
    press(app, "\u{7f}5\r", "the states sum to 305, which is 5 over the total 300")
    expect read_file("bridge/2001-06-01.json") is none

    press(app, "\u{7f}".repeat(6) + "55 0 5\r", "good 240, fair 55, poor 0, severe 5")
    press(app, "timbrail\t", "span 1> timber-railing")
    press(app, " 9 9 0 0 0\r", "Span 1: 332 timber-railing, 9 m")
    press(app, "remove 13\r", "Not done: span 1 has no note on 13 prestressed-deck")
    app.type_text("\u{4}")
    expect app.wait_for_exit(1s) == 0
    expect answer("history", second_day).ends_with("4 notes, 2 entered that day\n")
  })
}

test "at a terminal, each span recalls its own notes, and the menu starts at the chosen one"
    with scenarios {
  with_tool(() => {
    _ = answer(two_spans)
    app = start_command(second_day, has_terminal: true)
    press(app, "span\r", "Which span?\n> 1")
    press(app, "\u{1b}[B\r", "span 2>")
    press(app, "\u{1b}[A", "span 2> 12 100.5 0.5 50 25 25")

    // Ctrl-C drops the line, and the session goes on.
    app.type_text("\u{3}")
    press(app, "span\r", "Which span?\n  1\n> 2")
    press(app, "\u{1b}[A\r", "span 1>")
    app.type_text("quit\r")
    expect app.wait_for_exit(1s) == 0
    expect read_file("bridge/2001-06-01.json") is none
  })
}

test "at a terminal, a span that can't be read doesn't leave the one before chosen" with scenarios {
  with_tool(() => {
    _ = answer(two_spans)
    sound = read_file("bridge/1999-05-04.json") else panic("the session was saved")
    app = start_command(first_day, has_terminal: true)
    press(app, "span 1\r", "span 1>")
    write_file("bridge/1999-05-04.json", "")
    press(app, "span 2\r", "Not done: the session file 1999-05-04.json is damaged")

    write_file("bridge/1999-05-04.json", sound)
    press(app, "12 5 5 0 0 0\r", "Not done: choose a span first")
    expect read_file("bridge/1999-05-04.json") == sound
  })
}

test "at a terminal, a slip turns red, and is refused wherever the cursor is" with scenarios {
  with_tool(() => {
    app = start_command(first_day, has_terminal: true)
    press(app, "span 1\r", "span 1>")
    press(app, "12 9 9 0 0 0", "span 1> 12 9 9 0 0 0")
    expect not has_red(app)
    press(app, "5", "span 1> 12 9 9 0 0 05")
    expect has_red(app)
    press(app, "\u{1b}[D\r", "the states sum to 14, which is 5 over the total 9")
    expect app.exit_code() is none
  })
}

test "at a terminal, a fraction of a bearing is red by the next space" with scenarios {
  with_tool(() => {
    app = start_command(first_day, has_terminal: true)
    whole = each("310 8", "310 8 6")
    press(app, whole, "> {whole}")
    expect not has_red(app)
    app.type_text(".5 ")
    expect becomes_true(1s, () => has_red(app))
  })
}

test "at a terminal, percentages are typed with no red, and recalled as quantities" with scenarios {
  with_tool(() => {
    app = start_command(first_day, has_terminal: true)
    press(app, "span 1\r", "span 1>")
    line = "elast 8 50% 12.5% 37.5% 0"
    for end in 1..=line.size {
      press(app, line[end - 1..end], "span 1> " + line[..end].trim())
    }

    expect not has_red(app)
    expect app.terminal_output().contains("32m")
    press(app, "\r", "8 each: good 4, fair 1, poor 3, severe 0")

    press(app, "12 320 70% 20% 5% 0\r", "the percentages sum to 95, which is 5 short of 100")
    press(app, "\u{7f}5%\r", "320 m2: good 224, fair 64, poor 16, severe 16")
    press(app, "span 2\r", "span 2>")
    press(app, "span 1\r", "  310 elastomeric-bearing")
    press(app, "\u{1b}[A", "span 1> 12 320 224 64 16 16")
  })
}

test "at a terminal, a paste stops at the first line that can't be done" with scenarios {
  with_tool(() => {
    app = start_command(first_day, has_terminal: true)
    press(app, "span\r", "There are no notes yet.")
    pasted = "span 1\n12 9 9 0 0 0\nremove 13\n330 5 5 0 0 0"
    press(
      app,
      "\u{1b}[200~{pasted}\u{1b}[201~\r",
      "Not done: span 1 has no note on 13 prestressed-deck\nspan 1>",
    )
    expect answer("history").ends_with("1 note, 1 entered that day\n")
  })
}

test "at a terminal, a paste stops if its menu of spans is closed with no choice" with scenarios {
  with_tool(() => {
    _ = answer(two_spans)
    app = start_command(second_day, has_terminal: true)
    press(app, "span 1\r", "span 1>")
    press(app, "\u{1b}[200~span\n12 5 0 0 0 5\u{1b}[201~\r", "Which span?\n> 1")
    press(app, each("\u{1b}", "\u{3}"), "Not done: no span was chosen, so the paste stops here")
    expect read_file("bridge/2001-06-01.json") is none

    press(app, "330 9 9 0 0 0\r", "Span 1: 330 metal-railing")
  })
}

test "a dumb terminal gets plain lines" with scenarios {
  with_tool(() => {
    app = start_command("TERM=dumb {first_day}", has_terminal: true)
    press(app, "find elastom\n", "310  elastomeric-bearing")
    app.type_text("quit\n")
    expect app.wait_for_exit(1s) == 0
  })
}
