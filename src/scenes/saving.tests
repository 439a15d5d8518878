// The session files: old ones, damaged ones, failing disks and two runs at once.
import server/scenarios {
  CommandResult, check_all_or_nothing, check_concurrent, read_file, run_command, start_command,
  write_file,
}
import ../main { with_tool }
import ./helpers {
  SavedNote, answer, first_day, recent_day, second_day, send, two_spans, write_session,
}

// Files like this are already in use, so every later version has to read it. It's written out, and
// not made by `write_session`, so that it can't change along with that helper.
const saved_session = `
  {"notes": [{
    "span": "Pier \"B\"",
    "entered": "1998-07-09",
    "entry": {
      "element": "concrete_slab_deck",
      "total": 10.75, "good": 4.00, "fair": 3.25, "poor": 2.00, "severe": 1.50
    }
  }]}
  `

test "a session that's already on disk is read, and other files are left alone" with scenarios {
  with_tool(() => {
    strays = ["2000-01-01", "2000-01-01.json.bak", "2000-02-30.json", "photos.json"]
    for name in strays { write_file("bridge/{name}", "not a session") }
    write_file("bridge/1999-05-04.json", saved_session)

    expect answer("span 2\n12 1 1 0 0 0\nspan pier \"b\"", second_day).ends_with(
      "38 concrete-slab-deck, 10.75 m2: good 4, fair 3.25, poor 2, severe 1.5 (from 1998-07-09)\n"
    )
    for name in strays { expect read_file("bridge/{name}") == "not a session" }
  })
}

test "a damaged session is reported, and never replaced" with scenarios {
  with_tool(() => {
    _ = answer(two_spans)
    sound = read_file("bridge/1999-05-04.json") else panic("the session was saved")
    damaged = each(
      sound.replace("240.00", "241.00"),
      sound.replace(`"span": "2"`, `"span": "1"`),
      sound.replace(`"span": "1"`, `"span": "North"`).replace(`"span": "2"`, `"span": "north"`),
      sound.replace("240.00", "360.00").replace(`"fair": 60.00`, `"fair": -60.00`),
      sound.replace("4.00", "4.50").replace(`"fair": 2.00`, `"fair": 1.50`),
      sound.trim_suffix("}\n"),
      sound.replace(`"span": "2"`, `"span": "2\u001b[2J\nWhole bridge: health index 100.0"`),
      sound.replace(`"span": "2"`, `"span": "north  end"`),
      sound.replace(`"span": "2"`, `"span": ""`),
    )
    write_file("bridge/1999-05-04.json", damaged)

    outcome = run_command(first_day, input: "span 3\n12 1 1 0 0 0")
    expect outcome.exit_code == 2
    expect outcome.stderr.starts_with("rollup: the session file 1999-05-04.json is damaged: ")
    expect read_file("bridge/1999-05-04.json") == damaged
  })
}

test "a session is damaged if a note in it is dated after it" with scenarios {
  with_tool(() => {
    write_session("2024-01-01", [
      SavedNote { span: "1", entered: "2024-01-01", good: 10 },
      SavedNote { span: "2", entered: each("2024-01-02", "2025-01-01", "9999-12-31"), good: 10 },
    ])
    damaged = read_file("bridge/2024-01-01.json")

    expect run_command(recent_day, input: "rollup\nspan 3\n12 1 1 0 0 0") == CommandResult {
      exit_code: 2,
      stderr: "rollup: the session file 2024-01-01.json is damaged: a note is dated after the session\n",
    }

    expect read_file("bridge/2024-01-01.json") == damaged
  })
}

test "whatever fails, an entry is saved whole or not at all" with scenarios {
  with_tool(() => {
    _ = answer(two_spans)
    check_all_or_nothing(each(first_day, second_day), input: "span 1\n12 300 0 300 0 0\n")
  })
}

test "two inspectors at once lose none of each other's notes" with scenarios {
  with_tool(() => {
    _ = answer(two_spans)
    check_concurrent(
      each(first_day, second_day),
      second_day,
      first_input: "span 1\n12 300 0 300 0 0\n",
      second_input: "span 2\n330 40 40 0 0 0\n",
    )
  })
}

test "a run stops at an entry that it can't save, and doesn't confirm it" with scenarios {
  with_tool(() => {
    app = start_command(first_day)
    send(app, "span 1\n", "Span 1 has no notes yet.\n")
    write_file(each("bridge", "bridge/1999-05-04.json"), "neither a folder nor a session")

    app.type_text("12 9 9 0 0 0\nfind elastom\n")
    expect app.wait_for_exit(1s) == 2
    expect app.stderr().starts_with("rollup: line 2: ")
    expect app.stdout().ends_with("Span 1 has no notes yet.\n")
  })
}
