// What the tests of the whole program share. A helper that one file needs stays in that file.
import json
import tasks
import extra/tui
import server/scenarios {
  CommandResult, HostProcess, becomes_true, run_command, start_command, write_file,
}
import ../elements { Element }

pub const first_day = "bridge --date 1999-05-04"
pub const second_day = "bridge --date 2001-06-01"
pub const recent_day = "bridge --date 2024-06-01"

pub fn on_day(date: Str) -> Text { "bridge --date {date}" }

// The test has to write owner.txt itself.
pub fn with_owner(arguments: Str) -> Text { "{arguments} --owner owner.txt" }

// Runs these lines, none of which may be refused, and returns all that's printed.
pub fn printed(input: Str, arguments: Str) -> Text {
  outcome = run_command(arguments, input: input)
  expect outcome.stderr == ""
  expect outcome.exit_code == 0
  outcome.stdout
}

// Returns what's `printed` after the greeting.
pub fn answer(input: Str, arguments: Str = first_day) -> Text {
  printed(input, arguments).cut('\n').1 else panic("there's a greeting")
}

pub fn refused_lines(outcome: CommandResult) -> List<Int> {
  outcome.stderr.lines().map(line => {
    line.trim_prefix("rollup: line ").cut(':').0.to_int() else panic("a refusal names its line")
  })
}

// Sends lines to a run that's still going, and waits for this answer.
pub fn send(app: HostProcess, lines: Str, expected: Str) {
  app.type_text(lines)
  expect becomes_true(1s, () => app.stdout().ends_with(expected))
}

fn screen(app: HostProcess) -> Text {
  var pane = tui.Pane.new(80, 24, 0)
  _ = pane.push(app.terminal_output().bytes)
  pane.frame(0).text()
}

// Types the keys, and waits for the screen to show the text.
pub fn press(app: HostProcess, keys: Str, expected: Str) {
  app.type_text(keys)
  expect becomes_true(1s, () => screen(app).contains(expected))
}

// Pastes the text, and then backs out of whatever the program asks.
pub fn paste_and_leave(text: Str) {
  app = start_command(first_day, has_terminal: true)
  for keys in ["\u{1b}[200~{text}\u{1b}[201~\r", "\u{3}", "\u{4}"] {
    _ = tasks.sleep(1s)
    app.type_text(keys)
  }

  expect app.wait_for_exit(1s) == 0
}

pub const two_spans = """
    span 1
    12 300 240 60 0 0
    310 8 4 2 2 0
    span 2
    12 100.5 0.5 50 25 25

    """

pub const sample_notes: Str = embed "../../example/notes.txt"
pub const sample_owner: Str = embed "../../example/owner.txt"

// An owner's table for these elements, by which a tenth of each state moves on each year.
pub fn tenth_a_year(codes: Str = "12 107 300 310 330") -> Text {
  "table {codes}\n900 100 0 0\n0 900 100 0\n0 0 900 100\n0 0 0 1000\n"
}

// Half of each state of a deck moves on each year, and bearings never wear.
pub const halving_decks = """
    trigger 70
    table 12
    500 500 0 0
    0 500 500 0
    0 0 500 500
    0 0 0 1000
    table 310
    1000 0 0 0
    0 1000 0 0
    0 0 1000 0
    0 0 0 1000
    """

pub data SavedNote {
  span: Text,
  entered: Text,
  element: Element = :concrete_deck,
  good: Int = 0,
  fair: Int = 0,
  poor: Int = 0,
  severe: Int = 0,
}

// Writes a session's file directly, so it can hold what the program would refuse to enter.
pub fn write_session(date: Str, notes: [SavedNote]) {
  written = notes.map(note => """
      \{"span": {json.encode(note.span)}, "entered": "{note.entered}", "entry": \{
        "element": "{note.element.name}", "total": {note.good + note.fair + note.poor + note.severe},
        "good": {note.good}, "fair": {note.fair}, "poor": {note.poor}, "severe": {note.severe}
      }}
      """)
  write_file("bridge/{date}.json", `{"notes": [` + written.join(", ") + "]}")
}

// The second has a worse deck, and carries over the first one's bearings.
pub fn write_two_sessions() {
  first = "2020-05-04"
  second = "2022-05-04"
  bearings = SavedNote {
    span: "1",
    entered: first,
    element: :elastomeric_bearing,
    good: 4,
    fair: 2,
    poor: 2,
  }

  write_session(first, [SavedNote { span: "1", entered: first, good: 240, fair: 60 }, bearings])
  write_session(second, [SavedNote { span: "1", entered: second, fair: 300 }, bearings])
}

pub type SpanName = north | south

pub table Word | text: Str {
  number       | "2"
  code         | "12"
  letters      | "elast"
  other        | "ramp"
}

// An element and five numbers would be an entry, whatever was meant.
pub type Words = List<Word> where 1 <= it.size <= 4

// Returns the words in this column of the table that has this heading.
pub fn column(report: Str, heading: Str, from_right: Int) -> List<Text> {
  section = report.split_text("\n\n").first_where(each => each.contains(heading))
    else panic("the report has that table")
  rows = (section.cut_text(heading).1 else "").lines()
  rows[1..].map(row => Text(row.words().list().reversed()[from_right]))
}
