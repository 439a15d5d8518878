// Lays out what the program prints. Each report ends with a newline.
import time { Date }
import unicode
import ./elements { Element }
import ./entries { Entry, short }
import ./forecast { Horizon }
import ./health { Part, Points, Weights }
import ./notes { Note, Notes }
import ./states { States }

pub const no_notes = "There are no notes yet.\n"

pub fn matches(letters: Str) -> Text {
  found = elements.guess_from_letters(letters)
  if found.is_empty() { return "No element matches.\n" }

  rows = found.map(element => {
    row: List<Text> = ["{element.code}", element.title(), element.unit().symbol]
    row
  })

  unicode.format_table(rows, [:right])
}

fn quantities(entry: Entry) -> Text {
  better = "good {short(entry.good)}, fair {short(entry.fair)}"
  worse = "poor {short(entry.poor)}, severe {short(entry.severe)}"
  "{short(entry.total)} {entry.element.unit().symbol}: {better}, {worse}"
}

// Shows any note that was replaced too, so that an entry on the wrong span can be put back.
pub fn recorded(note: Note, replaced: Note?) -> Text {
  line = "{note.label()}, {quantities(note.entry)}\n"
  if replaced is some(earlier) { line + "  was {quantities(earlier.entry)}\n" } else { line }
}

pub fn spans(notes: Notes) -> Text {
  if notes.all.is_empty() { return no_notes }
  notes.spans().map(span => "Span {span}\n").join("")
}

pub fn span_notes(notes: Notes, span: Str, date: Date) -> Text {
  found = notes.of_span(span)
  if found.is_empty() { return "Span {span} has no notes yet.\n" }

  lines = found.map(note => {
    origin = if note.entered == date { "" } else { " (from {note.entered})" }
    "  {note.entry.element.label()}, {quantities(note.entry)}{origin}\n"
  })

  "Span {span}\n" + lines.join("")
}

const state_headings: List<Text> = ["Total", "Good", "Fair", "Poor", "Severe", "Health"]

pub fn state_cells(states: States) -> List<Text> {
  amounts = states.rounded().in_order()
  amounts.map(amount => amount.text()) + [health.of_element(states).text()]
}

// Lays out rows that have two cells of text, and then the cells of `state_cells`.
pub fn state_table(headings: List<Text>, rows: [List<Text>]) -> Text {
  alignments: List<unicode.Align> = [:left, :left, :right, :right, :right, :right, :right, :right]
  unicode.format_table([headings + state_headings] + rows, alignments)
}

// Returns the years from the start that a summary shows: every `step`, and the last.
pub fn milestones(horizon: Horizon, step: Int) -> List<Int> {
  require step > 0

  var shown = List<Int>()
  for ahead in 0..horizon by step { shown.push(ahead) }
  shown + [horizon]
}

pub fn elements_in(parts: [Part]) -> List<Element> {
  Element.all.filter(element => parts.any(part => part.element == element))
}

pub fn index_of(parts: [Part], weights: Weights) -> Points {
  health.index(parts, weights) else panic("there's a note to report on")
}

fn totals(title: Str, notes: [Note], weights: Weights) -> Text {
  parts = notes.map(note => note.part())
  rows = elements_in(parts).map(element => {
    names: List<Text> = [element.label(), element.unit().symbol]
    names + state_cells(health.pool(parts, element))
  })

  "{title}: health index {index_of(parts, weights)}\n" + state_table(["Element", "Unit"], rows)
}

pub fn carried_over(notes: Notes, date: Date) -> Text? {
  count = notes.all.count(note => note.entered != date)
  if count == 0 { return none }
  "Notes carried over from before {date}: {count} of {notes.all.size}\n"
}

pub fn rollup(notes: Notes, date: Date, weights: Weights) -> Text {
  if notes.all.is_empty() { return no_notes }

  var sections = notes.spans().map(span => totals("Span {span}", notes.of_span(span), weights))
  sections.push(totals("Whole bridge", notes.all, weights))
  if carried_over(notes, date) is some(line) { sections.push(line) }
  sections.join("\n")
}

pub fn session_summary(notes: Notes, date: Date, weights: Weights) -> Text {
  if notes.all.is_empty() { return "{date}  no notes\n" }

  entered = notes.all.count(note => note.entered == date)
  count = notes.all.size.with_noun("note", "notes")
  index = index_of(notes.all.map(note => note.part()), weights)
  "{date}  health index {index}, {count}, {entered} entered that day\n"
}
