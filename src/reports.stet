// Lays out what the program prints. Each report ends with a newline.
import unicode
import ./elements
import ./entries { Entry, short }
import ./notes { Note, Notes }

pub fn matches(letters: Str) -> Text {
  found = elements.search(letters)
  if found.is_empty() { return "No element matches.\n" }

  rows = found.map(element => {
    row: List<Text> = ["{element.code}", element.title(), element.unit().symbol]
    row
  })

  unicode.format_table(rows, [:right])
}

fn quantities(entry: Entry) -> Text {
  better = "good {short(entry.good)}, fair {short(entry.fair)}"
  worse = "poor {short(entry.poor)}, severe {short(entry.severe)}"
  "{short(entry.total)} {entry.element.unit().symbol}: {better}, {worse}"
}

// Shows any note that was replaced too, so that an entry on the wrong span can be put back.
pub fn recorded(note: Note, replaced: Note?) -> Text {
  line = "Span {note.span}: {note.entry.element.label()}, {quantities(note.entry)}\n"
  if replaced is some(earlier) { line + "  was {quantities(earlier.entry)}\n" } else { line }
}

pub fn spans(notes: Notes) -> Text {
  if notes.all.is_empty() { return "There are no notes yet.\n" }
  notes.spans().map(span => "Span {span}\n").join("")
}

pub fn span_notes(notes: Notes, span: Str) -> Text {
  found = notes.of_span(span)
  if found.is_empty() { return "Span {span} has no notes yet.\n" }

  lines = found.map(note => "  {note.entry.element.label()}, {quantities(note.entry)}\n")
  "Span {span}\n" + lines.join("")
}
