// Lays out what the program prints. Each report ends with a newline.
import unicode
import ./elements
import ./entries { Entry, short }

pub fn matches(letters: Str) -> Text {
  found = elements.search(letters)
  if found.is_empty() { return "No element matches.\n" }

  rows = found.map(element => {
    row: List<Text> = ["{element.code}", element.title(), element.unit().symbol]
    row
  })

  unicode.format_table(rows, [:right])
}

pub fn entry_line(entry: Entry) -> Text {
  states = "good {short(entry.good)}, fair {short(entry.fair)}, poor {short(entry.poor)}, severe {short(entry.severe)}"
  "{entry.element.label()}, {short(entry.total)} {entry.element.unit().symbol}: {states}\n"
}
