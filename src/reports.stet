// Lays out what the program prints. Each report ends with a newline.
import unicode
import ./elements

pub fn matches(letters: Str) -> Text {
  found = elements.search(letters)
  if found.is_empty() { return "No element matches.\n" }

  rows = found.map(element => {
    row: List<Text> = ["{element.code}", element.title(), element.unit().symbol]
    row
  })

  unicode.format_table(rows, [:right])
}
