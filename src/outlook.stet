// Runs forecasts of the notes, and lays them out.
import time { Date }
import unicode
import ./elements { Element }
import ./forecast { Horizon, Year }
import ./health
import ./notes { Note, Notes }
import ./owner { Policy }
import ./reports

// Returns the years from the start that a summary shows: every `step`, and the last.
pub fn milestones(horizon: Horizon, step: Int) -> List<Int> {
  require step > 0

  var shown = List<Int>()
  for ahead in 0..horizon by step { shown.push(ahead) }
  shown + [horizon]
}

fn spread_table(years: [Year], start: Date, horizon: Horizon) -> Text {
  var rows = List<List<Text>>()
  for element in reports.elements_in(years[0].parts) {
    for ahead in milestones(horizon, 10) {
      name = if ahead == 0 { "{element.label()}, {element.unit().symbol}" } else { "" }
      names: List<Text> = [name, "{start.year + ahead}"]
      rows.push(names + reports.state_cells(health.pool(years[ahead].parts, element)))
    }
  }

  reports.state_table(["Element", "Year"], rows)
}

fn index_table(years: [Year], start: Date, policy: Policy, horizon: Horizon) -> Text {
  var rows: List<List<Text>> = [["Year", "Health index"]]
  for ahead in milestones(horizon, 5) {
    rows.push(["{start.year + ahead}", "{reports.index_of(years[ahead].parts, policy.weights)}"])
  }

  unicode.format_table(rows, [:left, :right])
}

// Forecasts one note from its own year, up to the last year of the bridge's forecast.
fn own_years(note: Note, start: Date, policy: Policy, horizon: Horizon) -> List<Year> {
  forecast.run([note], policy.tables, note.entered.year, start.year + horizon)
}

fn has_repair_line(element: Element, policy: Policy) -> Bool {
  element.group == :deck or policy.own_triggers.has(element)
}

// `years` are the note's `own_years`.
fn repair_line(note: Note, years: [Year], start: Date, policy: Policy) -> Text {
  trigger = policy.trigger_for(note.entry.element)
  limit = "the repair trigger of {trigger}"
  verdict = match forecast.years_until_repair(years, 0, trigger) {
    some(0) => "is already below {limit}"
    some(ahead) => {
      year = note.entered.year + ahead
      "{if year < start.year { "fell" } else { "falls" }} below {limit} in {year}"
    }
    none => "doesn't fall below {limit} by {note.entered.year + years.size - 1}"
  }

  "Span {note.span}: {note.entry.element.label()} {verdict}\n"
}

fn aged_line(notes: Notes, start: Date) -> Text {
  count = notes.all.count(note => note.entered.year < start.year)
  if count == 0 {
    ""
  } else {
    "Notes aged from an earlier year: {count} of {notes.all.size}\n"
  }
}

pub fn of_bridge(notes: Notes, start: Date, policy: Policy, horizon: Horizon) -> Text {
  if notes.all.is_empty() { return reports.no_notes }

  ordered = notes.in_order()
  years = forecast.run(ordered, policy.tables, start.year, start.year + horizon)

  var repairs = ""
  for note in ordered {
    if has_repair_line(note.entry.element, policy) {
      repairs += repair_line(note, own_years(note, start, policy, horizon), start, policy)
    }
  }

  var sections: List<Text> = [
    "Whole bridge, from the session of {start}\n" + spread_table(years, start, horizon),
    index_table(years, start, policy, horizon),
  ]
  if not repairs.is_empty() { sections.push(repairs) }
  if reports.carried_over(notes, start) is some(line) { sections.push(line) }
  sections.join("\n") + aged_line(notes, start)
}

pub fn of_note(note: Note, start: Date, policy: Policy, horizon: Horizon) -> Text {
  element = note.entry.element
  years = own_years(note, start, policy, horizon)

  var rows = List<List<Text>>()
  for ahead, year in years {
    names: List<Text> = ["{note.entered.year + ahead}", element.unit().symbol]
    rows.push(names + reports.state_cells(year.parts[0].states))
  }

  var text = "Span {note.span}: {element.label()}, from the session of {note.entered}\n"
  text += reports.state_table(["Year", "Unit"], rows)
  if has_repair_line(element, policy) { text += repair_line(note, years, start, policy) }
  if note.entered != start { text += "This note was carried over from {note.entered}\n" }
  text
}
