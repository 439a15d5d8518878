// Runs forecasts of the notes, and lays them out.
import time { Date }
import unicode
import ./elements { Element }
import ./forecast { Horizon, NoteForecast, Snapshot }
import ./health
import ./notes { Note, Notes }
import ./owner { Policy }
import ./reports

fn spread_table(years: [Snapshot], start: Date, horizon: Horizon) -> Text {
  var rows = List<List<Text>>()
  for element in reports.elements_in(years[0].parts) {
    for ahead in reports.milestones(horizon, 10) {
      name = if ahead == 0 { "{element.label()}, {element.unit().symbol}" } else { "" }
      names: List<Text> = [name, "{start.year + ahead}"]
      rows.push(names + reports.state_cells(health.pool(years[ahead].parts, element)))
    }
  }

  reports.state_table(["Element", "Year"], rows)
}

fn index_table(years: [Snapshot], start: Date, policy: Policy, horizon: Horizon) -> Text {
  var rows: List<List<Text>> = [["Year", "Health index"]]
  for ahead in reports.milestones(horizon, 5) {
    rows.push(["{start.year + ahead}", "{reports.index_of(years[ahead].parts, policy.weights)}"])
  }

  unicode.format_table(rows, [:left, :right])
}

fn has_repair_line(element: Element, policy: Policy) -> Bool {
  element.group == :deck or policy.own_triggers.has(element)
}

fn repair_line(note: Note, own: NoteForecast, start: Date, policy: Policy) -> Text {
  trigger = policy.trigger_for(note.entry.element)
  limit = "the repair trigger of {trigger}"
  verdict = match own.repair_year(trigger) {
    some(year) if year == own.first => "is already below {limit}"
    some(year) if year < start.year => "fell below {limit} in {year}"
    some(year) => "falls below {limit} in {year}"
    none => "doesn't fall below {limit} by {own.first + own.years.size - 1}"
  }

  "{note.label()} {verdict}\n"
}

fn aged_line(notes: Notes, start: Date) -> Text {
  count = notes.all.count(note => note.entered.year < start.year)
  if count == 0 {
    ""
  } else {
    "Notes aged from an earlier year: {count} of {notes.all.size}\n"
  }
}

pub fn of_bridge(notes: Notes, start: Date, policy: Policy, horizon: Horizon) -> Text {
  if notes.all.is_empty() { return reports.no_notes }

  ordered = notes.in_order()
  last = start.year + horizon
  years = forecast.run(ordered, policy.tables, start.year, last)

  var repairs = ""
  for note in ordered {
    if has_repair_line(note.entry.element, policy) {
      repairs += repair_line(note, forecast.of_note(note, policy.tables, last), start, policy)
    }
  }

  var sections: List<Text> = [
    "Whole bridge, from the session of {start}\n" + spread_table(years, start, horizon),
    index_table(years, start, policy, horizon),
  ]
  if not repairs.is_empty() { sections.push(repairs) }
  if reports.carried_over(notes, start) is some(line) { sections.push(line) }
  sections.join("\n") + aged_line(notes, start)
}

pub fn of_note(note: Note, start: Date, policy: Policy, horizon: Horizon) -> Text {
  element = note.entry.element
  own = forecast.of_note(note, policy.tables, start.year + horizon)

  var rows = List<List<Text>>()
  for ahead, year in own.years {
    names: List<Text> = ["{own.first + ahead}", element.unit().symbol]
    rows.push(names + reports.state_cells(year.parts[0].states))
  }

  var text = "{note.label()}, from the session of {note.entered}\n"
  text += reports.state_table(["Year", "Unit"], rows)
  if has_repair_line(element, policy) { text += repair_line(note, own, start, policy) }
  if note.entered != start { text += "This note was carried over from {note.entered}\n" }
  text
}
