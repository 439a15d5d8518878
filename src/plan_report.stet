// Runs a repair plan for the whole bridge, and lays it out.
import time
import unicode
import ./forecast { Horizon }
import ./health { Part }
import ./notes { Note, Notes }
import ./owner { Policy }
import ./plan { Budget, Job, Round }
import ./reports

fn repairs(notes: [Note], rounds: [Round], first: time.Year) -> Text {
  var rows: List<List<Text>> = [["Year", "Span", "Element", "Due", "Health", "Cost"]]
  for ahead, round in rounds {
    for job in round.repairs {
      note = notes[job.note]
      label = note.entry.element.label()
      rows.push(["{first + ahead}", note.span, label, "{job.due}", "{job.health}", "{job.cost}"])
    }
  }

  total = "Total cost: {rounds.sum(round => round.cost())}\n"
  if rows.size == 1 { return total }
  unicode.format_table(rows, [:left, :left, :left, :right, :right, :right]) + total
}

fn index_table(
  notes: [Note],
  rounds: [Round],
  first: time.Year,
  policy: Policy,
  horizon: Horizon,
) -> Text {
  unrepaired = forecast.run(notes, policy.tables, first, first + horizon)
  var rows: List<List<Text>> = [["Year", "Without repairs", "With repairs"]]
  for ahead in reports.milestones(horizon, 5) {
    without = reports.index_of(unrepaired[ahead].parts, policy.weights)
    repaired = reports.index_of(rounds[ahead].parts, policy.weights)
    rows.push(["{first + ahead}", "{without}", "{repaired}"])
  }

  unicode.format_table(rows, [:left, :right, :right])
}

fn waiting_line(note: Note, job: Job, last: Int) -> Text {
  "{note.label()} is still waiting in {last}, due in {job.due}, cost {job.cost}\n"
}

fn no_cost_line(parts: [Part], policy: Policy) -> Text {
  unpriced = reports.elements_in(parts).filter(element => not policy.prices.has(element))
  if unpriced.is_empty() { return "" }
  "No cost is given for {unpriced.map(element => element.label()).join(", ")}\n"
}

pub fn of_bridge(
  notes: Notes,
  first: time.Year,
  policy: Policy,
  horizon: Horizon,
  budget: Budget?,
) -> Text {
  if notes.all.is_empty() { return reports.no_notes }

  ordered = notes.in_order()
  last = first + horizon
  rounds = plan.run(ordered, policy, first, last, budget)

  limit = if budget is some(yearly) { "{yearly} a year" } else { "no limit" }
  var sections: List<Text> = [
    "Repair plan from {first} to {last}, with {limit}\n" + repairs(ordered, rounds, first),
    index_table(ordered, rounds, first, policy, horizon),
  ]
  waiting = rounds[horizon].waiting.map(job => waiting_line(ordered[job.note], job, last))
  left_out = waiting.join("") + no_cost_line(rounds[0].parts, policy)
  if not left_out.is_empty() { sections.push(left_out) }
  sections.join("\n")
}
