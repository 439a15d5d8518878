// Advances a bridge's notes year by year, each from the year in which it was entered.
import time
import ./elements { Element }
import ./health { Health, Part }
import ./notes { Note }
import ./states { States }
import ./transitions { Table }

// Every year is kept in memory, and no bridge is planned for longer than this.
pub type Horizon = Int where 1 <= it <= 1000

pub data NoTable { elements: List<Element> }

pub NoTable is Shown {
  fn text(self) -> Text {
    labels = @elements.map(element => element.label()).join(", ")
    "there's no transition table for {labels}; give the owner's file with --owner"
  }
}

// The parts as they are in one year. A part has the same position in every year.
pub data Snapshot { parts: List<Part> }

// Whether each part has moved on one year, by its own element's table.
spec fn follows(before: Snapshot, after: Snapshot, tables: Map<Element, Table>) -> Bool {
  before.parts.size == after.parts.size and every at, part in before.parts {
    tables.get(part.element) is some(yearly)
      and transitions.is_markov_step(yearly, part.states, after.parts[at].states)
  }
}

pub spec fn a_year_on(parts: [Part], tables: Map<Element, Table>) -> [Part] {
  parts.map(part => if tables.get(part.element) is some(yearly) {
    Part { ..part, states: yearly.advance(part.states) }
  } else {
    part
  })
}

pub fn next_year(year: Snapshot, tables: Map<Element, Table>) -> Snapshot {
  require year.parts.all(part => tables.has(part.element))
  claim health.have_worn(year.parts, result.parts)
  claim follows(year, result, tables)
  claim result.parts == a_year_on(year.parts, tables)

  Snapshot {
    parts: year.parts.map(part => Part {
      ..part,
      states: tables[part.element].advance(part.states),
    }),
  }
}

// What the states come to after this many years of the table.
spec fn worn(yearly: Table, start: States, years: Int) -> States {
  if years <= 0 { start } else { yearly.advance(worn(yearly, start, years - 1)) }
}

// Whether this is the note in that calendar year. Only the note and its table have a say.
pub spec fn is_in_year(part: Part, note: Note, tables: Map<Element, Table>, year: Int) -> Bool {
  part.element == note.entry.element
    and tables.get(part.element) is some(yearly)
    and part.states == worn(yearly, States.of(note.entry), year - note.entered.year)
}

// The notes as they are in that calendar year, if each has a table.
pub spec fn in_year(notes: [Note], tables: Map<Element, Table>, year: Int) -> [Part] {
  notes.map(note => if tables.get(note.entry.element) is some(yearly) {
    Part { ..note.part(), states: worn(yearly, States.of(note.entry), year - note.entered.year) }
  } else {
    note.part()
  })
}

fn aged(note: Note, tables: Map<Element, Table>, year: Int) -> Part {
  require tables.has(note.entry.element), note.entered.year <= year
  claim is_in_year(result, note, tables, year)
  claim states.has_worn(States.of(note.entry), result.states)

  var part = note.part()
  for _ in note.entered.year..year { part.states = tables[part.element].advance(part.states) }
  part
}

// Returns the notes as they'll be in each calendar year from `first` to `last`.
pub fn run(
  notes: [Note],
  tables: Map<Element, Table>,
  first: time.Year,
  last: Int,
) -> List<Snapshot> {
  require first <= last, notes.all(note => note.entered.year <= first)
  claim succeeds == notes.all(note => tables.has(note.entry.element))
  claim if succeeds { result.size == last - first + 1 }
  claim if succeeds {
    health.have_worn(notes.map(note => note.part()), result[0].parts)
  }

  claim if succeeds {
    every ahead, year in result {
      year.parts.size == notes.size
        and every at, note in notes { is_in_year(year.parts[at], note, tables, first + ahead) }
    }
  }

  claim if succeeds {
    every at in 1..result.size { health.have_worn(result[at - 1].parts, result[at].parts) }
  }

  claim if succeeds {
    every at in 1..result.size { follows(result[at - 1], result[at], tables) }
  }

  missing = notes.map(note => note.entry.element).filter(element => not tables.has(element))
  if not missing.is_empty() { fail NoTable { elements: Set.of(missing).keys() } }

  var years: List<Snapshot> = [Snapshot { parts: notes.map(note => aged(note, tables, first)) }]
  for at in 0..last - first { years.push(next_year(years[at], tables)) }
  years
}

// Returns how many years pass until this part's health is first below the trigger, or none if it
// never is in these years.
fn years_until_repair(years: [Snapshot], part: Size, trigger: Health) -> Size? {
  require years.all(year => part < year.parts.size and year.parts[part].states.total() > 0)
  claim every at in 0..(result else years.size) {
    health.of_element(years[at].parts[part].states) >= trigger
  }

  claim if result is some(at) { health.of_element(years[at].parts[part].states) < trigger }

  years.find_where(year => health.of_element(year.parts[part].states) < trigger)
}

// One note by itself. `years` are from `first`, the year in which it was entered.
pub data NoteForecast { first: time.Year, years: List<Snapshot> }

pub fn of_note(note: Note, tables: Map<Element, Table>, last: Int) -> NoteForecast {
  first = note.entered.year
  NoteForecast { first, years: run([note], tables, first, last) }
}

// Returns the calendar year in which the note is first below the trigger, if it's among these.
pub fn NoteForecast.repair_year(self, trigger: Health) -> Int? {
  years_until_repair(@years, 0, trigger).map(ahead => @first + ahead)
}

// However old the notes are and however far ahead it is, a year has the parts that were entered,
// each with its exact total.
pub proof fn totals_are_kept(
  notes: [Note],
  tables: Map<Element, Table>,
  first: time.Year,
  last: Int,
  ahead: Int,
) {
  require 0 <= ahead <= last - first
  require notes.all(note => note.entered.year <= first and tables.has(note.entry.element))
  claim health.have_worn(
    notes.map(note => note.part()),
    run(notes, tables, first, last)[ahead].parts,
  )

  if ahead > 0 { totals_are_kept(notes, tables, first, last, ahead - 1) }
}

// A note that's in two forecasts has the same quantities in each year that both show, whatever
// other notes they have and whenever they start.
pub proof fn other_notes_have_no_say(
  tables: Map<Element, Table>,
  these: [Note],
  those: [Note],
  here: Size,
  there: Size,
  first: time.Year,
  other_first: time.Year,
  last: Int,
  other_last: Int,
  year: Int,
) {
  require here < these.size, there < those.size, these[here] == those[there]
  require first <= year <= last, other_first <= year <= other_last
  require these.all(note => note.entered.year <= first and tables.has(note.entry.element))
  require those.all(note => note.entered.year <= other_first and tables.has(note.entry.element))
  claim run(these, tables, first, last)[year - first].parts[here]
    == run(those, tables, other_first, other_last)[year - other_first].parts[there]
}

// Whatever the notes, tables and importance, the index never rises from one year to the next.
pub proof fn index_never_rises(
  notes: [Note],
  tables: Map<Element, Table>,
  first: time.Year,
  last: Int,
  weights: health.Weights,
  ahead: Int,
) {
  require 1 <= ahead <= last - first
  require notes.all(note => note.entered.year <= first and tables.has(note.entry.element))
  claim if health.index(run(notes, tables, first, last)[ahead - 1].parts, weights)
      is some(earlier) {
    health.index(run(notes, tables, first, last)[ahead].parts, weights) is some(later)
      and later <= earlier
  }

  years = run(notes, tables, first, last)
  health.wear_never_raises_the_index(years[ahead - 1].parts, years[ahead].parts, weights)
}

// So a note that's below its trigger stays below it.
pub proof fn health_never_rises(years: [Snapshot], part: Size, sooner: Size, later: Size) {
  require sooner <= later < years.size, years.all(year => part < year.parts.size)
  require every at in 1..years.size { health.have_worn(years[at - 1].parts, years[at].parts) }
  claim states.has_worn(years[sooner].parts[part].states, years[later].parts[part].states)
  claim health.tenths(years[later].parts[part].states)
    <= health.tenths(years[sooner].parts[part].states)

  if later > sooner { health_never_rises(years, part, sooner, later - 1) }
}
