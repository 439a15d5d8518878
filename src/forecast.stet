// Advances a bridge's parts year by year.
import ./elements { Element }
import ./health { Health, Part }
import ./states
import ./transitions { Table }

// Every year is kept in memory, and no bridge is planned for longer than this.
pub type Horizon = Int where 1 <= it <= 1000

pub data NoTable { elements: List<Element> }

pub NoTable is Shown {
  fn text(self) -> Text {
    labels = @elements.map(element => element.label()).join(", ")
    "there's no transition table for {labels}; give the owner's file with --owner"
  }
}

// The parts as they are in one year. A part has the same position in every year.
pub data Year { parts: List<Part> }

// Whether each part has moved on one year, by its own element's table.
spec fn follows(before: Year, after: Year, tables: Map<Element, Table>) -> Bool {
  before.parts.size == after.parts.size and every at, part in before.parts {
    tables.get(part.element) is some(yearly)
      and transitions.is_markov_step(yearly, part.states, after.parts[at].states)
  }
}

fn next_year(year: Year, tables: Map<Element, Table>) -> Year {
  require year.parts.all(part => tables.has(part.element))
  claim health.have_worn(year.parts, result.parts)
  claim follows(year, result, tables)

  Year {
    parts: year.parts.map(part => Part {
      ..part,
      states: tables[part.element].advance(part.states),
    }),
  }
}

// Returns the present, and then each year up to the horizon.
pub fn run(parts: List<Part>, tables: Map<Element, Table>, horizon: Horizon) -> List<Year> {
  claim succeeds == parts.all(part => tables.has(part.element))
  claim if succeeds { result.size == horizon + 1 and result[0].parts == parts }
  claim if succeeds {
    every at in 1..result.size { health.have_worn(result[at - 1].parts, result[at].parts) }
  }

  claim if succeeds {
    every at in 1..result.size { follows(result[at - 1], result[at], tables) }
  }

  missing = parts.filter(part => not tables.has(part.element)).map(part => part.element)
  if not missing.is_empty() { fail NoTable { elements: Set.of(missing).keys() } }

  var years: List<Year> = [Year { parts }]
  for at in 0..horizon { years.push(next_year(years[at], tables)) }
  years
}

// Returns how many years pass until this part's health is first below the trigger, or none if it
// never is in these years.
pub fn years_until_repair(years: [Year], part: Size, trigger: Health) -> Size? {
  require years.all(year => part < year.parts.size and year.parts[part].states.total() > 0)
  claim every at in 0..(result else years.size) {
    health.of_element(years[at].parts[part].states) >= trigger
  }

  claim if result is some(at) { health.of_element(years[at].parts[part].states) < trigger }

  years.find_where(year => health.of_element(year.parts[part].states) < trigger)
}

// However far ahead it is, a year has the parts that were entered, each with its exact total.
pub proof fn totals_are_kept(
  parts: List<Part>,
  tables: Map<Element, Table>,
  horizon: Horizon,
  ahead: Int,
) {
  require 0 <= ahead <= horizon, parts.all(part => tables.has(part.element))
  claim health.have_worn(parts, run(parts, tables, horizon)[ahead].parts)

  if ahead > 0 { totals_are_kept(parts, tables, horizon, ahead - 1) }
}

// Whatever the notes, tables and importance, the index never rises from one year to the next.
pub proof fn index_never_rises(
  parts: List<Part>,
  tables: Map<Element, Table>,
  horizon: Horizon,
  weights: health.Weights,
  ahead: Int,
) {
  require 1 <= ahead <= horizon, parts.all(part => tables.has(part.element))
  claim if health.index(run(parts, tables, horizon)[ahead - 1].parts, weights) is some(earlier) {
    health.index(run(parts, tables, horizon)[ahead].parts, weights) is some(later)
      and later <= earlier
  }

  years = run(parts, tables, horizon)
  health.wear_never_raises_the_index(years[ahead - 1].parts, years[ahead].parts, weights)
}
