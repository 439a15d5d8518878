// The owner's rules for a plan, in exact arithmetic.
part of plan

spec fn is_due(part: Part, policy: Policy) -> Bool {
  policy.prices.has(part.element)
    and part.states.good + part.states.fair + part.states.poor + part.states.severe > 0
    and health.tenths(part.states) < policy.trigger_for(part.element).units
}

spec fn price(part: Part, policy: Policy) -> Int {
  if policy.prices.get(part.element) is some(prices) {
    costs.rounded_cost(prices, part.states)
  } else {
    0
  }
}

spec fn cost(jobs: [Job]) -> Int { jobs.sum(job => job.cost) }

spec fn spending(years: [Year]) -> Int { years.sum(year => cost(year.repairs)) }

spec fn has_job(jobs: [Job], note: Int) -> Bool { jobs.any(job => job.note == note) }

// Whether this job is for a part that's due, at that part's price.
spec fn is_called_for(job: Job, parts: [Part], policy: Policy) -> Bool {
  job.note < parts.size
    and is_due(parts[job.note], policy)
    and job.cost == price(parts[job.note], policy)
}

spec fn is_made_good(before: Part, after: Part) -> Bool {
  after.element == before.element
    and after.states.good
      == before.states.good + before.states.fair + before.states.poor + before.states.severe
    and after.states.fair == 0
    and after.states.poor == 0
    and after.states.severe == 0
}

// Whether the parts that were repaired are wholly good, and the others are as they were.
spec fn is_worked(before: [Part], year: Year) -> Bool {
  year.parts.size == before.size and every at, part in before {
    if has_job(year.repairs, at) {
      is_made_good(part, year.parts[at])
    } else {
      year.parts[at] == part
    }
  }
}

// Whether the year repaired only parts that were due, each at its price, and left none that's due
// and that the money would still cover.
spec fn is_planned(before: [Part], year: Year, policy: Policy, has_limit: Bool, left: Int) -> Bool {
  is_worked(before, year)
    and year.repairs.all(job => is_called_for(job, before, policy))
    and every at, part in before {
      if is_due(part, policy) and not has_job(year.repairs, at) {
        has_limit and price(part, policy) > left
      }
    }
}

// The parts before the work of the year that's `ahead` of the first, in which they were `start`.
spec fn before_work(start: [Part], years: [Year], policy: Policy, ahead: Int) -> [Part] {
  if 0 < ahead <= years.size {
    forecast.a_year_on(years[ahead - 1].parts, policy.tables)
  } else {
    start
  }
}

// What's left of the budgets so far, after these years.
spec fn unspent(years: [Year], budget: Budget?) -> Int {
  (budget else 0) * years.size - spending(years)
}

// Whether these are the notes' elements, each with its note's total.
spec fn has_totals_of(parts: [Part], notes: [Note]) -> Bool {
  parts.size == notes.size and every at, note in notes {
    parts[at].element == note.entry.element
      and parts[at].states.good
          + parts[at].states.fair
          + parts[at].states.poor
          + parts[at].states.severe
        == note.entry.total.units * 10_000_000_000
  }
}

// Whether each note that's still due after the year's work costs more than what's left.
spec fn leaves_only_the_unaffordable(
  year: Year,
  policy: Policy,
  has_limit: Bool,
  left: Int,
) -> Bool {
  every part in year.parts {
    if is_due(part, policy) { has_limit and price(part, policy) > left }
  }
}

proof fn planning_leaves_only_the_unaffordable(
  before: [Part],
  year: Year,
  policy: Policy,
  has_limit: Bool,
  left: Int,
) {
  require is_planned(before, year, policy, has_limit, left)
  claim leaves_only_the_unaffordable(year, policy, has_limit, left)
}

// Whether this note is repaired in none of these years.
spec fn is_left_alone(years: [Year], note: Int) -> Bool {
  every year in years { not has_job(year.repairs, note) }
}

// Whether there can be a plan for these notes.
spec fn can_plan(notes: [Note], policy: Policy, first: Int) -> Bool {
  notes.all(note => note.entered.year <= first and policy.tables.has(note.entry.element))
    and notes.any(note => policy.prices.has(note.entry.element))
}

pub proof fn index_rises_only_with_a_repair(
  notes: [Note],
  policy: Policy,
  first: time.Year,
  last: Int,
  budget: Budget?,
  ahead: Int,
) {
  require 1 <= ahead <= last - first, can_plan(notes, policy, first)
  claim {
    years = run(notes, policy, first, last, budget)
    if years[ahead].repairs.is_empty()
        and health.index(years[ahead - 1].parts, policy.weights) is some(earlier) {
      health.index(years[ahead].parts, policy.weights) is some(later) and later <= earlier
    }
  }

  years = run(notes, policy, first, last, budget)
  if years[ahead].repairs.is_empty() {
    health.wear_never_raises_the_index(years[ahead - 1].parts, years[ahead].parts, policy.weights)
  }
}

// With no limit, a note with a cost is first repaired in the repair year that its own forecast
// gives, or in the plan's first year if that's later. If the forecast gives none, it's never
// repaired.
pub proof fn first_repair_is_on_time(
  notes: [Note],
  policy: Policy,
  first: time.Year,
  last: Int,
  at: Size,
) {
  require first <= last, at < notes.size, can_plan(notes, policy, first)
  require policy.prices.has(notes[at].entry.element)

  spec note = notes[at]
  spec trigger = policy.trigger_for(note.entry.element)
  claim if run(notes, policy, first, last, none) returns years
      and forecast.run(notes, policy.tables, first, first) returns _
      and forecast.run([note], policy.tables, note.entered.year, last) returns own_years
      and forecast.years_until_repair(own_years, 0, trigger) returns repair_age {
    match repair_age {
      some(age) => {
        ahead = max(note.entered.year + age - first, 0)
        is_left_alone(years[..ahead], at) and has_job(years[ahead].repairs, at)
      }
      none => is_left_alone(years, at)
    }
  }

  if run(notes, policy, first, last, none) returns years
      and forecast.run(notes, policy.tables, first, first) returns unrepaired
      and forecast.run([note], policy.tables, note.entered.year, last) returns own_years
      and forecast.years_until_repair(own_years, 0, trigger) returns repair_age {
    start = unrepaired[0].parts
    if years.find_where(year => has_job(year.repairs, at)) is some(ahead) {
      prove is_left_alone(years[..ahead], at)
      prove before_work(start, years, policy, ahead)[at]
        == own_years[first + ahead - note.entered.year].parts[0]
      prove is_due(before_work(start, years, policy, ahead)[at], policy)
      prove repair_age is some(age) and note.entered.year + age <= first + ahead
    }

    if repair_age is some(age) {
      ahead = max(note.entered.year + age - first, 0)
      forecast.health_never_rises(own_years, 0, age, first + ahead - note.entered.year)
      prove is_left_alone(years[..ahead], at)
      prove before_work(start, years, policy, ahead)[at]
        == own_years[first + ahead - note.entered.year].parts[0]
      prove is_due(before_work(start, years, policy, ahead)[at], policy)
    }
  }
}
