// The owner's rules for a plan, in exact arithmetic.
part of plan

spec fn is_due(part: Part, policy: Policy) -> Bool {
  policy.prices.has(part.element)
    and part.states.good + part.states.fair + part.states.poor + part.states.severe > 0
    and health.tenths(part.states) < policy.trigger_for(part.element).units
}

spec fn price(part: Part, policy: Policy) -> Int {
  if policy.prices.get(part.element) is some(prices) {
    costs.rounded_cost(prices, part.states)
  } else {
    0
  }
}

spec fn cost(jobs: [Job]) -> Int { jobs.sum(job => job.cost) }

spec fn spending(rounds: [Round]) -> Int { rounds.sum(round => cost(round.repairs)) }

spec fn has_job(jobs: [Job], note: Int) -> Bool { jobs.any(job => job.note == note) }

// Whether this job is for a part that's due, at that part's price.
spec fn is_called_for(job: Job, parts: [Part], policy: Policy) -> Bool {
  job.note < parts.size
    and is_due(parts[job.note], policy)
    and job.cost == price(parts[job.note], policy)
}

spec fn is_made_good(before: Part, after: Part) -> Bool {
  after.element == before.element
    and after.states.good
      == before.states.good + before.states.fair + before.states.poor + before.states.severe
    and after.states.fair == 0
    and after.states.poor == 0
    and after.states.severe == 0
}

// Whether the parts that were repaired are wholly good, and the others are as they were.
spec fn is_worked(before: [Part], round: Round) -> Bool {
  round.parts.size == before.size and every at, part in before {
    if has_job(round.repairs, at) {
      is_made_good(part, round.parts[at])
    } else {
      round.parts[at] == part
    }
  }
}

// Whether the round repaired only parts that were due, each at its price, and left none that's due
// and that the money would still cover.
spec fn is_planned(
  before: [Part],
  round: Round,
  policy: Policy,
  has_limit: Bool,
  left: Int,
) -> Bool {
  is_worked(before, round)
    and round.repairs.all(job => is_called_for(job, before, policy))
    and every at, part in before {
      if is_due(part, policy) and not has_job(round.repairs, at) {
        has_limit and price(part, policy) > left
      }
    }
}

// The parts before the work of the year that's `ahead` of the first, in which they were `start`.
spec fn before_work(start: [Part], rounds: [Round], policy: Policy, ahead: Int) -> [Part] {
  if 0 < ahead <= rounds.size {
    forecast.a_year_on(rounds[ahead - 1].parts, policy.tables)
  } else {
    start
  }
}

// What's left of the budgets so far, after these rounds.
spec fn unspent(rounds: [Round], budget: Budget?) -> Int {
  (budget else 0) * rounds.size - spending(rounds)
}

// Whether these are the notes' elements, each with its note's total.
spec fn has_totals_of(parts: [Part], notes: [Note]) -> Bool {
  parts.size == notes.size and every at, note in notes {
    parts[at].element == note.entry.element
      and parts[at].states.good
          + parts[at].states.fair
          + parts[at].states.poor
          + parts[at].states.severe
        == note.entry.total.units * 10_000_000_000
  }
}

// Whether each note that's still due after the round costs more than what's left.
spec fn leaves_only_the_unaffordable(
  round: Round,
  policy: Policy,
  has_limit: Bool,
  left: Int,
) -> Bool {
  every part in round.parts {
    if is_due(part, policy) { has_limit and price(part, policy) > left }
  }
}

proof fn planning_leaves_only_the_unaffordable(
  before: [Part],
  round: Round,
  policy: Policy,
  has_limit: Bool,
  left: Int,
) {
  require is_planned(before, round, policy, has_limit, left)
  claim leaves_only_the_unaffordable(round, policy, has_limit, left)
}

// Whether this note is repaired in none of these rounds.
spec fn is_left_alone(rounds: [Round], note: Int) -> Bool {
  every round in rounds { not has_job(round.repairs, note) }
}

// Whether there can be a plan for these notes.
spec fn can_plan(notes: [Note], policy: Policy, first: Int) -> Bool {
  notes.all(note => note.entered.year <= first and policy.tables.has(note.entry.element))
    and notes.any(note => policy.prices.has(note.entry.element))
}

pub proof fn index_rises_only_with_a_repair(
  notes: [Note],
  policy: Policy,
  first: time.Year,
  last: Int,
  budget: Budget?,
  ahead: Int,
) {
  require 1 <= ahead <= last - first, can_plan(notes, policy, first)
  claim {
    rounds = run(notes, policy, first, last, budget)
    if rounds[ahead].repairs.is_empty()
        and health.index(rounds[ahead - 1].parts, policy.weights) is some(earlier) {
      health.index(rounds[ahead].parts, policy.weights) is some(later) and later <= earlier
    }
  }

  rounds = run(notes, policy, first, last, budget)
  if rounds[ahead].repairs.is_empty() {
    health.wear_never_raises_the_index(rounds[ahead - 1].parts, rounds[ahead].parts, policy.weights)
  }
}

// With no limit, a note with a cost is first repaired in the repair year that its own forecast
// gives, or in the plan's first year if that's later. If the forecast gives none, it's never
// repaired.
pub proof fn first_repair_is_on_time(
  notes: [Note],
  policy: Policy,
  first: time.Year,
  last: Int,
  at: Size,
) {
  require first <= last, at < notes.size, can_plan(notes, policy, first)
  require policy.prices.has(notes[at].entry.element)

  spec note = notes[at]
  spec trigger = policy.trigger_for(note.entry.element)
  claim if run(notes, policy, first, last, none) returns rounds
      and forecast.run(notes, policy.tables, first, first) returns _
      and forecast.of_note(note, policy.tables, last) returns own
      and own.repair_year(trigger) returns repair_year {
    match repair_year {
      some(year) => {
        ahead = max(year - first, 0)
        is_left_alone(rounds[..ahead], at) and has_job(rounds[ahead].repairs, at)
      }
      none => is_left_alone(rounds, at)
    }
  }

  if run(notes, policy, first, last, none) returns rounds
      and forecast.run(notes, policy.tables, first, first) returns unrepaired
      and forecast.of_note(note, policy.tables, last) returns own
      and own.repair_year(trigger) returns repair_year {
    start = unrepaired[0].parts
    if rounds.find_where(round => has_job(round.repairs, at)) is some(ahead) {
      prove is_left_alone(rounds[..ahead], at)
      prove before_work(start, rounds, policy, ahead)[at]
        == own.years[first + ahead - own.first].parts[0]
      prove is_due(before_work(start, rounds, policy, ahead)[at], policy)
      prove repair_year is some(year) and year <= first + ahead
    }

    if repair_year is some(year) {
      ahead = max(year - first, 0)
      forecast.health_never_rises(own.years, 0, year - own.first, first + ahead - own.first)
      prove is_left_alone(rounds[..ahead], at)
      prove before_work(start, rounds, policy, ahead)[at]
        == own.years[first + ahead - own.first].parts[0]
      prove is_due(before_work(start, rounds, policy, ahead)[at], policy)
    }
  }
}
