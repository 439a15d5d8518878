// The owner's rules for a plan, in exact arithmetic. Those that `run` claims come first, and then
// the terms that they use. `start` is always the notes as they are in the plan's first year.
part of plan

// Whether there can be a plan for these notes.
spec fn can_plan(notes: [Note], policy: Policy, first: Int) -> Bool {
  notes.all(note => note.entered.year <= first and policy.tables.has(note.entry.element))
    and notes.any(note => policy.prices.has(note.entry.element))
}

// Every note keeps its total exactly.
spec fn keeps_totals(rounds: [Round], notes: [Note]) -> Bool {
  rounds.all(round => has_totals_of(round.parts, notes))
}

// By the end of any year, no more has been spent than the budgets so far.
spec fn keeps_to_the_budget(rounds: [Round], budget: Budget?) -> Bool {
  if budget is some(yearly) {
    every ahead in 0..rounds.size { spending(rounds[..ahead + 1]) <= yearly * (ahead + 1) }
  } else {
    true
  }
}

// Each round repairs only notes that are due, each at its price, and passes over none that the
// money that's left would cover.
spec fn repairs_what_is_due(
  rounds: [Round],
  start: [Part],
  policy: Policy,
  budget: Budget?,
) -> Bool {
  every ahead, round in rounds {
    is_planned(
      before_work(start, rounds, policy, ahead),
      round,
      policy,
      money_left(rounds[..ahead + 1], budget),
    )
  }
}

// Each note that's still due after a round costs more than the money that's left.
spec fn leaves_only_the_unaffordable(rounds: [Round], policy: Policy, budget: Budget?) -> Bool {
  every ahead, round in rounds {
    money = money_left(rounds[..ahead + 1], budget)
    every part in round.parts {
      if is_due(part, policy) { not covers(money, price(part, policy)) }
    }
  }
}

// In a year with no repair, nothing moves to a better state.
spec fn improves_only_by_repairs(rounds: [Round]) -> Bool {
  every ahead in 1..rounds.size {
    if rounds[ahead].repairs.is_empty() {
      health.have_worn(rounds[ahead - 1].parts, rounds[ahead].parts)
    }
  }
}

// Until its first repair, a note is as a forecast has it.
spec fn wears_as_forecast_until_repaired(
  rounds: [Round],
  start: [Part],
  notes: [Note],
  policy: Policy,
  first: Int,
) -> Bool {
  every ahead in 0..rounds.size {
    is_as_forecast(before_work(start, rounds, policy, ahead), rounds[..ahead], notes, policy, first)
  }
}

spec fn is_due(part: Part, policy: Policy) -> Bool {
  policy.prices.has(part.element)
    and part.states.good + part.states.fair + part.states.poor + part.states.severe > 0
    and health.tenths(part.states) < policy.trigger_for(part.element).units
}

spec fn price(part: Part, policy: Policy) -> Int {
  if policy.prices.get(part.element) is some(prices) {
    costs.rounded_cost(prices, part.states)
  } else {
    0
  }
}

spec fn cost(jobs: [Job]) -> Int { jobs.sum(job => job.cost) }

spec fn spending(rounds: [Round]) -> Int { rounds.sum(round => cost(round.repairs)) }

spec fn has_job(jobs: [Job], note: Int) -> Bool { jobs.any(job => job.note == note) }

// Whether this job is for a part that's due, at that part's price.
spec fn is_called_for(job: Job, parts: [Part], policy: Policy) -> Bool {
  job.note < parts.size
    and is_due(parts[job.note], policy)
    and job.cost == price(parts[job.note], policy)
}

spec fn is_made_good(before: Part, after: Part) -> Bool {
  after.element == before.element
    and after.states.good
      == before.states.good + before.states.fair + before.states.poor + before.states.severe
    and after.states.fair == 0
    and after.states.poor == 0
    and after.states.severe == 0
}

// Whether the parts that were repaired are wholly good, and the others are as they were.
spec fn is_worked(before: [Part], round: Round) -> Bool {
  round.parts.size == before.size and every at, part in before {
    if has_job(round.repairs, at) {
      is_made_good(part, round.parts[at])
    } else {
      round.parts[at] == part
    }
  }
}

// What's left of the budgets after these rounds. As in `work`, it's none if there's no limit.
spec fn money_left(rounds: [Round], budget: Budget?) -> Int? {
  if budget is some(yearly) { yearly * rounds.size - spending(rounds) } else { none }
}

spec fn covers(money: Int?, amount: Int) -> Bool {
  if money is some(limit) { amount <= limit } else { true }
}

// Whether one round keeps `repairs_what_is_due`, with this money left after it.
spec fn is_planned(before: [Part], round: Round, policy: Policy, money: Int?) -> Bool {
  is_worked(before, round)
    and round.repairs.all(job => is_called_for(job, before, policy))
    and every at, part in before {
      if is_due(part, policy) and not has_job(round.repairs, at) {
        not covers(money, price(part, policy))
      }
    }
}

// The parts before the work of the year that's `ahead` of the first, in which they were `start`.
spec fn before_work(start: [Part], rounds: [Round], policy: Policy, ahead: Int) -> [Part] {
  if 0 < ahead <= rounds.size {
    forecast.a_year_on(rounds[ahead - 1].parts, policy.tables)
  } else {
    start
  }
}

// Whether these are the notes' elements, each with its note's total.
spec fn has_totals_of(parts: [Part], notes: [Note]) -> Bool {
  parts.size == notes.size and every at, note in notes {
    parts[at].element == note.entry.element
      and parts[at].states.good
          + parts[at].states.fair
          + parts[at].states.poor
          + parts[at].states.severe
        == note.entry.total.units * 10_000_000_000
  }
}

// Whether this note is repaired in none of these rounds.
spec fn is_left_alone(rounds: [Round], note: Int) -> Bool {
  every round in rounds { not has_job(round.repairs, note) }
}

// Whether each note that the earlier rounds left alone is as a forecast has it in the year after
// them.
spec fn is_as_forecast(
  parts: [Part],
  earlier: [Round],
  notes: [Note],
  policy: Policy,
  first: Int,
) -> Bool {
  parts.size == notes.size and every at, note in notes {
    if is_left_alone(earlier, at) {
      forecast.is_in_year(parts[at], note, policy.tables, first + earlier.size)
    }
  }
}
