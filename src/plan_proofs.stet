// The owner's rules for a plan, in exact arithmetic.
part of plan

spec fn is_due(part: Part, policy: Policy) -> Bool {
  policy.prices.has(part.element)
    and part.states.good + part.states.fair + part.states.poor + part.states.severe > 0
    and health.tenths(part.states) < policy.trigger_for(part.element).units
}

spec fn price(part: Part, policy: Policy) -> Int {
  if policy.prices.get(part.element) is some(prices) {
    costs.rounded_cost(prices, part.states)
  } else {
    0
  }
}

spec fn cost(jobs: [Job]) -> Int { jobs.sum(job => job.cost) }

spec fn spending(years: [Year]) -> Int { years.sum(year => cost(year.repairs)) }

spec fn has_job(jobs: [Job], note: Int) -> Bool { jobs.any(job => job.note == note) }

// Whether this job is for a part that's due, at that part's price.
spec fn is_called_for(job: Job, parts: [Part], policy: Policy) -> Bool {
  job.note < parts.size
    and is_due(parts[job.note], policy)
    and job.cost == price(parts[job.note], policy)
}

spec fn is_made_good(before: Part, after: Part) -> Bool {
  after.element == before.element
    and after.states.good
      == before.states.good + before.states.fair + before.states.poor + before.states.severe
    and after.states.fair == 0
    and after.states.poor == 0
    and after.states.severe == 0
}

// Whether the parts that were repaired are wholly good, and the others are as they were.
spec fn is_worked(before: [Part], year: Year) -> Bool {
  year.parts.size == before.size and every at, part in before {
    if has_job(year.repairs, at) {
      is_made_good(part, year.parts[at])
    } else {
      year.parts[at] == part
    }
  }
}

// Whether the year repaired only parts that were due, each at its price, and left none that's due
// and that the money would still cover.
spec fn is_planned(before: [Part], year: Year, policy: Policy, has_limit: Bool, left: Int) -> Bool {
  is_worked(before, year)
    and year.repairs.all(job => is_called_for(job, before, policy))
    and every at, part in before {
      if is_due(part, policy) and not has_job(year.repairs, at) {
        has_limit and price(part, policy) > left
      }
    }
}

// The parts before the work of the year that's `ahead` of the first, in which they were `start`.
spec fn before_work(start: [Part], years: [Year], policy: Policy, ahead: Int) -> [Part] {
  if 0 < ahead <= years.size {
    forecast.a_year_on(years[ahead - 1].parts, policy.tables)
  } else {
    start
  }
}

// What's left of the budgets so far, after these years.
spec fn unspent(years: [Year], budget: Budget?) -> Int {
  (budget else 0) * years.size - spending(years)
}

// Whether these are the notes' elements, each with its note's total.
spec fn has_totals_of(parts: [Part], notes: [Note]) -> Bool {
  parts.size == notes.size and every at, note in notes {
    parts[at].element == note.entry.element
      and parts[at].states.good
          + parts[at].states.fair
          + parts[at].states.poor
          + parts[at].states.severe
        == note.entry.total.units * 10_000_000_000
  }
}
