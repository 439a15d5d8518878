// Decides which notes are repaired in which year.
part plan_rules, plan_proofs

import time
import ./costs { Money }
import ./forecast
import ./health { Part, Points }
import ./notes { Note }
import ./owner { Policy }

// What's added to the money each year.
pub type Budget = Int where 0 <= it <= 1_000_000_000_000

pub data NoCost {}

pub NoCost is Shown {
  fn text(self) -> Text {
    "no cost is given for any of this bridge's elements; add a cost line to the owner's file"
  }
}

// The repair of a note that's due, as it stands in one year.
pub data Job {
  note: Size,  // its position among the plan's notes
  due: Int,    // the year since which it has been below its trigger
  health: Points,
  cost: Money,
}

// One year's round of repairs. `parts` are the notes after it, each in the same position in every
// round. Both lists of jobs are in the order in which they were tried.
pub data Round { parts: List<Part>, repairs: List<Job>, waiting: List<Job> }

pub fn Round.cost(self) -> Money { @repairs.sum(job => job.cost) }

// Returns the repair year of each note that has one by `first`, keyed by the note's position.
fn due_at_start(notes: [Note], policy: Policy, first: time.Year) -> Map<Size, Int> {
  var due_since = Map<Size, Int>()
  for at, note in notes {
    past = forecast.of_note(note, policy.tables, first)
    if past.repair_year(policy.trigger_for(note.entry.element)) is some(year) {
      due_since[at] = year
    }
  }

  due_since
}

// Returns a job for each part that's due this year, in the order in which they're tried.
fn due_jobs(parts: [Part], policy: Policy, due_since: Map<Size, Int>, year: Int) -> List<Job> {
  claim every job in result { is_called_for(job, parts, policy) }
  claim every at, part in parts {
    if is_due(part, policy) { has_job(result, at) }
  }

  var jobs = List<Job>()
  for at, part in parts {
    prices = policy.prices.get(part.element) else continue
    printed = health.of_element(part.states)
    if printed < policy.trigger_for(part.element) {
      due = due_since.get(at) else year
      jobs.push(Job { note: at, due, health: printed, cost: prices.cost_of(part.states) })
    }
  }

  // The sort is stable, so a tie keeps the order of the notes.
  jobs.sorted_by(job => (-policy.weights.of(parts[job.note].element), job.health))
}

// Tries the jobs in order. `money` is none if there's no limit.
fn work(parts: [Part], jobs: [Job], money: Money?) -> Round {
  claim is_worked(parts, result)
  claim every job in result.repairs { jobs.has(job) }
  claim if money is some(limit) { cost(result.repairs) <= limit }
  claim every job in jobs {
    result.repairs.has(job) or money is some(limit) and cost(result.repairs) + job.cost > limit
  }

  var round = Round { parts, repairs: [], waiting: [] }, spent: Money = 0
  for job in jobs {
    if money is some(limit) and spent + job.cost > limit {
      round.waiting.push(job)
    } else {
      spent += job.cost
      round.parts[job.note].states = parts[job.note].states.made_good()
      round.repairs.push(job)
    }
  }

  round
}

// Returns a round for each calendar year from `first` to `last`. Of two notes that are equally
// pressing, the earlier in `notes` is tried first. The rules that it claims are in plan_rules.stet.
pub fn run(
  notes: [Note],
  policy: Policy,
  first: time.Year,
  last: Int,
  budget: Budget?,
) -> List<Round> {
  require first <= last, notes.all(note => note.entered.year <= first)
  spec start = forecast.in_year(notes, policy.tables, first)
  claim succeeds == can_plan(notes, policy, first)
  claim if succeeds { result.size == last - first + 1 }
  claim if succeeds { keeps_totals(result, notes) }
  claim if succeeds { keeps_to_the_budget(result, budget) }
  claim if succeeds { repairs_what_is_due(result, start, policy, budget) }
  claim if succeeds { leaves_only_the_unaffordable(result, policy, budget) }
  claim if succeeds { improves_only_by_repairs(result) }
  claim if succeeds {
    wears_as_forecast_until_repaired(result, start, notes, policy, first)
  }

  var parts = forecast.run(notes, policy.tables, first, first)[0].parts
  if not notes.any(note => policy.prices.has(note.entry.element)) { fail NoCost {} }

  var rounds = List<Round>(), due_since = due_at_start(notes, policy, first), spent: Money = 0
  for ahead in 0..last - first + 1 {
    invariant rounds.size == ahead and spent == spending(rounds)
    invariant parts == before_work(start, rounds, policy, ahead)
    invariant has_totals_of(parts, notes) and keeps_totals(rounds, notes)

    // The prover can find this one, but it's why the money below is never negative.
    invariant keeps_to_the_budget(rounds, budget)
    invariant repairs_what_is_due(rounds, start, policy, budget)
    invariant if ahead > 0 { health.have_worn(rounds[ahead - 1].parts, parts) }
    invariant improves_only_by_repairs(rounds)
    invariant is_as_forecast(parts, rounds, notes, policy, first)
    invariant wears_as_forecast_until_repaired(rounds, start, notes, policy, first)

    money: Money? = budget.map(yearly => i128(yearly) * (ahead + 1) - spent)
    round = work(parts, due_jobs(parts, policy, due_since, first + ahead), money)
    spent += round.cost()
    due_since = Map.of(round.waiting, job => (job.note, job.due))
    parts = forecast.next_year(forecast.Snapshot { parts: round.parts }, policy.tables).parts
    rounds.push(round)
  }

  proof planning_leaves_only_the_unaffordable(rounds, start, policy, budget)
  rounds
}
