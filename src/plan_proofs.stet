// What follows from the rules in plan_rules.stet.
part of plan

proof fn planning_leaves_only_the_unaffordable(
  rounds: [Round],
  start: [Part],
  policy: Policy,
  budget: Budget?,
) {
  require repairs_what_is_due(rounds, start, policy, budget)
  claim leaves_only_the_unaffordable(rounds, policy, budget)
}

pub proof fn index_rises_only_with_a_repair(
  notes: [Note],
  policy: Policy,
  first: time.Year,
  last: Int,
  budget: Budget?,
  ahead: Int,
) {
  require 1 <= ahead <= last - first, can_plan(notes, policy, first)
  claim {
    rounds = run(notes, policy, first, last, budget)
    if rounds[ahead].repairs.is_empty()
        and health.index(rounds[ahead - 1].parts, policy.weights) is some(earlier) {
      health.index(rounds[ahead].parts, policy.weights) is some(later) and later <= earlier
    }
  }

  rounds = run(notes, policy, first, last, budget)
  if rounds[ahead].repairs.is_empty() {
    health.wear_never_raises_the_index(rounds[ahead - 1].parts, rounds[ahead].parts, policy.weights)
  }
}

// With no limit, a note with a cost is first repaired in the repair year that its own forecast
// gives, or in the plan's first year if that's later. If the forecast gives none, it's never
// repaired.
pub proof fn first_repair_is_on_time(
  notes: [Note],
  policy: Policy,
  first: time.Year,
  last: Int,
  at: Size,
) {
  require first <= last, at < notes.size, can_plan(notes, policy, first)
  require policy.prices.has(notes[at].entry.element)

  spec note = notes[at]
  spec trigger = policy.trigger_for(note.entry.element)
  claim if run(notes, policy, first, last, none) returns rounds
      and forecast.of_note(note, policy.tables, last) returns own
      and own.repair_year(trigger) returns repair_year {
    match repair_year {
      some(year) => {
        ahead = max(year - first, 0)
        is_left_alone(rounds[..ahead], at) and has_job(rounds[ahead].repairs, at)
      }
      none => is_left_alone(rounds, at)
    }
  }

  if run(notes, policy, first, last, none) returns rounds
      and forecast.of_note(note, policy.tables, last) returns own
      and own.repair_year(trigger) returns repair_year {
    start = forecast.in_year(notes, policy.tables, first)
    if rounds.find_where(round => has_job(round.repairs, at)) is some(ahead) {
      prove is_left_alone(rounds[..ahead], at)
      prove before_work(start, rounds, policy, ahead)[at]
        == own.years[first + ahead - own.first].parts[0]
      prove is_due(before_work(start, rounds, policy, ahead)[at], policy)
      prove repair_year is some(year) and year <= first + ahead
    }

    if repair_year is some(year) {
      ahead = max(year - first, 0)
      forecast.health_never_rises(own.years, 0, year - own.first, first + ahead - own.first)
      prove is_left_alone(rounds[..ahead], at)
      prove before_work(start, rounds, policy, ahead)[at]
        == own.years[first + ahead - own.first].parts[0]
      prove is_due(before_work(start, rounds, policy, ahead)[at], policy)
    }
  }
}
