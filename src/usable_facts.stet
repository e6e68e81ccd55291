// Which of the seed element's facts the search for one path may use, and what each costs.

import ./description { Description, Fact, facts_of }
import ./job { Goal, Job, is_wide_enough }
import ./rules { Rules }
import ./scoring
import ./survey { Survey }

pub type UsableFacts {
  // The cheapest comes first.
  pub readonly costs: Map<Fact, Int>,
  // The tag that goes with each position, if the goal's elements share the pair.
  pub readonly tags: Map<Fact, Fact>,
}

pub fn UsableFacts.new(
  job: Job,
  goal: Goal,
  rules: Rules,
  unmatched: Set<Fact>,
  survey: Survey,
) -> UsableFacts {
  costs = costs_by_fact(job, goal, rules, unmatched, survey)
  tags = tags_by_position(costs.keys(), job, goal, survey)
  UsableFacts { costs, tags }
}

pub fn UsableFacts.cost(self, fact: Fact) -> Int {
  @costs.get(fact) else panic("only usable facts are added")
}

fn costs_by_fact(
  job: Job,
  goal: Goal,
  rules: Rules,
  unmatched: Set<Fact>,
  survey: Survey,
) -> Map<Fact, Int> {
  var priced = List<(Fact, Int)>(), is_shared = Map<Fact, Bool>()
  for fact in facts_of(job.chosen[goal.seed()].lineage) {
    if unmatched.has(fact) { continue }

    cost = fact_cost(fact, rules, survey) else continue

    // Alone, a fact means the same at every level above the parent, and wrappers repeat their
    // clues.
    alone = Fact { ..fact, level: min(fact.level, 2) }
    if not is_shared.has(alone) {
      is_shared[alone] = is_wide_enough(Description().plus(alone), job, goal, survey)
    }

    if is_shared[alone] { priced.push((fact, cost)) }
  }

  // A child step needs a clue on each side, and a contained text needs one beside it.
  named = Set.of(priced.filter_map(((fact, _)) => if fact.names_step(survey) {
    fact.level
  } else {
    none
  }))

  priced.retain(((fact, _)) => named.has(fact.level) and named.has(fact.lowest()))

  priced.sort_by(((_, cost)) => cost)
  Map.of_pairs(priced)
}

// Returns none if the rules don't allow the fact.
pub fn fact_cost(fact: Fact, rules: Rules, survey: Survey) -> Int? {
  clue = fact.clue(survey) else return scoring.child_cost
  if not rules.allows(clue) { return none }
  scoring.cost(clue) + if fact.level > 0 { scoring.ancestor_cost } else { 0 }
}

fn tags_by_position(facts: [Fact], job: Job, goal: Goal, survey: Survey) -> Map<Fact, Fact> {
  var tags = Map<Fact, Fact>()
  for position in facts.filter(fact => fact.clue(survey) is some(:position(_))) {
    tag = facts.first_where(fact => {
      fact.level == position.level and fact.clue(survey) is some(:tag(_))
    }) else continue

    if is_wide_enough(Description().plus(position).plus(tag), job, goal, survey) {
      tags[position] = tag
    }
  }

  tags
}
