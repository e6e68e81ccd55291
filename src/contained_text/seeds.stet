// Where a search gets its contained texts from.

import ../job { Chosen, Goal, Job }
import ../pages { SnapshotId }
import ../rules { Rules }
import ../survey { ClueId, Survey }

// Returns the seed's usable texts, once the survey knows all that they match. `Description.fits`
// needs that for rivals and for large ancestors.
pub fn locate_seed_texts(job: Job, goal: Goal, rules: Rules, edit survey: Survey) -> List<ClueId> {
  texts = usable_texts(job.chosen[goal.seed()], rules, survey)
  for id in texts { survey.locate(id, job.snapshots) }
  texts
}

// A row that's too large to give its name may be small enough in another snapshot, and the clue
// from there matches both. Only one element of each snapshot is tried, since thousands may be
// chosen, and each would need a search of its own.
pub fn other_seeds(job: Job, goal: Goal, rules: Rules, survey: Survey) -> List<Int> {
  if job.chosen[goal.seed()].lineage.all(profile => profile.unread is none) { return [] }

  var seeds = Map<SnapshotId, Int>()
  for at in goal.pending + goal.groups.flat_map(group => group) {
    chosen = job.chosen[at]
    if at == goal.seed() or seeds.has(chosen.place.snapshot) { continue }
    if not usable_texts(chosen, rules, survey).is_empty() { seeds[chosen.place.snapshot] = at }
  }

  seeds.values()
}

// The contained texts that a chosen element or its ancestors give, and that the rules allow.
fn usable_texts(chosen: Chosen, rules: Rules, survey: Survey) -> List<ClueId> {
  ids = Set.of(chosen.lineage.flat_map(profile => survey.contained_ids(profile)))
  ids.keys().filter(id => rules.allows(survey.clue(id)))
}
