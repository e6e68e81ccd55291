// Tracks which chosen elements are out of reach, since no path can match them without a rival.
//
// One row's text seems to be shared by every chosen row, since the wrappers around them all contain
// it. The search would spend its attempts on that, unless it saw that those rows have nothing
// usable that a rival lacks. With no contained text to use, nothing is tracked.

import ../job { Goal, Job }
import ../survey { ClueId, Lineage, Survey }
import ../usable_facts { UsableFacts }

pub type Reach {
  // The contained texts that the search may use.
  texts: read List<ClueId>,
  // The clues of its usable facts.
  clues: Set<ClueId> = Set(),
  // There's one for each of `Job.chosen`.
  is_in_reach: List<Bool>,
  // Whether the goal needs an element that's out of reach.
  pub readonly is_goal_lost: Bool = false,
}

pub fn Reach.new(texts: List<ClueId>, usable: UsableFacts, job: Job) -> Reach {
  is_in_reach = List.filled(job.chosen.size, true)
  if texts.is_empty() { return Reach { texts, is_in_reach } }

  ids = usable.costs.filter_map((fact, _) => if fact.detail is :clue(id) { id } else { none })
  Reach { texts, clues: Set.of(ids), is_in_reach }
}

pub fn Reach.includes(self, chosen: Int) -> Bool { @is_in_reach[chosen] }

// Whether it needs rivals from every snapshot, whose wrappers may differ.
pub fn Reach.needs_every_snapshot(self) -> Bool { not @texts.is_empty() }

pub fn Reach.learn_from(edit self, rivals: [Lineage], job: Job, goal: Goal, survey: Survey) {
  if @texts.is_empty() { return }

  for at, chosen in job.chosen {
    if @includes(at) and rivals.any(rival => @has_all_of(rival, chosen.lineage, survey)) {
      @is_in_reach[at] = false
    }
  }

  @is_goal_lost = goal.groups.any(group => not group.any(at => @includes(at)))
}

// Whether each usable clue that's true in `own` is true at the same level of the rival.
fn Reach.has_all_of(self, rival: Lineage, own: Lineage, survey: Survey) -> Bool {
  for level, profile in own {
    other = rival.get(level) else return false

    // From a common ancestor up, they're the same.
    if profile.unread is some(place) and other.unread == place { break }
    if profile.clues.any(id => not survey.is_true_of(id, other) and @clues.has(id)) { return false }
    if @texts.any(id => survey.is_true_of(id, profile) and not survey.is_true_of(id, other)) {
      return false
    }
  }

  true
}
