// Builds a whole selector from the paths that the search finds.

import ./clues { CluePolicy }
import ./description { Description }
import ./job { Goal, Job }
import ./pages { Target }
import ./path_search { find_path }
import ./rules { Rules }
import ./scoring { Stability }
import ./selector { Selector }
import ./survey { Survey }

// What all the searches of one call share.
pub type Finder { job: Job, survey: Survey, pub readonly was_cut_short: Bool = false }

pub fn Finder.new(targets: [Target], policy: CluePolicy) -> Finder {
  claim if succeeds { result.policy() == policy and not result.was_cut_short }

  var survey = Survey.new(policy)
  job = Job.new(targets, edit survey)
  Finder { job, survey }
}

pub spec fn Finder.policy(self) -> CluePolicy { @survey.policy }

// Whether `find_path` was given these rules and came back with nothing, both for one path to all
// the chosen elements and for a path of a list. It takes two elements to need a list.
pub spec fn has_searched_in_vain(rules: Rules) -> Bool {
  (any find_path(job, goal, given, _) returned outcome {
    outcome.description is none and given == rules and goal.is_whole(job)
  })
    and (any find_path(job, goal, given, _) returned outcome {
      outcome.description is none
        and given == rules
        and (job.has_one_per_snapshot() or not goal.is_whole(job))
    })
}

pub spec fn any_search_was_cut_short() -> Bool {
  any find_path(_) returned outcome { outcome.was_cut_short }
}

// Returns a selector for all the chosen elements that keeps to the rules, if it finds one.
pub fn Finder.search(edit self, rules: Rules) -> Selector? {
  claim @policy() == old @policy()
  claim if succeeds {
    @was_cut_short == (old @was_cut_short or any_search_was_cut_short())
  }

  claim if succeeds and result is none and rules.max_paths is none { has_searched_in_vain(rules) }

  claim if succeeds and result is some(selector) {
    @policy().allows(selector) and rules.are_kept_by(selector)
  }

  descriptions = try @descriptions(rules)

  // allow(slow-guard): It's one pass over a finished selector.
  selector = Selector { paths: descriptions.map(description => description.path(@survey)) }
  if selector.has_clue(clue => not rules.allows(clue)) { panic("the search broke its rules") }
  selector
}

// One path is better than a list, since it's likelier to fit the elements that are added later.
fn Finder.descriptions(edit self, rules: Rules) -> List<Description>? {
  claim if succeeds {
    @was_cut_short == (old @was_cut_short or any_search_was_cut_short())
  }

  if @path_for(@job.whole_goal(), rules) is some(description) { return [description] }

  cheapest = try @list_of_paths(rules, prefers_wide: false)
  if not rules.is_too_long(cheapest.size) { return cheapest }

  // Where each element has a cheap clue of its own, a few costlier ones may still cover them all.
  widest = try @list_of_paths(rules, prefers_wide: true)
  if rules.is_too_long(widest.size) { none } else { widest }
}

// Covers the chosen elements with several paths. Each has to match in all of the fullest snapshots.
// Otherwise `#old, #new` would pass for an element whose id is known to change. A list that's
// too long for the rules comes back unfinished, since thousands of paths would take minutes.
fn Finder.list_of_paths(edit self, rules: Rules, prefers_wide: Bool) -> List<Description>? {
  by_snapshot = @job.chosen_by_snapshot()
  most = by_snapshot[by_snapshot.size - 1].size
  if most == 1 { return none }

  groups = by_snapshot.filter(group => group.size == most)
  var goal = Goal { groups, pending: by_snapshot.flat_map(group => group), prefers_wide }
  var descriptions = List<Description>()
  while not goal.pending.is_empty() {
    description = try if prefers_wide {
      @path_for(goal, rules)
    } else {
      @most_stable_path_for(goal, rules)
    }

    goal.pending.retain(at => not description.fits(@job.chosen[at].lineage, @survey))
    descriptions.push(description)
    if rules.is_too_long(descriptions.size)
        and rules.is_too_long(without_redundant(descriptions, @job, @survey).size) {
      break
    }
  }

  without_redundant(descriptions, @job, @survey)
}

// That one element needs position is no reason to use it for the others.
fn Finder.most_stable_path_for(edit self, goal: Goal, rules: Rules) -> Description? {
  for stability in Stability.all {
    if not rules.stability.allows(stability) { break }
    round = Rules { ..copy rules, stability }
    if @path_for(goal, round) is some(description) { return description }
  }

  none
}

fn Finder.path_for(edit self, goal: Goal, rules: Rules) -> Description? {
  outcome = find_path(@job, goal, rules, edit @survey)
  if outcome.was_cut_short { @was_cut_short = true }
  outcome.description
}

// Drops each path whose elements are all matched by the others.
fn without_redundant(descriptions: [Description], job: Job, survey: Survey) -> List<Description> {
  var matches =
    job.chosen.map(chosen => descriptions.count(each => each.fits(chosen.lineage, survey)))
  var kept = List<Description>()
  for description in descriptions {
    own = List
      .filled_by(job.chosen.size, at => at)
      .filter(at => description.fits(job.chosen[at].lineage, survey))
    if own.any(at => matches[at] == 1) {
      kept.push(description)
    } else {
      for at in own { matches[at] -= 1 }
    }
  }

  kept
}
