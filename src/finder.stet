// Builds a whole selector from the paths that the search finds.

import ./description { Description }
import ./job { Goal, Job }
import ./pages { Target }
import ./path_search { Rules, find_path }
import ./selector { Selector }
import ./survey { Survey }
import ./unstable { Unstable }

// What all the searches of one call share.
pub type Finder {
  job: Job,
  survey: Survey,
  max_attempts: Size,
  pub readonly was_cut_short: Bool = false,
}

pub fn Finder.new(targets: [Target], unstable: Unstable, max_attempts: Size) -> Finder {
  var survey = Survey.new(unstable)
  job = Job.new(targets, edit survey)
  Finder { job, survey, max_attempts }
}

// Returns a selector for all the chosen elements that keeps to the rules, if it finds one.
pub fn Finder.search(edit self, rules: Rules) -> Selector? {
  description = try @path_for(@job.whole_goal(), rules)
  Selector { paths: [description.path(@survey)] }
}

fn Finder.path_for(edit self, goal: Goal, rules: Rules) -> Description? {
  outcome = find_path(@job, goal, rules, @max_attempts, edit @survey)
  if outcome.was_cut_short { @was_cut_short = true }
  outcome.description
}
