// Builds a whole selector from the paths that the search finds.

import ./job { Job }
import ./pages { Target }
import ./path_search { Rules, find_path }
import ./selector { Selector }
import ./survey { Survey }
import ./unstable { Unstable }

// What all the searches of one call share.
pub type Finder { job: Job, survey: Survey }

pub fn Finder.new(targets: [Target], unstable: Unstable) -> Finder {
  var survey = Survey.new(unstable)
  job = Job.new(targets, edit survey)
  Finder { job, survey }
}

// Returns a selector for all the chosen elements that keeps to the rules, if it finds one.
pub fn Finder.search(edit self, rules: Rules) -> Selector? {
  description = try find_path(@job, @job.whole_goal(), rules, edit @survey)
  Selector { paths: [description.path(@survey)] }
}
