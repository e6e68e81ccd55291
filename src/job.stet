// The chosen elements, in the form that the search needs.

import ./description { Description }
import ./pages { Place, SnapshotId, Target }
import ./problem { Problem }
import ./survey { Lineage, Survey }

pub data Chosen { place: Place, lineage: Lineage }

pub type Job {
  pub readonly snapshots: List<SnapshotId>,
  pub readonly chosen: List<Chosen>,
  places: Set<Place>,
}

pub fn Job.new(targets: [Target], edit survey: Survey) -> Job {
  var chosen = List<Chosen>(), places = Set<Place>(), snapshots = Set<SnapshotId>()
  for target in targets {
    if not snapshots.add(target.snapshot) { fail Problem.repeated_snapshot(target.snapshot) }

    for element in target.elements {
      place = Place { snapshot: target.snapshot, element }
      if places.add(place) {
        chosen.push(Chosen { place, lineage: survey.lineage(place) })
      }
    }
  }

  if chosen.is_empty() { fail Problem.nothing_chosen }
  Job { snapshots: snapshots.into_list(), chosen, places }
}

pub fn Job.wants(self, place: Place) -> Bool { @places.has(place) }

// What one path has to match, apart from matching nothing unwanted. The numbers are indexes into
// `Job.chosen`.
pub data Goal {
  // The path has to match at least one element of each group.
  groups: List<List<Int>>,
  // The best path is the one with the lowest cost for each of these that it matches.
  pending: List<Int>,
  // Whether it's the one that matches the most of them instead, and cost only breaks a tie.
  prefers_wide: Bool = false,
}

// Whether the description matches all that the goal asks for. It may match unwanted elements too.
pub fn is_wide_enough(description: Description, job: Job, goal: Goal, survey: Survey) -> Bool {
  goal.groups.all(group => group.any(at => description.fits(job.chosen[at].lineage, survey)))
}

// The element whose facts the path is made from.
pub fn Goal.seed(self) -> Int { @pending[0] }

// The goal of a path that's made from another element's facts, and still matches this seed.
pub fn Goal.seeded_by(self, other: Int) -> Goal {
  var groups = copy @groups
  groups.push([@seed()])
  Goal {
    groups,
    pending: [other] + @pending.filter(at => at != other),
    prefers_wide: @prefers_wide,
  }
}

// The goal of a path that matches every chosen element.
pub fn Job.whole_goal(self) -> Goal {
  claim result.is_whole(self)

  Goal { groups: List.filled_by(@chosen.size, at => [at]), pending: [0] }
}

// Returns the chosen elements of each snapshot that has any, from the fewest to the most.
pub fn Job.chosen_by_snapshot(self) -> List<List<Int>> {
  claim if not @has_one_per_snapshot() { result.size > 0 and result[result.size - 1].size > 1 }

  var groups = Map<SnapshotId, List<Int>>()
  for at, chosen in @chosen {
    invariant every done in 0..at {
      groups.get(@chosen[done].place.snapshot) is some(group) and group.size > 0
    }

    invariant every done in 0..at {
      every earlier in 0..done {
        if @chosen[earlier].place.snapshot == @chosen[done].place.snapshot {
          groups.get(@chosen[done].place.snapshot) is some(group) and group.size > 1
        }
      }
    }

    groups.get_or_insert(chosen.place.snapshot, []).push(at)
  }

  prove if not @has_one_per_snapshot() {
    any group in groups.values() { group.size > 1 }
  }

  groups.values().sorted_by(group => group.size)
}

pub spec fn Goal.is_whole(self, job: Job) -> Bool {
  @groups.size == job.chosen.size and every at, group in @groups { group == [at] }
}

// Whether no snapshot has more than one chosen element.
pub spec fn Job.has_one_per_snapshot(self) -> Bool {
  every at, chosen in @chosen {
    every earlier in 0..at { @chosen[earlier].place.snapshot != chosen.place.snapshot }
  }
}
