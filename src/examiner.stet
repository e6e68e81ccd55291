// Judges the descriptions that a search tries, and learns from what the caller says of them.
//
// When the caller says that one also matches an unwanted element, a *rival*, the examiner works out
// a *conflict*: a few facts, at least one of which any path needs in order to exclude that rival.

import ./contained_text/reach { Reach }
import ./description { Description, Fact }
import ./job { Goal, Job, is_wide_enough }
import ./pages { Pages, Place }
import ./selector { Selector }
import ./survey { Lineage, Survey }
import ./usable_facts { UsableFacts }

pub type Examiner {
  job: read Job,
  goal: read Goal,
  usable: read UsableFacts,
  reach: Reach,
  rivals: List<Lineage> = [],
  conflicts: List<Set<Fact>> = [],
}

pub fn Examiner.new(job: Job, goal: Goal, usable: UsableFacts, take reach: Reach) -> Examiner {
  Examiner { job, goal, usable, reach }
}

pub type Verdict =
  | exact
  // Any exact extension of the description has one of these facts. The cheapest comes first.
  | needs_one_of(List<Fact>)
  // It misses an element that it has to match, and so would any extension.
  | too_narrow
  // No description can exclude one of the rivals.
  | impossible

// Judges a description, and asks the caller only if what's already known doesn't rule it out.
pub fn Examiner.examine(edit self, description: Description, edit survey: Survey) -> Verdict {
  if not is_wide_enough(description, @job, @goal, survey) { return :too_narrow }
  if @smallest_unmet_conflict(description) is some(facts) { return :needs_one_of(facts) }

  if description.unnamed_level(survey) is some(level) {
    return :needs_one_of(
      @usable.costs.keys().filter(fact => fact.level == level and fact.names_step(survey))
    )
  }

  var rivals = List<Lineage>()
  if @rivals.first_where(rival => description.fits(rival, survey)) is some(known) {
    rivals.push(known)
  } else {
    unwanted = @ask_caller(description, survey) else return :too_narrow
    rivals = unwanted.map(place => survey.rival_lineage(place))
    @rivals.extend(rivals)
    @reach.learn_from(rivals, @job, @goal, survey)
    if @reach.is_goal_lost { return :impossible }
  }

  for rival in rivals {
    conflict = @conflict(description, rival, survey)
    if conflict.is_empty() { return :impossible }
    @conflicts.push(conflict)
  }

  :needs_one_of(@smallest_unmet_conflict(description) else return :exact)
}

// Counts the pending elements that it matches, apart from those that no exact path can.
pub fn Examiner.gain(self, description: Description, survey: Survey) -> Int {
  @goal.pending.count(
    at => description.fits(@job.chosen[at].lineage, survey) and @reach.includes(at)
  )
}

// Whether a description with a contained text swapped is still exact, and matches as much.
// `examine` can't judge that, since the conflicts only know each text at the levels that give it.
pub fn Examiner.can_replace(
  self,
  swapped: Description,
  exact: Description,
  survey: Survey,
) -> Bool {
  is_wide_enough(swapped, @job, @goal, survey)
    and @gain(swapped, survey) >= @gain(exact, survey)
    and not @rivals.any(rival => swapped.fits(rival, survey))
    and @ask_caller(swapped, survey) is some([])
}

fn Examiner.smallest_unmet_conflict(self, description: Description) -> List<Fact>? {
  var smallest: read Set<Fact>? = none
  for conflict in @conflicts {
    if smallest is some(known) and known.size <= conflict.size { continue }
    if not description.facts.any(fact => conflict.has(fact)) { smallest = conflict }
  }

  (try smallest).keys()
}

// Extends the description as far as it goes while still fitting the rival, and returns the facts
// that are left over. A description with none of those is a part of that extension, so it fits too.
//
// If the caller matches more freely than `fits` does, as by ignoring case, every other fact is left
// over. That's little guidance, but it's still true.
fn Examiner.conflict(self, description: Description, rival: Lineage, survey: Survey) -> Set<Fact> {
  var widest = copy description, left_over = Set<Fact>()
  for fact, _ in @usable.costs {
    if description.facts.has(fact) { continue }

    widest.add(fact)
    if not widest.fits(rival, survey) {
      widest.remove(fact)
      left_over.add(fact)
    }
  }

  left_over
}

// Returns a few unwanted matches, which are empty only if there are no others. Returns none if the
// caller leaves out a chosen element that the description should match.
fn Examiner.ask_caller(self, description: Description, survey: Survey) -> List<Place>? {
  selector = Selector { paths: [description.path(survey)] }
  expected = @job.chosen.filter(chosen => description.fits(chosen.lineage, survey))
  var unwanted = List<Place>()
  for snapshot in @job.snapshots {
    places = Pages.matches(snapshot, selector).map(element => Place { snapshot, element })
    unwanted.append(@nearest_unwanted(places))
    if not unwanted.is_empty() {
      if @reach.needs_every_snapshot() { continue }
      break
    }

    matched = Set.of(places)
    if expected.any(chosen => chosen.place.snapshot == snapshot and not matched.has(chosen.place)) {
      return none
    }
  }

  unwanted
}

// The unwanted matches on either side of a chosen element tend to be the most like it, so they give
// the smallest conflicts.
fn Examiner.nearest_unwanted(self, places: [Place]) -> List<Place> {
  seed = @job.chosen[@goal.seed()].place
  middle = places.find(seed) else places.find_where(place => @job.wants(place)) else 0

  var nearest = List<Place>()
  if places[..middle].last_where(place => not @job.wants(place)) is some(before) {
    nearest.push(before)
  }

  if places[middle..].first_where(place => not @job.wants(place)) is some(after) {
    nearest.push(after)
  }

  nearest
}
