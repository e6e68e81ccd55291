// Searches for the best path that meets a goal. That's the cheapest for each pending element that
// it matches. If the goal `prefers_wide`, it's the one that matches most, and cost breaks a tie.
//
// A path is a set of the seed element's facts. When the caller says that one also matches an
// unwanted element, a *rival*, the search works out a *conflict*: a few facts, at least one of
// which any path needs in order to exclude that rival. It takes descriptions best first, and only
// extends one by the facts of a conflict that it hasn't met yet. So the first description that the
// caller confirms is the best, and most never reach the caller at all.
//
// That can take exponential time, so after a set number of attempts it settles for a greedy answer.

import ./description { Description, Fact }
import ./job { Chosen, Goal, Job, is_wide_enough }
import ./pages { ElementId, Pages, Place, SnapshotId }
import ./rules { Rules }
import ./selector { Selector }
import ./survey { ClueId, Lineage, Profile, Survey }
import ./usable_facts { UsableFacts, fact_cost }

pub data Outcome {
  description: Description?,
  // Whether the attempts ran out, so that it may have missed a path, or a cheaper one.
  was_cut_short: Bool = false,
}

type Search {
  job: read Job,
  goal: read Goal,
  usable: read UsableFacts,
  // The contained texts that may be used.
  texts: read List<ClueId>,
  rivals: List<Lineage> = [],
  // The chosen elements that no path can match without matching a rival too.
  out_of_reach: Set<Int> = Set(),
  conflicts: List<Set<Fact>> = [],
  // The facts that the caller has reported and turned out not to match, as a browser does with
  // SVG's `xlink:href`.
  unmatched: Set<Fact> = Set(),
}

type Verdict =
  | exact
  // Any exact extension of the description has one of these facts. The cheapest comes first.
  | needs_one_of(List<Fact>)
  // It misses an element that it has to match, and so would any extension.
  | too_narrow
  // No description can exclude one of the rivals.
  | impossible

type Candidate {
  description: Description,
  cost: Int,
  // How many pending elements it matches. Until it's first taken from the queue, this is the count
  // of the description that it extends, which can't be lower.
  gain: Int,
  // The sum of its facts' levels.
  height: Int,
}

// Among equal costs, nearer ancestors are better, since less of the page can come between.
fn comes_first(a: Candidate, b: Candidate, prefers_wide: Bool) -> Bool {
  if prefers_wide and a.gain != b.gain { return a.gain > b.gain }
  (a.cost * b.gain, a.height) < (b.cost * a.gain, b.height)
}

pub fn find_path(job: Job, goal: Goal, rules: Rules, edit survey: Survey) -> Outcome {
  var outcome = from_seed(job, goal, rules, edit survey)
  if outcome.description is not none { return outcome }

  for other in other_seeds(job, goal, rules, survey) {
    retry = from_seed(job, goal.seeded_by(other), rules, edit survey)
    outcome = Outcome { ..retry, was_cut_short: outcome.was_cut_short or retry.was_cut_short }
    if outcome.description is not none { break }
  }

  outcome
}

fn from_seed(job: Job, goal: Goal, rules: Rules, edit survey: Survey) -> Outcome {
  // `fits` has to know all that these match, in rivals and in large ancestors.
  texts = usable_texts(job.chosen[goal.seed()], rules, survey)
  for id in texts { survey.locate(id, job.snapshots) }

  var unmatched = Set<Fact>()
  loop {
    usable = UsableFacts.new(job, goal, rules, unmatched, survey)
    var search = Search { job, goal, usable, texts }
    var outcome = search.run(rules.max_attempts, edit survey)
    if edit outcome.description is some(description) {
      search.tag_positions(edit description, edit survey)
      description = search.with_earliest_texts(description, rules, edit survey)
    }

    if outcome.description is not none or search.unmatched.is_empty() { return outcome }

    // Those facts led the greedy search astray, so start again without them.
    unmatched.add_all(search.unmatched)
  }
}

// The contained texts that a chosen element or its ancestors give, and that the rules allow.
fn usable_texts(chosen: Chosen, rules: Rules, survey: Survey) -> List<ClueId> {
  ids = Set.of(chosen.lineage.flat_map(profile => survey.contained_ids(profile)))
  ids.keys().filter(id => rules.allows(survey.clue(id)))
}

// A row that's too large to give its name may be small enough in another snapshot, and the clue
// from there matches both. Only one element of each snapshot is tried, since thousands may be
// chosen, and each would need a search of its own.
fn other_seeds(job: Job, goal: Goal, rules: Rules, survey: Survey) -> List<Int> {
  if job.chosen[goal.seed()].lineage.all(profile => profile.unread is none) { return [] }

  var seeds = Map<SnapshotId, Int>()
  for at in goal.pending + goal.groups.flat_map(group => group) {
    chosen = job.chosen[at]
    if at == goal.seed() or seeds.has(chosen.place.snapshot) { continue }
    if not usable_texts(chosen, rules, survey).is_empty() { seeds[chosen.place.snapshot] = at }
  }

  seeds.values()
}

fn Search.run(edit self, max_attempts: Size, edit survey: Survey) -> Outcome {
  var queue = Heap<Candidate>(), seen = Set<Description>()
  order = comes_first(_, _, @goal.prefers_wide)
  queue.push(@candidate(Description(), @goal.pending.size), order)
  for _ in 0..max_attempts {
    candidate = queue.pop(order) else break
    gain = @gain(candidate.description, survey)
    if gain < candidate.gain {
      queue.push(Candidate { ..candidate, gain }, order)
      continue
    }

    match @examine(candidate.description, edit survey) {
      :exact => return Outcome { description: candidate.description }
      :impossible => return Outcome { description: none }
      :too_narrow => {}
      :needs_one_of(facts) => for fact in facts {
        description = candidate.description.plus(fact)
        if seen.add(description) { queue.push(@candidate(description, gain), order) }
      }
    }
  }

  if queue.is_empty() { return Outcome { description: none } }

  // Getting stuck may only mean a wrong turn, which the shared shape can steer it past.
  var ending = @greedy(Description(), edit survey)
  if ending is :stuck { ending = @greedy(@shared_shape(survey), edit survey) }

  match take ending {
    :found(description) => Outcome { description, was_cut_short: true }
    :stuck => Outcome { description: none, was_cut_short: true }
    :impossible => Outcome { description: none }
  }
}

fn Search.gain(self, description: Description, survey: Survey) -> Int {
  @goal.pending.count(
    at => description.fits(@job.chosen[at].lineage, survey) and not @out_of_reach.has(at)
  )
}

// A position is charged for its tag at once, so the tag is free if a conflict then asks for it. The
// tag isn't added until the end, since together with later facts it may lose a chosen element.
fn Search.candidate(self, take description: Description, gain: Int) -> Candidate {
  var cost = 0, height = 0
  for fact in description.facts {
    cost += @usable.cost(fact)
    height += fact.level
    if @usable.tags.get(fact) is some(tag) and not description.facts.has(tag) {
      cost += @usable.cost(tag)
      height += tag.level
    }
  }

  Candidate { description, cost, gain, height }
}

type GreedyEnding =
  | found(Description)
  // It can't go on from the facts that it took, though there may be a path.
  | stuck
  // There's no path, so more attempts wouldn't help.
  | impossible

// Meets one conflict after another with its cheapest fact that's compatible with `frame`, and never
// goes back. When only one element has to match, the only wrong turn is a fact that the caller
// doesn't match, so this finds either such a fact, or a path if there is one.
fn Search.greedy(edit self, take frame: Description, edit survey: Survey) -> GreedyEnding {
  var description = Description()
  loop {
    match @examine(description, edit survey) {
      :exact => return :found(@trim(description, edit survey))
      :impossible => return :impossible
      :too_narrow => {
        @note_unmatched(description, survey)
        return :stuck
      }
      :needs_one_of(facts) => {
        fact = facts.first_where(fact => is_wide_enough(frame.plus(fact), @job, @goal, survey))
          else return :stuck
        frame.add(fact)
        description.add(fact)
      }
    }
  }
}

// Asks the caller whether each clue alone matches the element that it came from.
fn Search.note_unmatched(edit self, description: Description, survey: Survey) {
  seed = @job.chosen[@goal.seed()].place
  for fact in description.facts {
    clue = fact.clue(survey) else continue
    alone = Selector.of_clue(clue)
    if not Pages.matches(seed.snapshot, alone).has(survey.ancestor(seed, fact.level)) {
      @unmatched.add(fact)
    }
  }
}

// Returns the child steps and positions that the goal's elements share. A clue that's at different
// levels above those elements conflicts with these, and is the usual wrong turn.
fn Search.shared_shape(self, survey: Survey) -> Description {
  var shape = Description()
  for fact, _ in @usable.costs {
    is_shape = fact.clue(survey) is none | some(:root | :position(_))
    if is_shape and is_wide_enough(shape.plus(fact), @job, @goal, survey) { shape.add(fact) }
  }

  shape
}

// Drops the facts that later ones made needless, costliest first. A position keeps its tag.
fn Search.trim(edit self, exact: Description, edit survey: Survey) -> Description {
  var kept = copy exact, has_shrunk = true
  @tag_positions(edit kept, edit survey)
  while has_shrunk {
    has_shrunk = false
    for fact in reverse kept.facts.sorted_by(fact => @usable.cost(fact)) {
      if kept.facts.any(position => @usable.tags.get(position) == fact) { continue }

      var shorter = copy kept
      shorter.remove(fact)
      if @examine(shorter, edit survey) is :exact { (kept, has_shrunk) = (shorter, true) }
    }
  }

  kept
}

// Turns `:nth-child(2)` into `li:nth-child(2)`. It's easier to read, and if another kind of element
// takes that place, the test finds nothing and doesn't act on the wrong one.
fn Search.tag_positions(edit self, edit exact: Description, edit survey: Survey) {
  for tag in exact.facts.filter_map(fact => copy @usable.tags.get(fact)) {
    if not exact.facts.has(tag) and @examine(exact.plus(tag), edit survey) is :exact {
      exact.add(tag)
    }
  }
}

// Swaps each contained text for the earliest in the page that's as good, since that's usually the
// row's name. The queue's order can't do this, because `div:has(…) a` may get its earlier text from
// a farther `div`, and the seed of a list needn't be in the first snapshot.
fn Search.with_earliest_texts(
  self,
  exact: Description,
  rules: Rules,
  edit survey: Survey,
) -> Description {
  var best = copy exact, has_changed = true
  while has_changed {
    has_changed = false
    for fact in best.facts.filter(fact => fact.is_contained_text(survey)) {
      giver = @first_giver(exact, survey)
      for id in texts_before(fact, exact.elements_for_step(fact.level, giver, survey), survey) {
        earlier = Fact { ..fact, detail: :clue(id) }
        if fact_cost(earlier, rules, survey) != fact_cost(fact, rules, survey) { continue }

        var swapped = best.plus(earlier)
        swapped.remove(fact)
        survey.locate(id, @job.snapshots)
        if swapped.fits(giver, survey) and @can_replace(swapped, best, survey) {
          (best, has_changed) = (swapped, true)
          break
        }
      }
    }
  }

  best
}

// Returns the lineage of the first chosen element that gives all of the description's clues,
// without the texts that its large ancestors only match.
fn Search.first_giver(self, description: Description, survey: Survey) -> Lineage {
  for chosen in @job.chosen {
    if not description.fits(chosen.lineage, survey) { continue }

    given = chosen.lineage.map(profile => Frozen.of(Profile { clues: profile.clues }))
    if description.fits(given, survey) { return given }
  }

  panic("the seed gives them all")
}

// Returns the texts that come before this one in some nested elements, of which the innermost is
// first. Each counts where it is in the innermost that has it, even if an earlier row has it too.
fn texts_before(text: Fact, nested: [Frozen<Profile>], survey: Survey) -> List<ClueId> {
  var before = List<ClueId>(), nearer = List<ClueId>()
  for profile in nested {
    inside = survey.contained_ids(profile)
    if inside.find_where(id => text.detail == :clue(id)) is some(end) {
      before = inside[..end].filter(id => not nearer.has(id)) + before
    }

    nearer = inside
  }

  before
}

// `examine` can't judge a swap, since the conflicts only know each text at the levels that give it.
fn Search.can_replace(self, swapped: Description, exact: Description, survey: Survey) -> Bool {
  is_wide_enough(swapped, @job, @goal, survey)
    and @gain(swapped, survey) >= @gain(exact, survey)
    and not @rivals.any(rival => swapped.fits(rival, survey))
    and @ask_caller(swapped, survey) is some([])
}

// Judges a description, and asks the caller only if what's already known doesn't rule it out.
fn Search.examine(edit self, description: Description, edit survey: Survey) -> Verdict {
  if not is_wide_enough(description, @job, @goal, survey) { return :too_narrow }
  if @smallest_unmet_conflict(description) is some(facts) { return :needs_one_of(facts) }

  if description.unnamed_level(survey) is some(level) {
    return :needs_one_of(
      @usable.costs.keys().filter(fact => fact.level == level and fact.names_step(survey))
    )
  }

  var rivals = List<Lineage>()
  if @rivals.first_where(rival => description.fits(rival, survey)) is some(known) {
    rivals.push(known)
  } else {
    unwanted = @ask_caller(description, survey) else return :too_narrow
    rivals = unwanted.map(place => survey.rival_lineage(place))
    @rivals.extend(rivals)
    if not @texts.is_empty() {
      @note_out_of_reach(rivals, survey)
      if @goal.groups.any(group => group.all(at => @out_of_reach.has(at))) { return :impossible }
    }
  }

  for rival in rivals {
    conflict = @conflict(description, rival, survey)
    if conflict.is_empty() { return :impossible }
    @conflicts.push(conflict)
  }

  :needs_one_of(@smallest_unmet_conflict(description) else return :exact)
}

// One row's text seems to be shared by every chosen row, since the wrappers around them all contain
// it. The search would spend its attempts on that, unless it saw that those rows have nothing
// usable that a rival lacks.
fn Search.note_out_of_reach(edit self, rivals: [Lineage], survey: Survey) {
  usable =
    Set.of(@usable.costs.filter_map((fact, _) => if fact.detail is :clue(id) { id } else { none }))
  for at, chosen in @job.chosen {
    if @out_of_reach.has(at) { continue }
    if rivals.any(rival => @has_all_of(rival, chosen.lineage, usable, survey)) {
      @out_of_reach.add(at)
    }
  }
}

// Whether each usable clue that's true in `own` is true at the same level of the rival.
fn Search.has_all_of(
  self,
  rival: Lineage,
  own: Lineage,
  usable: Set<ClueId>,
  survey: Survey,
) -> Bool {
  for level, profile in own {
    other = rival.get(level) else return false

    // From a common ancestor up, they're the same.
    if profile.unread is some(place) and other.unread == place { break }
    if profile.clues.any(id => not survey.is_true_of(id, other) and usable.has(id)) { return false }
    if @texts.any(id => survey.is_true_of(id, profile) and not survey.is_true_of(id, other)) {
      return false
    }
  }

  true
}

fn Search.smallest_unmet_conflict(self, description: Description) -> List<Fact>? {
  var smallest: read Set<Fact>? = none
  for conflict in @conflicts {
    if smallest is some(known) and known.size <= conflict.size { continue }
    if not description.facts.any(fact => conflict.has(fact)) { smallest = conflict }
  }

  (try smallest).keys()
}

// Extends the description as far as it goes while still fitting the rival, and returns the facts
// that are left over. A description with none of those is a part of that extension, so it fits too.
//
// If the caller matches more freely than `fits` does, as by ignoring case, every other fact is left
// over. That's little guidance, but it's still true.
fn Search.conflict(self, description: Description, rival: Lineage, survey: Survey) -> Set<Fact> {
  var widest = copy description, left_over = Set<Fact>()
  for fact, _ in @usable.costs {
    if description.facts.has(fact) { continue }

    widest.add(fact)
    if not widest.fits(rival, survey) {
      widest.remove(fact)
      left_over.add(fact)
    }
  }

  left_over
}

// Returns a few unwanted matches, which are empty only if there are no others. Returns none if the
// caller leaves out a chosen element that the description should match.
fn Search.ask_caller(self, description: Description, survey: Survey) -> List<Place>? {
  selector = Selector { paths: [description.path(survey)] }
  expected = @job.chosen.filter(chosen => description.fits(chosen.lineage, survey))
  var unwanted = List<Place>()
  for snapshot in @job.snapshots {
    places = Pages.matches(snapshot, selector).map(element => Place { snapshot, element })
    unwanted.append(@nearest_unwanted(places))
    if not unwanted.is_empty() {
      // `note_out_of_reach` needs rivals from every snapshot, since their wrappers may differ.
      if @texts.is_empty() { break }
      continue
    }

    matched = Set.of(places)
    if expected.any(chosen => chosen.place.snapshot == snapshot and not matched.has(chosen.place)) {
      return none
    }
  }

  unwanted
}

// The unwanted matches on either side of a chosen element tend to be the most like it, so they give
// the smallest conflicts.
fn Search.nearest_unwanted(self, places: [Place]) -> List<Place> {
  seed = @job.chosen[@goal.seed()].place
  middle = places.find(seed) else places.find_where(place => @job.wants(place)) else 0

  var nearest = List<Place>()
  if places[..middle].last_where(place => not @job.wants(place)) is some(before) {
    nearest.push(before)
  }

  if places[middle..].first_where(place => not @job.wants(place)) is some(after) {
    nearest.push(after)
  }

  nearest
}
