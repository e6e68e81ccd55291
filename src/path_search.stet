// Searches for the best path that meets a goal. That's the cheapest for each pending element that
// it matches. If the goal `prefers_wide`, it's the one that matches most, and cost breaks a tie.
//
// A path is a set of the seed element's facts. The search takes descriptions best first, and only
// extends one by the facts that the examiner says it needs. So the first that the caller confirms
// is the best, and most never reach the caller at all.
//
// That can take exponential time, so after a set number of attempts it settles for a greedy answer.
//
// A contained text is true of every wrapper around it, though only a small one gives it. So it
// needs help before the search, during it and after it, from the three modules in contained_text/.

import ./contained_text/earliest { with_earliest_texts }
import ./contained_text/reach { Reach }
import ./contained_text/seeds { locate_seed_texts, other_seeds }
import ./description { Description, Fact }
import ./examiner { Examiner }
import ./job { Goal, Job, is_wide_enough }
import ./pages { Pages }
import ./rules { Rules }
import ./selector { Selector }
import ./survey { Survey }
import ./usable_facts { UsableFacts }

pub data Outcome {
  description: Description?,
  // Whether the attempts ran out, so that it may have missed a path, or a cheaper one.
  was_cut_short: Bool = false,
}

type Search {
  job: read Job,
  goal: read Goal,
  usable: read UsableFacts,
  examiner: Examiner,
  // The facts that the caller has reported and turned out not to match, as a browser does with
  // SVG's `xlink:href`.
  unmatched: Set<Fact> = Set(),
}

type Candidate {
  description: Description,
  cost: Int,
  // How many pending elements it matches. Until it's first taken from the queue, this is the count
  // of the description that it extends, which can't be lower.
  gain: Int,
  // The sum of its facts' levels.
  height: Int,
}

// Among equal costs, nearer ancestors are better, since less of the page can come between.
fn comes_first(a: Candidate, b: Candidate, prefers_wide: Bool) -> Bool {
  if prefers_wide and a.gain != b.gain { return a.gain > b.gain }
  (a.cost * b.gain, a.height) < (b.cost * a.gain, b.height)
}

pub fn find_path(job: Job, goal: Goal, rules: Rules, edit survey: Survey) -> Outcome {
  var outcome = from_seed(job, goal, rules, edit survey)
  if outcome.description is not none { return outcome }

  for other in other_seeds(job, goal, rules, survey) {
    retry = from_seed(job, goal.seeded_by(other), rules, edit survey)
    outcome = Outcome { ..retry, was_cut_short: outcome.was_cut_short or retry.was_cut_short }
    if outcome.description is not none { break }
  }

  outcome
}

fn from_seed(job: Job, goal: Goal, rules: Rules, edit survey: Survey) -> Outcome {
  texts = locate_seed_texts(job, goal, rules, edit survey)
  var unmatched = Set<Fact>()
  loop {
    usable = UsableFacts.new(job, goal, rules, unmatched, survey)
    examiner = Examiner.new(job, goal, usable, Reach.new(texts, usable, job))
    var search = Search { job, goal, usable, examiner }
    var outcome = search.run(rules.max_attempts, edit survey)
    if edit outcome.description is some(description) {
      search.tag_positions(edit description, edit survey)
      description = with_earliest_texts(description, job, rules, search.examiner, edit survey)
    }

    if outcome.description is not none or search.unmatched.is_empty() { return outcome }

    // Those facts led the greedy search astray, so start again without them.
    unmatched.add_all(search.unmatched)
  }
}

fn Search.run(edit self, max_attempts: Size, edit survey: Survey) -> Outcome {
  var queue = Heap<Candidate>(), seen = Set<Description>()
  order = comes_first(_, _, @goal.prefers_wide)
  queue.push(@candidate(Description(), @goal.pending.size), order)
  for _ in 0..max_attempts {
    candidate = queue.pop(order) else break
    gain = @examiner.gain(candidate.description, survey)
    if gain < candidate.gain {
      queue.push(Candidate { ..candidate, gain }, order)
      continue
    }

    match @examiner.examine(candidate.description, edit survey) {
      :exact => return Outcome { description: candidate.description }
      :impossible => return Outcome { description: none }
      :too_narrow => {}
      :needs_one_of(facts) => for fact in facts {
        description = candidate.description.plus(fact)
        if seen.add(description) { queue.push(@candidate(description, gain), order) }
      }
    }
  }

  if queue.is_empty() { return Outcome { description: none } }

  // Getting stuck may only mean a wrong turn, which the shared shape can steer it past.
  var ending = @greedy(Description(), edit survey)
  if ending is :stuck { ending = @greedy(@shared_shape(survey), edit survey) }

  match take ending {
    :found(description) => Outcome { description, was_cut_short: true }
    :stuck => Outcome { description: none, was_cut_short: true }
    :impossible => Outcome { description: none }
  }
}

// A position is charged for its tag at once, so the tag is free if a conflict then asks for it. The
// tag isn't added until the end, since together with later facts it may lose a chosen element.
fn Search.candidate(self, take description: Description, gain: Int) -> Candidate {
  var cost = 0, height = 0
  for fact in description.facts {
    cost += @usable.cost(fact)
    height += fact.level
    if @usable.tags.get(fact) is some(tag) and not description.facts.has(tag) {
      cost += @usable.cost(tag)
      height += tag.level
    }
  }

  Candidate { description, cost, gain, height }
}

type GreedyEnding =
  | found(Description)
  // It can't go on from the facts that it took, though there may be a path.
  | stuck
  // There's no path, so more attempts wouldn't help.
  | impossible

// Meets one conflict after another with its cheapest fact that's compatible with `frame`, and never
// goes back. When only one element has to match, the only wrong turn is a fact that the caller
// doesn't match, so this finds either such a fact, or a path if there is one.
fn Search.greedy(edit self, take frame: Description, edit survey: Survey) -> GreedyEnding {
  var description = Description()
  loop {
    match @examiner.examine(description, edit survey) {
      :exact => return :found(@trim(description, edit survey))
      :impossible => return :impossible
      :too_narrow => {
        @note_unmatched(description, survey)
        return :stuck
      }
      :needs_one_of(facts) => {
        fact = facts.first_where(fact => is_wide_enough(frame.plus(fact), @job, @goal, survey))
          else return :stuck
        frame.add(fact)
        description.add(fact)
      }
    }
  }
}

// Asks the caller whether each clue alone matches the element that it came from.
fn Search.note_unmatched(edit self, description: Description, survey: Survey) {
  seed = @job.chosen[@goal.seed()].place
  for fact in description.facts {
    clue = fact.clue(survey) else continue
    alone = Selector.of_clue(clue)
    if not Pages.matches(seed.snapshot, alone).has(survey.ancestor(seed, fact.level)) {
      @unmatched.add(fact)
    }
  }
}

// Returns the child steps and positions that the goal's elements share. A clue that's at different
// levels above those elements conflicts with these, and is the usual wrong turn.
fn Search.shared_shape(self, survey: Survey) -> Description {
  var shape = Description()
  for fact, _ in @usable.costs {
    is_shape = fact.clue(survey) is none | some(:root | :position(_))
    if is_shape and is_wide_enough(shape.plus(fact), @job, @goal, survey) { shape.add(fact) }
  }

  shape
}

// Drops the facts that later ones made needless, costliest first. A position keeps its tag.
fn Search.trim(edit self, exact: Description, edit survey: Survey) -> Description {
  var kept = copy exact, has_shrunk = true
  @tag_positions(edit kept, edit survey)
  while has_shrunk {
    has_shrunk = false
    for fact in reverse kept.facts.sorted_by(fact => @usable.cost(fact)) {
      if kept.facts.any(position => @usable.tags.get(position) == fact) { continue }

      var shorter = copy kept
      shorter.remove(fact)
      if @examiner.examine(shorter, edit survey) is :exact { (kept, has_shrunk) = (shorter, true) }
    }
  }

  kept
}

// Turns `:nth-child(2)` into `li:nth-child(2)`. It's easier to read, and if another kind of element
// takes that place, the test finds nothing and doesn't act on the wrong one.
fn Search.tag_positions(edit self, edit exact: Description, edit survey: Survey) {
  for tag in exact.facts.filter_map(fact => copy @usable.tags.get(fact)) {
    if not exact.facts.has(tag) and @examiner.examine(exact.plus(tag), edit survey) is :exact {
      exact.add(tag)
    }
  }
}
