// The search's own form of a path, which is a set of facts about one element and its ancestors.
// Adding a fact never makes a description match more, and the whole search rests on that.

import ./selector { Clue, Path, Step }
import ./survey { ClueId, Lineage, Profile, Survey }

// `parent` says that the ancestor is directly above the one at the level below, as `>` does.
pub type Detail = parent | clue(ClueId)

// Something that's true of the element (level 0) or of an ancestor. Levels put a path's steps in
// order, but only a `parent` fact fixes the distance between two of them.
pub data Fact { level: Size, detail: Detail } where level > 0 or detail is :clue(_)

fn Fact.order(self) -> (Int, Int) {
  (@level, if @detail is :clue(id) { Int(id) } else { -1 })
}

pub fn Fact.clue(self, survey: Survey) -> read Clue? {
  :clue(id) = @detail else return none
  survey.clue(id)
}

pub fn Fact.is_contained_text(self, survey: Survey) -> Bool {
  @clue(survey) is some(:contained_text(_))
}

// Whether the fact is enough for a step. A contained text isn't, since every wrapper around a text
// contains it.
pub fn Fact.names_step(self, survey: Survey) -> Bool {
  @detail is :clue(_) and not @is_contained_text(survey)
}

// The lowest level that the fact mentions.
pub fn Fact.lowest(self) -> Int {
  if @detail is :parent { @level - 1 } else { @level }
}

// The facts are sorted by `Fact.order`, so equal sets are equal values.
pub type Description { pub readonly facts: List<Fact> }

pub Description is Equal

pub fn Description.new() -> Description { Description { facts: [] } }

pub fn Description.add(edit self, fact: Fact) {
  at = @facts.partition_point(own => own.order() < fact.order())
  if @facts.get(at) != fact { @facts.insert(at, fact) }
}

pub fn Description.remove(edit self, fact: Fact) { @facts.retain(own => own != fact) }

pub fn Description.plus(self, fact: Fact) -> Description {
  var longer = copy self
  longer.add(fact)
  longer
}

// Returns a level that has to be a step of the path but has no clue yet that names it.
pub fn Description.unnamed_level(self, survey: Survey) -> Int? {
  if not @names(0, survey) { return 0 }

  for fact in @facts {
    if not @names(fact.lowest(), survey) { return fact.lowest() }
    if not @names(fact.level, survey) { return fact.level }
  }

  none
}

fn Description.names(self, level: Int, survey: Survey) -> Bool {
  @facts.any(fact => fact.level == level and fact.names_step(survey))
}

// Whether the path matches the element with this lineage.
pub fn Description.fits(self, lineage: Lineage, survey: Survey) -> Bool {
  // Steps that are joined by `>` form a rigid run. Each run takes the lowest place that suits it,
  // which leaves the most room for those above.
  var start = 0, first_free = 1
  while start < @facts.size {
    var end = start + 1
    while end < @facts.size and @facts[end].lowest() <= @facts[end - 1].level { end += 1 }

    run = @facts[start..end]
    bottom = place_run(run, lineage, first_free, survey) else return false
    first_free = bottom + height(run)
    start = end
  }

  true
}

// Returns the nearest element of a lineage that the step at this level stands for, and those above
// it that have the clues that name the step. The description has to fit the lineage.
pub fn Description.elements_for_step(
  self,
  level: Int,
  lineage: Lineage,
  survey: Survey,
) -> List<Frozen<Profile>> {
  lower = Description { facts: @facts.filter(fact => fact.level <= level) }
  var nearest = 0
  while not lower.fits(copy lineage[..=nearest], survey) { nearest += 1 }

  names = @facts.filter(fact => fact.level == level and fact.names_step(survey))
  lineage[nearest..].filter(
    profile => names.all(fact => fact.detail is :clue(id) and profile.clues.has(id))
  )
}

fn height(run: [Fact]) -> Int { run[run.size - 1].level - run[0].lowest() + 1 }

// Returns the level of the lineage at which the run's lowest step goes.
fn place_run(run: [Fact], lineage: Lineage, first_free: Int, survey: Survey) -> Int? {
  base = run[0].lowest()
  (from, to) = if base == 0 { (0, 0) } else { (first_free, lineage.size) }
  for bottom in from..=min(to, lineage.size - height(run)) {
    holds = run.all(fact => match fact.detail {
      :parent => true
      :clue(id) => survey.is_true_of(id, lineage[bottom + fact.level - base])
    })

    if holds { return bottom }
  }

  none
}

pub fn Description.path(self, survey: Survey) -> Path {
  require @unnamed_level(survey) is none
  claim survey.policy.allows_path(result)

  var steps = List<Step>(), is_child = false
  for facts in reverse @facts.chunks_by(fact => fact.level).list() {
    clues = facts.filter_map(fact => copy fact.clue(survey))
    steps.push(Step { clues, is_child })
    is_child = facts[0].detail is :parent
  }

  Path { steps }
}

// Returns everything that's true of the element with this lineage.
pub fn facts_of(lineage: Lineage) -> List<Fact> {
  var facts = List<Fact>()
  for level, profile in lineage {
    if level > 0 { facts.push(Fact { level, detail: :parent }) }
    for id in profile.clues { facts.push(Fact { level, detail: :clue(id) }) }
  }

  facts
}
