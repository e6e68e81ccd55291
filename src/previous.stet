// Judges whether a previous selector, which comes from the caller, may be kept.

import ./clues { CluePolicy, has_nothing_huge }
import ./pages { Pages, Place, Target, is_exact, same_elements }
import ./selector { Clue, Path, Selector }
import ./survey { Privacy, Survey }
import ./typing { is_about_value, names_value }
import ./unstable { Unstable }

// Whether a selector from the caller is exact, and has no clue that's ruled out.
pub fn still_works(selector: Selector, targets: [Target], policy: CluePolicy) -> Bool {
  claim if succeeds and result { policy.allows(selector) }
  claim if succeeds and not result {
    may_break_a_rule(selector, policy.unstable) or was_inexact(selector, targets)
  }

  // This comes first, since a caller with text off is never asked about a text.
  if selector.has_clue(clue => policy.bans(clue)) { return false }
  is_exact(selector, targets) and not relies_on_typing(selector, targets)
}

// Whether it has a clue that's ruled out, or one that may be, depending on the pages and options.
pub spec fn may_break_a_rule(selector: Selector, unstable: Unstable) -> Bool {
  not unstable.allows(selector)
    or not has_nothing_huge(selector)
    or selector.uses_position()
    or selector.uses_text()
    or any clue: Clue { selector.mentions(clue) and is_about_value(clue) }
}

pub spec fn was_inexact(selector: Selector, targets: [Target]) -> Bool {
  any target in targets {
    any Pages.matches(snapshot, asked) returned matched {
      snapshot == target.snapshot
        and asked == selector
        and not same_elements(matched, target.elements)
    }
  }
}

// Whether it takes a typed-in field's value or a private text for an exact selector to match one of
// the chosen elements, or for one of its paths to match at all. The spelling can't tell, since
// `[value="on"]` is a clue to a radio button, and none to a text field.
fn relies_on_typing(selector: Selector, targets: [Target]) -> Bool {
  if not selector.has_clue(clue => clue.is_text() or names_value(clue)) { return false }

  // The survey is a new one, so that nothing that's asked here can sway a search.
  var matcher = Matcher { targets, survey: Survey.new(CluePolicy { use_text: true }) }
  var reached = Set<Place>()
  for path in selector.paths {
    matched = places_matching(Selector { paths: [path] }, targets)
    untyped = matched.filter(place => matcher.fits(path, place))
    if untyped.is_empty() and not matched.is_empty() { return true }
    reached.extend(untyped)
  }

  targets.any(target => {
    target.elements.any(element => not reached.has(Place { snapshot: target.snapshot, element }))
  })
}

// Matches as the caller does, except that nothing that may have been typed counts.
type Matcher {
  targets: [Target],
  survey: Survey,
  // The elements that each clue matches. For a contained text, only those where it isn't private.
  places: Map<Clue, Set<Place>> = Map(),
}

fn Matcher.fits(edit self, path: Path, place: Place) -> Bool {
  lineage = @lineage(place)

  // The levels of the lineage that the step may stand for.
  var levels: List<Int> = [0]
  for step in reverse path.steps {
    levels.retain(level => {
      lineage.get(level) is some(element) and step.clues.all(clue => @holds(clue, element))
    })

    nearest = levels.first() else return false
    levels = if step.is_child {
      levels.map(level => level + 1)
    } else {
      List.filled_by(lineage.size - nearest - 1, above => nearest + 1 + above)
    }
  }

  true
}

fn Matcher.holds(edit self, clue: Clue, element: Privacy) -> Bool {
  if element.has_typed_value and names_value(clue) { return false }
  if element.has_private_text and clue.is_text() { return false }

  if not @places.has(clue) { @places[clue] = Set.of(@locate(clue)) }
  @places[clue].has(element.place)
}

// Going up from a text takes fewer questions than reading a row, which may be of any size.
fn Matcher.locate(edit self, clue: Clue) -> List<Place> {
  :contained_text(text) = clue else return places_matching(Selector.of_clue(clue), @targets)

  var containers = List<Place>()
  for place in places_matching(Selector.of_clue(:own_text(text)), @targets) {
    lineage = @lineage(place)
    if lineage.first() is some(holder) and not holder.has_private_text {
      containers.append(lineage[1..].map(ancestor => ancestor.place))
    }
  }

  containers
}

// An element that the caller can't trace to a root may be private, so it matches nothing here. It's
// no failure, since the search might never have asked about it.
fn Matcher.lineage(edit self, place: Place) -> List<Privacy> {
  @survey.privacy_to_root(place) catch :unknown_element(_) | :parent_cycle(_) { [] }
}

fn places_matching(selector: Selector, targets: [Target]) -> List<Place> {
  targets.flat_map(target => {
    Pages.matches(target.snapshot, selector)
      .map(element => Place { snapshot: target.snapshot, element })
  })
}
