// Finds short, durable selectors for chosen elements of a page. The caller keeps the pages, and
// answers questions about them through `Pages`.

import ./src/css_text { to_css }
import ./src/finder { Finder }
import ./src/pages { Pages, Target }
import ./src/path_search { Rules }
import ./src/problem { Problem }
import ./src/scoring { Stability }
import ./src/selector { Selector }
import ./src/unstable { Unstable }

pub data Options {
  unstable: Unstable = Unstable {},
  // How many combinations of clues the search for one path tries in cost order, before it settles
  // for a greedy answer.
  max_attempts: Size = 2_000,
}

// A selector that matches exactly the chosen elements in every snapshot.
pub data Choice {
  selector: Selector,
  // The same selector as CSS.
  css: Text,
  // That of its least stable clue. It's `positional` exactly if the selector uses position.
  stability: Stability,
}

pub data Found {
  best: Choice,
  // Whether a search reached `Options.max_attempts`. The selectors are still exact, but a higher
  // limit may find cheaper or more stable ones.
  was_cut_short: Bool,
}

// Finds a selector that matches each target's elements, and nothing else in its snapshot.
export fn find(targets: [Target], options: Options) -> Found fails Problem {
  var finder = Finder.new(targets, options.unstable, options.max_attempts)
  best = without_position(edit finder)
    else finder.search(Rules { stability: :positional })
    else fail if finder.was_cut_short { Problem.gave_up } else { Problem.no_selector }
  Found { best: confirm(best, targets), was_cut_short: finder.was_cut_short }
}

fn without_position(edit finder: Finder) -> Selector? {
  finder.search(Rules { stability: :stable }) else finder.search(Rules { stability: :fragile })
}

// The caller has the last word on what a selector matches, so nothing is returned without it.
fn confirm(take selector: Selector, targets: [Target]) -> Choice {
  for target in targets {
    matched = Pages.matches(target.snapshot, selector)
    if Set.of(matched) != Set.of(target.elements) { fail Problem.inconsistent_matches }
  }

  Choice { css: to_css(selector), stability: stability_of(selector), selector }
}

fn stability_of(selector: Selector) -> Stability {
  if selector.has_clue(clue => clue is :position(_)) { return :positional }
  if selector.has_clue(clue => scoring.stability(clue) is :fragile) { :fragile } else { :stable }
}
