// Finds short, durable selectors for chosen elements of a page. The caller keeps the pages, and
// answers questions about them through `Pages`.

import ./src/clues { CluePolicy, has_nothing_huge }
import ./src/css_text { to_css }
import ./src/finder { Finder, any_search_was_cut_short, has_searched_in_vain }
import ./src/pages { Pages, Target, is_exact, same_elements }
import ./src/previous { may_break_a_rule, still_works, was_inexact }
import ./src/problem { Problem }
import ./src/rules { full_round }
import ./src/scoring { Stability, stability_of }
import ./src/search_order { default_attempts, find_backups, find_best }
import ./src/selector { Selector, are_independent }
import ./src/unstable { Unstable }

pub data Options {
  unstable: Unstable = Unstable {},
  max_backups: Size = 2,
  // How many combinations of clues the search for one path tries in cost order, before it settles
  // for a greedy answer.
  max_attempts: Size = default_attempts,
  // Whether an element's text, and the texts inside it, are clues. Those aren't plain CSS.
  use_text: Bool = false,
  // The best selector of an earlier result. It stays the best while it's exact, unless it has a
  // clue that no selector may have, or position that's no longer needed.
  previous: Selector? = none,
}

// A selector that matches exactly the chosen elements in every snapshot.
pub data Choice {
  selector: Selector,
  // The same selector as CSS.
  css: Text,
  // That of its least stable clue. It's `positional` exactly if the selector uses position.
  stability: Stability,
  // Whether it has a clue from text. If not, `css` can go straight to a browser.
  uses_text: Bool,
}

pub data Found {
  best: Choice,
  // In order of preference. None shares a clue with `best` or with another, or uses position.
  // None has more than 20 paths. Of `best` and these, at most one uses text.
  backups: List<Choice>,
  // Whether a search reached `Options.max_attempts`. The selectors are still exact, but a higher
  // limit may find cheaper or more stable ones.
  was_cut_short: Bool,
  // Whether `best` is `Options.previous`, just as it was given.
  was_previous_kept: Bool,
}

// Finds a selector that matches each target's elements, and nothing else in its snapshot.
export fn find(targets: [Target], options: Options) -> Found fails Problem {
  // **Exact.**
  claim if succeeds {
    every choice in result.choices() {
      every target in targets {
        any Pages.matches(snapshot, asked) returned matched {
          snapshot == target.snapshot
            and asked == choice.selector
            and same_elements(matched, target.elements)
        }
      }
    }
  }

  // The text is that of the selector that was confirmed.
  claim if succeeds {
    every choice in result.choices() { choice.css == to_css(choice.selector) }
  }

  // **Nothing unstable.**
  claim if succeeds {
    every choice in result.choices() { options.unstable.allows(choice.selector) }
  }

  // **Nothing huge.**
  claim if succeeds {
    every choice in result.choices() { has_nothing_huge(choice.selector) }
  }

  // **Position last.** The round before position ended with no selector. The next claim doesn't say
  // how a round ended, but only that some of the searches for a path came back empty.
  claim if succeeds and result.best.selector.uses_position() {
    any Finder.search(_, rules) returned none {
      rules.stability is :fragile and rules.spent.is_empty() and rules.use_classes
    }
  }

  // That round really looked, with all the attempts that were asked for. The claim above alone
  // would let it return none at once.
  claim if succeeds and result.best.selector.uses_position() {
    has_searched_in_vain(full_round(:fragile, options.max_attempts))
  }

  claim if succeeds {
    every backup in result.backups { not backup.selector.uses_position() }
  }

  // A search that ran out of attempts proves less, so the result has to say so.
  claim if succeeds { result.was_cut_short == any_search_was_cut_short() }

  // **Independent backups.**
  claim if succeeds {
    every at, backup in result.backups {
      are_independent(result.best.selector, backup.selector) and every earlier in 0..at {
        are_independent(result.backups[earlier].selector, backup.selector)
      }
    }
  }

  // All texts count as one clue.
  claim if succeeds {
    every at, backup in result.backups {
      if backup.selector.uses_text() {
        not result.best.selector.uses_text()
          and every earlier in 0..at { not result.backups[earlier].selector.uses_text() }
      }
    }
  }

  // **Short backups.**
  claim if succeeds {
    every backup in result.backups { backup.selector.paths.size <= 20 }
  }

  // **Position declared.**
  claim if succeeds {
    every choice in result.choices() {
      (choice.stability is :positional) == choice.selector.uses_position()
    }
  }

  // **Text declared.**
  claim if succeeds {
    every choice in result.choices() { choice.uses_text == choice.selector.uses_text() }
  }

  // **Text on request.**
  claim if succeeds and not options.use_text {
    every choice in result.choices() { not choice.selector.uses_text() }
  }

  // **Kept means the same.**
  claim if succeeds {
    result.was_previous_kept == (options.previous is some(given) and result.best.selector == given)
  }

  // Nobody has to review a change from a selector that breaks no rule, unless it stopped matching.
  claim if succeeds and options.previous is some(given) and result.best.selector != given {
    may_break_a_rule(given, options.unstable) or was_inexact(given, targets)
  }

  policy = CluePolicy { unstable: options.unstable, use_text: options.use_text }
  var finder = Finder.new(targets, policy)
  previous = if options.previous is some(given) and still_works(given, targets, policy) {
    options.previous
  } else {
    none
  }

  selector = find_best(edit finder, previous, options.max_attempts)
  best = confirm(selector, targets)

  // If the best needed position, there's nothing else for a backup to use.
  count = if best.stability is :positional { 0 } else { options.max_backups }
  var backups = List<Choice>()
  selectors = find_backups(edit finder, best.selector, count, options.max_attempts)
  for at, backup in selectors {
    invariant backups.size == at
      and every done in 0..at { backups[done].selector == selectors[done] }

    backups.push(confirm(backup, targets))
  }

  was_previous_kept = options.previous == best.selector
  Found { best, backups, was_cut_short: finder.was_cut_short, was_previous_kept }
}

// The caller has the last word on what a selector matches, so nothing is returned without it.
fn confirm(take selector: Selector, targets: [Target]) -> Choice {
  claim if succeeds {
    result.selector == old selector
      and result.css == to_css(result.selector)
      and (result.stability is :positional) == result.selector.uses_position()
      and result.uses_text == result.selector.uses_text()
  }

  claim if succeeds {
    every target in targets {
      any Pages.matches(snapshot, asked) returned matched {
        snapshot == target.snapshot
          and asked == result.selector
          and same_elements(matched, target.elements)
      }
    }
  }

  if not is_exact(selector, targets) { fail Problem.inconsistent_matches }

  uses_text = selector.has_clue(clue => clue.is_text())
  Choice { css: to_css(selector), stability: stability_of(selector), uses_text, selector }
}

spec fn Found.choices(self) -> [Choice] { [@best] + @backups }
