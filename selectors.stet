// Finds short, durable selectors for chosen elements of a page. The caller keeps the pages, and
// answers questions about them through `Pages`.

import ./src/clues { CluePolicy, has_nothing_huge }
import ./src/css_text { to_css }
import ./src/finder { Finder, any_search_was_cut_short, has_searched_in_vain }
import ./src/pages { Pages, Target, is_exact, same_elements }
import ./src/previous { may_break_a_rule, still_works, was_inexact }
import ./src/problem { Problem }
import ./src/rules { PathLimit, Rules }
import ./src/scoring { Stability, stability_of }
import ./src/selector { Clue, Selector }
import ./src/unstable { Unstable }

const default_attempts = 2_000

pub data Options {
  unstable: Unstable = Unstable {},
  max_backups: Size = 2,
  // How many combinations of clues the search for one path tries in cost order, before it settles
  // for a greedy answer.
  max_attempts: Size = default_attempts,
  // Whether an element's text, and the texts inside it, are clues. Those aren't plain CSS.
  use_text: Bool = false,
  // The best selector of an earlier result. It stays the best while it's exact, unless it has a
  // clue that no selector may have, or position that's no longer needed.
  previous: Selector? = none,
}

// A selector that matches exactly the chosen elements in every snapshot.
pub data Choice {
  selector: Selector,
  // The same selector as CSS.
  css: Text,
  // That of its least stable clue. It's `positional` exactly if the selector uses position.
  stability: Stability,
  // Whether it has a clue from text. If not, `css` can go straight to a browser.
  uses_text: Bool,
}

pub data Found {
  best: Choice,
  // In order of preference. None shares a clue with `best` or with another, or uses position.
  // None has more than 20 paths. Of `best` and these, at most one uses text.
  backups: List<Choice>,
  // Whether a search reached `Options.max_attempts`. The selectors are still exact, but a higher
  // limit may find cheaper or more stable ones.
  was_cut_short: Bool,
  // Whether `best` is `Options.previous`, just as it was given.
  was_previous_kept: Bool,
}

// Finds a selector that matches each target's elements, and nothing else in its snapshot.
export fn find(targets: [Target], options: Options) -> Found fails Problem {
  // **Exact.**
  claim if succeeds {
    every choice in result.choices() {
      every target in targets {
        any Pages.matches(snapshot, asked) returned matched {
          snapshot == target.snapshot
            and asked == choice.selector
            and same_elements(matched, target.elements)
        }
      }
    }
  }

  // The text is that of the selector that was confirmed.
  claim if succeeds {
    every choice in result.choices() { choice.css == to_css(choice.selector) }
  }

  // **Nothing unstable.**
  claim if succeeds {
    every choice in result.choices() { options.unstable.allows(choice.selector) }
  }

  // **Nothing huge.**
  claim if succeeds {
    every choice in result.choices() { has_nothing_huge(choice.selector) }
  }

  // **Position last.**
  claim if succeeds and result.best.selector.uses_position() {
    any Finder.search(_, rules) returned none {
      rules.stability is :fragile and rules.spent.is_empty()
    }
  }

  claim if succeeds and result.best.selector.uses_position() {
    has_searched_in_vain(:fragile, [], options.max_attempts)
  }

  claim if succeeds {
    every backup in result.backups { not backup.selector.uses_position() }
  }

  // A search that ran out of attempts proves less, so the result has to say so.
  claim if succeeds { result.was_cut_short == any_search_was_cut_short() }

  // **Independent backups.**
  claim if succeeds {
    every at, backup in result.backups {
      are_independent(result.best.selector, backup.selector) and every earlier in 0..at {
        are_independent(result.backups[earlier].selector, backup.selector)
      }
    }
  }

  // **Short backups.**
  claim if succeeds {
    every backup in result.backups { backup.selector.paths.size <= 20 }
  }

  // **Position declared.**
  claim if succeeds {
    every choice in result.choices() {
      (choice.stability is :positional) == choice.selector.uses_position()
    }
  }

  // **Text once.**
  claim if succeeds {
    every at, backup in result.backups {
      if backup.selector.uses_text() {
        not result.best.selector.uses_text()
          and every earlier in 0..at { not result.backups[earlier].selector.uses_text() }
      }
    }
  }

  // **Text declared.**
  claim if succeeds {
    every choice in result.choices() { choice.uses_text == choice.selector.uses_text() }
  }

  // **Text on request.**
  claim if succeeds and not options.use_text {
    every choice in result.choices() { not choice.selector.uses_text() }
  }

  // **Kept means the same,** and **Kept on request.**
  claim if succeeds {
    result.was_previous_kept == (options.previous is some(given) and result.best.selector == given)
  }

  // Nobody has to review a change from a selector that breaks no rule, unless it stopped matching.
  claim if succeeds and options.previous is some(given) and result.best.selector != given {
    may_break_a_rule(given, options.unstable) or was_inexact(given, targets)
  }

  policy = CluePolicy { unstable: options.unstable, use_text: options.use_text }
  var finder = Finder.new(targets, policy)
  previous = if options.previous is some(given) and still_works(given, targets, policy) {
    options.previous
  } else {
    none
  }

  selector = find_best(edit finder, previous, options.max_attempts)
  best = confirm(selector, targets)

  // If the best needed position, there's nothing else for a backup to use.
  count = if best.stability is :positional { 0 } else { options.max_backups }
  var backups = List<Choice>()
  selectors = find_backups(edit finder, best.selector, count, options.max_attempts)
  for at, backup in selectors {
    invariant backups.size == at
      and every done in 0..at { backups[done].selector == selectors[done] }

    backups.push(confirm(backup, targets))
  }

  was_previous_kept = options.previous == best.selector
  Found { best, backups, was_cut_short: finder.was_cut_short, was_previous_kept }
}

// A previous selector that still works beats any other, but position comes last even for that one.
fn find_best(edit finder: Finder, take previous: Selector?, max_attempts: Size) -> Selector {
  // However high the limit, it doesn't give up without the last search that the default would make.
  claim if fails {
    Finder.search failed _ or has_searched_in_vain(:positional, [], min(max_attempts, 2_000))
  }

  if previous is some(selector) and stability_of(selector) is not :positional { return selector }

  first = without_position(edit finder, [], max_attempts)
    else previous
    else finder.search(Rules { stability: :positional, max_attempts })
  if first is some(selector) { return selector }

  // That a later search runs out of fewer attempts is no reason to ask for more.
  problem = if finder.was_cut_short { Problem.gave_up } else { Problem.no_selector }
  search_again(edit finder, max_attempts) else fail problem
}

// Classes that wrappers share can lead the greedy search astray, and so can what it learned from
// more attempts. This makes the very searches that a call would with the default limit, or with
// `class` marked, so it finds whatever those find.
fn search_again(edit finder: Finder, max_attempts: Size) -> Selector? {
  claim finder.policy() == old finder.policy()
  claim if succeeds {
    finder.was_cut_short == (old finder.was_cut_short or any_search_was_cut_short())
  }

  claim if succeeds and result is some(selector) { finder.policy().allows(selector) }

  is_raised = max_attempts > default_attempts
  if is_raised and in_any_round(edit finder, [], default_attempts) is some(selector) {
    return selector
  }

  if not finder.was_cut_short { return none }

  classes: List<Clue> = [:has_attribute("class")]  // That counts as the same clue as any class.
  in_any_round(edit finder, classes, max_attempts)
    else if is_raised { in_any_round(edit finder, classes, default_attempts) } else { none }
}

fn in_any_round(edit finder: Finder, spent: [Clue], max_attempts: Size) -> Selector? {
  without_position(edit finder, spent, max_attempts)
    else finder.search(Rules { stability: :positional, spent, max_attempts })
}

fn without_position(
  edit finder: Finder,
  spent: [Clue],
  max_attempts: Size,
  max_paths: PathLimit? = none,
) -> Selector? {
  claim finder.policy() == old finder.policy()
  claim if succeeds {
    finder.was_cut_short == (old finder.was_cut_short or any_search_was_cut_short())
  }

  claim if succeeds and result is none and max_paths is none {
    has_searched_in_vain(:fragile, spent, max_attempts)
  }

  claim if succeeds and result is some(selector) {
    finder.policy().allows(selector)
      and not selector.uses_position()
      and not (max_paths is some(most) and selector.paths.size > most)
      and every clue in spent { not selector.relies_on(clue) }
  }

  finder.search(Rules { stability: :stable, spent, max_attempts, max_paths })
    else finder.search(Rules { stability: :fragile, spent, max_attempts, max_paths })
}

// Nobody would commit a longer backup.
const max_backup_paths = 20

fn find_backups(
  edit finder: Finder,
  best: Selector,
  count: Size,
  max_attempts: Size,
) -> List<Selector> {
  claim if succeeds {
    finder.was_cut_short == (old finder.was_cut_short or any_search_was_cut_short())
  }

  claim if succeeds {
    every at, backup in result {
      (old finder.policy()).allows(backup)
        and not backup.uses_position()
        and backup.paths.size <= max_backup_paths
        and are_independent(best, backup)
        and every earlier in 0..at { are_independent(result[earlier], backup) }
    }
  }

  var backups = List<Selector>(), spent = best.clues()
  for _ in 0..count {
    invariant every earlier in backups { is_within(earlier, spent) }

    // A new backup avoids all that's spent, and so is independent of those before it.
    invariant every at, backup in backups {
      every earlier in 0..at { are_independent(backups[earlier], backup) }
    }

    backup = without_position(edit finder, spent, max_attempts, max_backup_paths) else break
    prove every earlier in backups { are_independent(earlier, backup) }
    spent.append(backup.clues())
    backups.push(backup)
  }

  backups
}

// The caller has the last word on what a selector matches, so nothing is returned without it.
fn confirm(take selector: Selector, targets: [Target]) -> Choice {
  claim if succeeds {
    result.selector == old selector
      and result.css == to_css(result.selector)
      and (result.stability is :positional) == result.selector.uses_position()
      and result.uses_text == result.selector.uses_text()
  }

  claim if succeeds {
    every target in targets {
      any Pages.matches(snapshot, asked) returned matched {
        snapshot == target.snapshot
          and asked == result.selector
          and same_elements(matched, target.elements)
      }
    }
  }

  if not is_exact(selector, targets) { fail Problem.inconsistent_matches }

  uses_text = selector.has_clue(clue => clue.is_text())
  Choice { css: to_css(selector), stability: stability_of(selector), uses_text, selector }
}

spec fn Found.choices(self) -> [Choice] { [@best] + @backups }

spec fn are_independent(earlier: Selector, later: Selector) -> Bool {
  every clue: Clue { not (earlier.mentions(clue) and later.relies_on(clue)) }
}

spec fn is_within(selector: Selector, clues: [Clue]) -> Bool {
  every clue: Clue {
    if selector.mentions(clue) { clues.has(clue) }
  }
}
