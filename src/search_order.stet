// Which searches a call makes, and in what order.

import ./finder { Finder, any_search_was_cut_short, has_searched_in_vain }
import ./problem { Problem }
import ./rules { Rules, full_round }
import ./scoring { Stability, stability_of }
import ./selector { Clue, Selector, are_independent }

pub const default_attempts = 2_000

// A previous selector that still works beats any other, but position comes last even for that one.
pub fn find_best(edit finder: Finder, take previous: Selector?, max_attempts: Size) -> Selector {
  // However high the limit, it doesn't give up without the last search that the default would make.
  claim if fails {
    Finder.search failed _
      or has_searched_in_vain(full_round(:positional, min(max_attempts, 2_000)))
  }

  if previous is some(selector) and stability_of(selector) is not :positional { return selector }

  first = in_rounds(edit finder, Rules { stability: :fragile, max_attempts })
    else previous
    else finder.search(Rules { stability: :positional, max_attempts })
  if first is some(selector) { return selector }

  // That a later search runs out of fewer attempts is no reason to ask for more.
  problem = if finder.was_cut_short { Problem.gave_up } else { Problem.no_selector }

  // What the greedy search learned from more attempts can lead it astray, and so can classes that
  // wrappers share. The rest are the very searches that a call would make with the default limit,
  // or with `class` marked, so this finds whatever those find.
  is_raised = max_attempts > default_attempts
  by_default = Rules { stability: :positional, max_attempts: default_attempts }
  if is_raised and in_rounds(edit finder, by_default) is some(selector) { return selector }
  if not finder.was_cut_short { fail problem }

  no_classes = Rules { ..by_default, use_classes: false }
  if in_rounds(edit finder, Rules { ..no_classes, max_attempts }) is some(selector) {
    return selector
  }

  if is_raised and in_rounds(edit finder, no_classes) is some(selector) { return selector }
  fail problem
}

// Searches with stable clues, and then with less stable ones, as far as the rules allow.
fn in_rounds(edit finder: Finder, rules: Rules) -> Selector? {
  claim finder.policy() == old finder.policy()
  claim if fails { Finder.search failed _ }
  claim if succeeds {
    finder.was_cut_short == (old finder.was_cut_short or any_search_was_cut_short())
  }

  claim if succeeds and result is none {
    any Finder.search(_, last) returned none { last == rules }
  }

  claim if succeeds and result is none and rules.max_paths is none { has_searched_in_vain(rules) }
  claim if succeeds and result is some(selector) {
    finder.policy().allows(selector) and rules.are_kept_by(selector)
  }

  for stability in Stability.all {
    if not rules.stability.allows(stability) { break }
    if finder.search(Rules { ..copy rules, stability }) is some(selector) { return selector }
  }

  none
}

// Nobody would commit a longer backup.
const max_backup_paths = 20

pub fn find_backups(
  edit finder: Finder,
  best: Selector,
  count: Size,
  max_attempts: Size,
) -> List<Selector> {
  claim if succeeds {
    finder.was_cut_short == (old finder.was_cut_short or any_search_was_cut_short())
  }

  claim if succeeds {
    every at, backup in result {
      (old finder.policy()).allows(backup)
        and not backup.uses_position()
        and backup.paths.size <= max_backup_paths
        and are_independent(best, backup)
        and every earlier in 0..at { are_independent(result[earlier], backup) }
    }
  }

  var backups = List<Selector>()
  var rules = Rules {
    stability: :fragile,
    spent: best.clues(),
    max_attempts,
    max_paths: max_backup_paths,
  }

  for _ in 0..count {
    invariant every earlier in backups { is_within(earlier, rules.spent) }

    // A new backup avoids all that's spent, and so is independent of those before it.
    invariant every at, backup in backups {
      every earlier in 0..at { are_independent(backups[earlier], backup) }
    }

    backup = in_rounds(edit finder, rules) else break
    prove every earlier in backups { are_independent(earlier, backup) }
    rules.spent.append(backup.clues())
    backups.push(backup)
  }

  backups
}

spec fn is_within(selector: Selector, clues: [Clue]) -> Bool {
  every clue: Clue {
    if selector.mentions(clue) { clues.has(clue) }
  }
}
