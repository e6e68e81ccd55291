import ./scoring { Stability }
import ./selector { Clue, Selector, count_as_one, overlap }

// A selector has at least one path.
pub type PathLimit = Int where it >= 1

// Which clues one search may use, and how far it may go.
pub data Rules {
  stability: Stability,
  // The clues that earlier selectors rely on.
  spent: List<Clue> = [],
  // This is false only in the last searches before a call gives up.
  use_classes: Bool = true,
  // How many combinations it tries in cost order for each path.
  max_attempts: Size,
  // How many paths the selector may have, if there's a limit.
  max_paths: PathLimit? = none,
}

pub fn Rules.is_too_long(self, paths: Size) -> Bool { @max_paths is some(most) and paths > most }

pub fn Rules.allows(self, clue: Clue) -> Bool {
  claim if result and clue is :position(_) { @stability is :positional }
  claim if result and clue is :class(_) { @use_classes }
  claim if result {
    every spent in @spent { not count_as_one(spent, clue) }
  }

  // The round before position may use every other clue.
  claim if @stability is :fragile
      and @spent.is_empty()
      and @use_classes
      and clue is not :position(_) {
    result
  }

  @stability.allows(scoring.stability(clue))
    and (@use_classes or clue is not :class(_))
    and not @spent.any(spent => overlap(spent, clue))
}

// What a search with these rules promises of its selector.
pub spec fn Rules.are_kept_by(self, selector: Selector) -> Bool {
  not (@max_paths is some(most) and selector.paths.size > most)
    and (@stability is :positional or not selector.uses_position())
    and (@use_classes or not selector.uses_class())
    and every clue in @spent { not selector.relies_on(clue) }
}

// For claims, the rules of a round that holds back no clue and has no limit on paths.
pub spec fn full_round(stability: Stability, max_attempts: Size) -> Rules {
  Rules { stability, spent: [], use_classes: true, max_attempts, max_paths: none }
}
