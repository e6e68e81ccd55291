import ./scoring { Stability }
import ./selector { Clue, count_as_one, overlap }

// A selector has at least one path.
pub type PathLimit = Int where it >= 1

// Which clues one search may use, and how far it may go.
pub data Rules {
  stability: Stability,
  // The clues that earlier selectors rely on.
  spent: List<Clue> = [],
  // How many combinations it tries in cost order for each path.
  max_attempts: Size,
  // How many paths the selector may have, if there's a limit.
  max_paths: PathLimit? = none,
}

pub fn Rules.is_too_long(self, paths: Size) -> Bool { @max_paths is some(most) and paths > most }

pub fn Rules.allows(self, clue: Clue) -> Bool {
  claim if result and clue is :position(_) { @stability is :positional }
  claim if result {
    every spent in @spent { not count_as_one(spent, clue) }
  }

  // The round before position may use every other clue.
  claim if @stability is :fragile and @spent.is_empty() and clue is not :position(_) { result }

  @stability.allows(scoring.stability(clue)) and not @spent.any(spent => overlap(spent, clue))
}
