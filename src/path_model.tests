// A slow model of the search for one path, which tries every path in turn. It takes only the costs
// of clues from the library.

import ./fake_pages { FakePages, select_all }
import ./model
import ./pages { Place }
import ./scoring
import ./selector { Clue, Path, Selector, Step }

// A path, with its cost and then how far up its clues are. The lowest rank is the best.
pub type Ranked { path: Path, rank: (Int, Int) }

// Returns every exact path that costs no more than the budget. It grows paths from the first chosen
// element upward, and drops those that already miss a chosen element.
pub fn exact_paths(pages: FakePages, budget: Int, is_allowed: fn(Clue) -> Bool) -> List<Ranked> {
  chosen = model.chosen_places(pages).flat_map(places => places)
  var exact = List<Ranked>()

  // Each is kept with the level of its outermost step.
  var open: List<(Ranked, Int)> = [(Ranked { path: Path { steps: [] }, rank: (0, 0) }, -1)]
  for level, place in [chosen[0]] + model.ancestors(pages, chosen[0]) {
    var subsets: List<List<Clue>> = [[]]
    for clue in model.clues_at(pages, place).filter(is_allowed) {
      subsets.append(subsets.map(subset => subset + [clue]))
    }

    var longer = List<(Ranked, Int)>()
    for clues in subsets[1..] {
      if clues.all(clue => clue is :contained_text(_)) { continue }

      charged = charged_clues(pages, place, level, clues)
      cost = charged.sum(clue => scoring.cost(clue) + min(level, 1) * scoring.ancestor_cost)
      for (below, top) in open {
        if level > 0 and top < 0 { continue }

        for links in 0..=if level > 0 and top == level - 1 { 1 } else { 0 } {
          rank = (
            below.rank.0 + cost + links * scoring.child_cost,
            below.rank.1 + (charged.size + links) * level,
          )
          if rank.0 > budget { continue }

          var path = Path { steps: [Step { clues }] + below.path.steps }
          if links == 1 { path.steps[1].is_child = true }
          if not matches_all_chosen(path, pages) { continue }
          if model.matches_chosen(pages, Selector { paths: [path] }) {
            exact.push(Ranked { path, rank })
          }

          longer.push((Ranked { path, rank }, level))
        }
      }
    }

    open.append(longer)
  }

  exact
}

// A position is charged for its tag too, unless the chosen elements don't all have that pair.
fn charged_clues(pages: FakePages, place: Place, level: Int, clues: [Clue]) -> List<Clue> {
  [tag, position, ..] = model.clues_at(pages, place) else panic("every element has those two")
  var pair = Path { steps: [Step { clues: [tag, position] }] }
  if level > 0 { pair.steps.push(Step { clues: [] }) }

  var charged = copy clues
  if clues.has(position) and matches_all_chosen(pair, pages) { charged.push_unique(tag) }
  charged
}

pub fn matches_all_chosen(path: Path, pages: FakePages) -> Bool {
  pages.targets.all(target => {
    matched = select_all(pages.snapshots[Int(u64(target.snapshot))], Selector { paths: [path] })
    target.elements.all(element => matched.has(element))
  })
}

pub fn model_cost(path: Path) -> Int {
  path.steps.sum(step => step.clues.sum(scoring.cost))
    + path.steps[..path.steps.size - 1].sum(step => step.clues.size) * scoring.ancestor_cost
    + path.steps.count(step => step.is_child) * scoring.child_cost
}
