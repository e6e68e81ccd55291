// Breaks a tie between contained texts by their order in the page.

import ../description { Description, Fact }
import ../examiner { Examiner }
import ../job { Job }
import ../rules { Rules }
import ../survey { ClueId, Lineage, Profile, Survey }
import ../usable_facts { fact_cost }

// Swaps each contained text for the earliest in the page that's as good, since that's usually the
// row's name. The queue's order can't do this, because `div:has(…) a` may get its earlier text from
// a farther `div`, and the seed of a list needn't be in the first snapshot.
pub fn with_earliest_texts(
  exact: Description,
  job: Job,
  rules: Rules,
  examiner: Examiner,
  edit survey: Survey,
) -> Description {
  var best = copy exact, has_changed = true
  while has_changed {
    has_changed = false
    for fact in best.facts.filter(fact => fact.is_contained_text(survey)) {
      giver = first_giver(exact, job, survey)
      for id in texts_before(fact, exact.elements_for_step(fact.level, giver, survey), survey) {
        earlier = Fact { ..fact, detail: :clue(id) }
        if fact_cost(earlier, rules, survey) != fact_cost(fact, rules, survey) { continue }

        var swapped = best.plus(earlier)
        swapped.remove(fact)
        survey.locate(id, job.snapshots)
        if swapped.fits(giver, survey) and examiner.can_replace(swapped, best, survey) {
          (best, has_changed) = (swapped, true)
          break
        }
      }
    }
  }

  best
}

// Returns the lineage of the first chosen element that gives all of the description's clues,
// without the texts that its large ancestors only match.
fn first_giver(description: Description, job: Job, survey: Survey) -> Lineage {
  for chosen in job.chosen {
    if not description.fits(chosen.lineage, survey) { continue }

    given = chosen.lineage.map(profile => Frozen.of(Profile { clues: profile.clues }))
    if description.fits(given, survey) { return given }
  }

  panic("the seed gives them all")
}

// Returns the texts that come before this one in some nested elements, of which the innermost is
// first. Each counts where it is in the innermost that has it, even if an earlier row has it too.
fn texts_before(text: Fact, nested: [Frozen<Profile>], survey: Survey) -> List<ClueId> {
  var before = List<ClueId>(), nearer = List<ClueId>()
  for profile in nested {
    inside = survey.contained_ids(profile)
    if inside.find_where(id => text.detail == :clue(id)) is some(end) {
      before = inside[..end].filter(id => not nearer.has(id)) + before
    }

    nearer = inside
  }

  before
}
