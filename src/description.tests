import random
import ./css_text { to_css }
import ./fake_pages { FakePages, random_outline, select_all }
import ./pages { ElementId, Pages, Place, SnapshotId }
import ./selector { Selector }

fn place(element: Int) -> Place {
  Place { snapshot: SnapshotId(0), element: ElementId(u64(element)) }
}

// An element's first clue is its tag.
fn tag(lineage: Lineage, level: Size) -> Fact {
  Fact { level, detail: :clue(lineage[level].clues[0]) }
}

test "each level becomes a step" with Pages = FakePages.new(["main\n div\n  ul\n   li"]) {
  var survey = Survey.new(), description = Description()
  lineage = survey.lineage(place(3))
  expect description.unnamed_level(survey) == 0

  description.add(tag(lineage, 3))
  description.add(tag(lineage, 0))
  description.add(Fact { level: 1, detail: :parent })
  expect description.unnamed_level(survey) == 1

  description.add(tag(lineage, 1))
  expect to_css(Selector { paths: [description.path(survey)] }) == "main ul > li"
  expect description.plus(tag(lineage, 1)) == description
}

test "a description fits what its path matches, and fits no more as it grows" (seed: u64) {
  var rng = random.new(seed), survey = Survey.new(), description = Description()
  pages = FakePages.new([random_outline(edit rng, 16)])
  with Pages = pages {
    lineages = List.filled_by(16, at => survey.lineage(place(at)))
    own = rng.below(16)
    var facts = facts_of(lineages[own])
    rng.shuffle(edit facts)
    for fact in facts {
      before = description
      description.add(fact)
      expect description.fits(lineages[own], survey)
      expect lineages.all(
        lineage => before.fits(lineage, survey) or not description.fits(lineage, survey)
      )
      if description.unnamed_level(survey) is not none { continue }

      matched = select_all(pages.snapshots[0], Selector { paths: [description.path(survey)] })
      for at, lineage in lineages {
        expect description.fits(lineage, survey) == matched.has(place(at).element)
      }
    }
  }
}
