// A caller whose matching isn't quite what its descriptions imply.

import /src/fake_pages { FakePages, children_in, select_all }
import /src/pages { Element, ElementId, Pages, SnapshotId }
import /src/selector { Clue, Selector }

pub data Quirks {
  // It reports these and then matches nothing by them. A browser does that with SVG's `xlink:href`,
  // and with a tag such as `linearGradient` if the caller reports it in lower case.
  unmatched: List<Clue> = [],
  // It matches as if the page's values were all in lower case.
  ignores_case: Bool = false,
  // It matches nothing by a selector of several paths.
  breaks_lists: Bool = false,
}

pub data QuirkyPages { pages: FakePages, quirks: Quirks }

pub QuirkyPages is Pages {
  fn element(self, snapshot: SnapshotId, element: ElementId) -> Element? {
    @elements(snapshot).get(Int(u64(element)))
  }

  fn children(self, snapshot: SnapshotId, element: ElementId) -> List<ElementId> {
    children_in(@elements(snapshot), element)
  }

  fn matches(self, snapshot: SnapshotId, selector: Selector) -> List<ElementId> {
    if @quirks.breaks_lists and selector.paths.size > 1 { return [] }

    paths = selector.paths.filter(path => {
      not path.steps.any(step => step.clues.any(clue => @quirks.unmatched.has(clue)))
    })

    if paths.is_empty() { return [] }
    if not @quirks.ignores_case { return select_all(@elements(snapshot), Selector { paths }) }
    select_all(@elements(snapshot).map(with_lower_values), Selector { paths })
  }
}

fn QuirkyPages.elements(self, snapshot: SnapshotId) -> [Element] {
  @pages.snapshots[Int(u64(snapshot))]
}

fn with_lower_values(element: Element) -> Element {
  var lower = copy element
  for edit attribute in lower.attributes { attribute.value = attribute.value.lower_ascii() }
  lower
}
