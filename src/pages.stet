// What the library asks of its caller, who keeps the pages.

import ./selector { Attribute, Name, Position, Selector }

// The caller's own number for a snapshot of a page.
pub type SnapshotId = distinct u64

// The caller's own number for an element, which only has to be unique within its snapshot.
pub type ElementId = distinct u64

pub data Element {
  tag: Name,
  // All of them, including `id` and `class`.
  attributes: List<Attribute>,
  parent: ElementId?,
  position: Position,
  // What's written directly in it, and not in its children: the pieces joined, each run of HTML
  // white space made one space, and the ends trimmed.
  text: Text = "",
}

// The caller's snapshots, which mustn't change during a search.
pub port Pages {
  // Describes an element, or returns none if the snapshot has no such element.
  element(snapshot: SnapshotId, element: ElementId) readonly -> Element?

  // Lists an element's child elements, in document order. It's only asked when text is on.
  children(snapshot: SnapshotId, element: ElementId) readonly -> List<ElementId>

  // Lists every element that the selector matches. Any order works, but document order is fastest.
  matches(snapshot: SnapshotId, selector: Selector) readonly -> List<ElementId>
}

// The elements to pick out in one snapshot. If there are none, nothing may match there.
pub data Target { snapshot: SnapshotId, elements: List<ElementId> }

// One element of one snapshot.
pub data Place { snapshot: SnapshotId, element: ElementId }

// Whether the caller says that the selector matches each target's elements, and no others.
pub fn is_exact(selector: Selector, targets: [Target]) -> Bool {
  for target in targets {
    matched = Pages.matches(target.snapshot, selector)
    if Set.of(matched) != Set.of(target.elements) { return false }
  }

  true
}

pub spec fn same_elements(a: [ElementId], b: [ElementId]) -> Bool {
  (every element in a { b.has(element) }) and (every element in b { a.has(element) })
}
