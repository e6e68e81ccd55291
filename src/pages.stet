// What the library asks of its caller, who keeps the pages.

import ./selector { Attribute, Name, Position, Selector }

// The caller's own number for a snapshot of a page.
pub type SnapshotId = distinct u64

// The caller's own number for an element, which only has to be unique within its snapshot.
pub type ElementId = distinct u64

pub data Element {
  tag: Name,
  // All of them, including `id` and `class`.
  attributes: List<Attribute>,
  parent: ElementId?,
  position: Position,
}

// The caller's snapshots, which mustn't change during a search.
pub port Pages {
  // Describes an element, or returns none if the snapshot has no such element.
  element(snapshot: SnapshotId, element: ElementId) readonly -> Element?

  // Lists every element that the selector matches. Any order works, but document order is fastest.
  matches(snapshot: SnapshotId, selector: Selector) readonly -> List<ElementId>
}

// The elements to pick out in one snapshot. If there are none, nothing may match there.
pub data Target { snapshot: SnapshotId, elements: List<ElementId> }

// One element of one snapshot.
pub data Place { snapshot: SnapshotId, element: ElementId }
