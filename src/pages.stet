// What the library asks of its caller, who keeps the pages.

import ./selector { Attribute, Name, Position, Selector }

// The caller's own number for a snapshot of a page.
pub type SnapshotId = distinct u64

// The caller's own number for an element, which only has to be unique within its snapshot.
pub type ElementId = distinct u64

pub data Element {
  tag: Name,
  // All of them, including `id` and `class`.
  attributes: List<Attribute>,
  parent: ElementId?,
  position: Position,
}

// The caller's snapshots, which mustn't change during a search.
pub port Pages {
  // Describes an element, or returns none if the snapshot has no such element.
  element(snapshot: SnapshotId, element: ElementId) pure -> Element?

  // Lists every element that the selector matches. Any order works, but document order is fastest.
  matches(snapshot: SnapshotId, selector: Selector) pure -> List<ElementId>
}

// The elements to pick out in one snapshot. If there are none, nothing may match there.
pub data Target { snapshot: SnapshotId, elements: List<ElementId> }

// One element of one snapshot.
pub data Place { snapshot: SnapshotId, element: ElementId }

pub type PageError =
  // `Pages.element` doesn't know an element that was chosen, matched or named as a parent.
  | unknown_element(Place)
  // The element is its own ancestor.
  | parent_cycle(Place)

PageError is Shown {
  fn text(self) -> Text {
    match self {
      :unknown_element(place) =>
        "snapshot {u64(place.snapshot)} has no element {u64(place.element)}"
      :parent_cycle(place) =>
        "element {u64(place.element)} of snapshot {u64(place.snapshot)} is its own ancestor"
    }
  }
}
