import ./pages { Place, SnapshotId }

// Why no selector was returned.
pub type Problem =
  // No target has any elements.
  | nothing_chosen
  // Two targets name the same snapshot.
  | repeated_snapshot(SnapshotId)
  // `Pages.element` doesn't know an element that was chosen, matched or named as a parent.
  | unknown_element(Place)
  // The element is its own ancestor.
  | parent_cycle(Place)
  // No selector that this library makes is exact in every snapshot, even with position.
  | no_selector
  // None was found, but there may be one, since a search reached `Options.max_attempts`.
  | gave_up
  // `Pages.matches` accepted the paths of a selector, and then gave another answer for the whole.
  | inconsistent_matches

Problem is Shown {
  fn text(self) -> Text {
    match self {
      :nothing_chosen => "no element was chosen"
      :repeated_snapshot(snapshot) => "snapshot {u64(snapshot)} is in more than one target"
      :unknown_element(place) =>
        "snapshot {u64(place.snapshot)} has no element {u64(place.element)}"
      :parent_cycle(place) =>
        "element {u64(place.element)} of snapshot {u64(place.snapshot)} is its own ancestor"
      :no_selector => "no selector picks out the chosen elements in every snapshot"
      :gave_up => "no selector was found within max_attempts"
      :inconsistent_matches => "the caller's lists of matches contradict each other"
    }
  }
}
