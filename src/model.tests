// The rules in README.md and NOTES.md, in the plainest form that a test can run. Nothing here calls
// the library.

import ./fake_pages { FakePages, children_in, select_all }
import ./pages { Element, ElementId, Place, SnapshotId }
import ./selector { Clue, Path, Selector, Step }
import ./unstable { Unstable }

pub fn clues_in(selector: Selector) -> List<Clue> {
  selector.paths.flat_map(path => path.steps).flat_map(step => step.clues)
}

pub fn is_marked(clue: Clue, unstable: Unstable) -> Bool {
  (attribute_name(clue) is some(name) and is_listed(name, unstable.attributes))
    or (clue is :class(class) and is_listed(class, unstable.classes))
    or (text_of(clue) is some(text) and is_listed(text, unstable.texts))
}

pub fn text_of(clue: Clue) -> Str? {
  match clue {
    :own_text(text) | :contained_text(text) => text
    else => none
  }
}

fn attribute_name(clue: Clue) -> Str? {
  match clue {
    :attribute(attribute) => attribute.name
    :has_attribute(name) => name
    :class(_) => "class"
    :tag(_) | :root | :position(_) | :own_text(_) | :contained_text(_) => none
  }
}

fn is_listed(name: Str, marks: [Text]) -> Bool {
  lower = name.lower_ascii()
  spellings = [lower] + List.filled_by(lower.size + 1, size => "{lower.first_bytes(size)}*")
  marks.any(mark => spellings.has(mark.lower_ascii()))
}

pub fn is_same_clue(a: Clue, b: Clue) -> Bool {
  is_presence = a is :has_attribute(_) or b is :has_attribute(_)
  are_texts = text_of(a) is not none and text_of(b) is not none
  a == b or are_texts or (is_presence and attribute_name(a) == attribute_name(b))
}

// Whether some selector of the allowed clues is exact.
pub fn has_selector(pages: FakePages, is_allowed: fn(Clue) -> Bool) -> Bool {
  chosen_places(pages).all(places => places.all(place => has_path_to(pages, place, is_allowed)))
}

// Whether some path matches this element and nothing unwanted, and matches in each snapshot that
// has the most chosen elements.
pub fn has_path_to(pages: FakePages, place: Place, is_allowed: fn(Clue) -> Bool) -> Bool {
  others = fullest_snapshots(pages).filter(places => not places.has(place))
  combinations([[place]] + others).any(together => {
    // Any of them may give the clues, but which one only matters if some element is large.
    has_large = pages.snapshots.any(elements => elements.size > 51)
    together.first_items(if has_large { together.size } else { 1 }).any(giver => {
      places = [giver] + together.filter(other => other != giver)
      fullest_paths(pages, places, is_allowed).any(path => matches_only_chosen(pages, path))
    })
  })
}

pub fn fullest_snapshots(pages: FakePages) -> List<List<Place>> {
  chosen = chosen_places(pages)
  chosen.filter(places => chosen.all(others => others.size <= places.size))
}

pub fn chosen_places(pages: FakePages) -> List<List<Place>> {
  pages.targets.map(target => {
    target.elements.map(element => Place { snapshot: target.snapshot, element })
  })
}

// Returns all that can be said of these elements together, for each way to pair up their ancestors.
// Any other path that matches them all has only some of the clues of one of these.
fn fullest_paths(pages: FakePages, places: [Place], is_allowed: fn(Clue) -> Bool) -> List<Path> {
  clues = clues_at(pages, places[0]).filter(clue => {
    is_allowed(clue) and places.all(place => may_rely_on(pages, place, clue))
  })

  if clues.all(clue => clue is :contained_text(_)) { return [] }

  var paths: List<Path> = [Path { steps: [Step { clues }] }]
  lineages = places.map(place => ancestors(pages, place))
  for above in combinations(lineages) {
    step = Step { clues, is_child: above == lineages.map(lineage => lineage[0]) }
    for path in fullest_paths(pages, above, is_allowed) {
      paths.push(Path { steps: path.steps + [step] })
    }
  }

  paths
}

fn may_rely_on(pages: FakePages, place: Place, clue: Clue) -> Bool {
  if clue is :contained_text(text) and not is_private(pages, place) {
    inside = descendants(pages, place)
    if inside.size > 50 {
      return inside.any(below => element_at(pages, below).text == text)
    }
  }

  clues_at(pages, place).has(clue)
}

// Returns each way to pick one place from each list.
fn combinations(lists: [List<Place>]) -> List<List<Place>> {
  var picks: List<List<Place>> = [[]]
  for list in lists {
    picks = picks.flat_map(pick => list.map(place => pick + [place]))
  }

  picks
}

fn matches_only_chosen(pages: FakePages, path: Path) -> Bool {
  chosen = chosen_places(pages).flat_map(places => places)
  matched_places(pages, path).all(place => chosen.has(place))
}

pub fn matched_places(pages: FakePages, path: Path) -> List<Place> {
  pages.targets.flat_map(target => {
    select_all(pages.snapshots[Int(u64(target.snapshot))], Selector { paths: [path] })
      .map(element => Place { snapshot: target.snapshot, element })
  })
}

pub fn element_at(pages: FakePages, place: Place) -> read Element {
  pages.snapshots[Int(u64(place.snapshot))][Int(u64(place.element))]
}

// The nearest comes first.
pub fn ancestors(pages: FakePages, place: Place) -> List<Place> {
  parent = Place { ..place, element: element_at(pages, place).parent else return [] }
  [parent] + ancestors(pages, parent)
}

fn descendants(pages: FakePages, place: Place) -> List<Place> {
  children_in(pages.snapshots[Int(u64(place.snapshot))], place.element).flat_map(element => {
    child = Place { ..place, element }
    [child] + descendants(pages, child)
  })
}

fn is_private(pages: FakePages, place: Place) -> Bool {
  element = element_at(pages, place)
  element.tag.lower_ascii() is "textarea" | "script" | "style"
    or element.attributes.any(attribute => attribute.name.lower_ascii() == "contenteditable")
    or (element.parent is some(parent) and is_private(pages, Place { ..place, element: parent }))
}

fn public_text(pages: FakePages, place: Place) -> Text? {
  text = element_at(pages, place).text
  if text.is_empty() or is_private(pages, place) { none } else { text }
}

fn markup_clues(element: Element) -> List<Clue> {
  var clues: List<Clue> = [:tag(element.tag), :position(element.position)]
  if element.parent is none { clues.push(:root) }
  for attribute in element.attributes {
    match attribute.name {
      "class" => clues.append(attribute.value.words().map(name => Clue.class(name)))
      "id" => clues.push(:attribute(attribute))
      else => clues.append([:attribute(attribute), :has_attribute(attribute.name)])
    }
  }

  clues
}

pub fn clues_at(pages: FakePages, place: Place) -> List<Clue> {
  var clues = markup_clues(emptied(element_at(pages, place)))
  if public_text(pages, place) is some(text) { clues.push(:own_text(text)) }
  inside = descendants(pages, place)
  for below in inside {
    if inside.size <= 50 and public_text(pages, below) is some(text) {
      clues.push_unique(:contained_text(text))
    }
  }

  clues.filter(is_short_and_writable)
}

fn is_short_and_writable(clue: Clue) -> Bool {
  match clue {
    :own_text(text) | :contained_text(text) => text.size <= 200 and not text.has(0)
    :class(name) => name.size <= 200
    :attribute(attribute) => attribute.value.size <= 200
    else => true
  }
}

// Returns every clue that matches the element, even those that no selector may have.
pub fn all_true_of(pages: FakePages, place: Place) -> List<Clue> {
  element = element_at(pages, place)
  contained =
    descendants(pages, place).map(below => Clue.contained_text(element_at(pages, below).text))
  clues = markup_clues(element) + [Clue.own_text(element.text)] + contained
  clues.filter(clue => not (text_of(clue) is some(text) and (text.is_empty() or text.has(0))))
}

// Whether a previous selector is exact and breaks no rule, leaving aside that position comes last.
pub fn may_keep(pages: FakePages, selector: Selector, unstable: Unstable, use_text: Bool) -> Bool {
  replayed = before_typing(pages)
  matches_chosen(pages, selector)
    and matches_chosen(replayed, selector)
    and selector.paths.all(path => {
      matched_places(pages, path).is_empty() == matched_places(replayed, path).is_empty()
    })
    and clues_in(selector).all(clue => {
      not is_marked(clue, unstable)
        and is_short_and_writable(clue)
        and (use_text or text_of(clue) is none)
    })
}

pub fn matches_chosen(pages: FakePages, selector: Selector) -> Bool {
  pages.targets.all(target => {
    select_all(pages.snapshots[Int(u64(target.snapshot))], selector) == target.elements
  })
}

// Returns the pages as a test finds them when it's replayed, before anything has been typed.
pub fn before_typing(pages: FakePages) -> FakePages {
  var snapshots = pages.snapshots.map(elements => elements.map(emptied))
  for snapshot, edit elements in snapshots {
    for at, edit element in elements {
      place = Place { snapshot: SnapshotId(u64(snapshot)), element: ElementId(u64(at)) }
      if is_private(pages, place) { element.text = "" }
    }
  }

  FakePages { ..pages, snapshots }
}

fn emptied(element: Element) -> Element {
  types = element.attributes
    .filter(attribute => attribute.name.lower_ascii() == "type")
    .map(attribute => attribute.value.lower_ascii())
  is_pressed = not types.is_empty()
    and types.all(own => own is "radio" | "checkbox" | "submit" | "button" | "reset")
  tag = element.tag.lower_ascii()

  var empty = copy element
  if tag == "textarea" or (tag == "input" and not is_pressed) or types.has("password") {
    empty.attributes.retain(attribute => attribute.name.lower_ascii() != "value")
  }

  empty
}
