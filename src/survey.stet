// Remembers what the caller has said about elements, so that each is asked about only once.

import ./pages { Element, ElementId, Pages, Place, SnapshotId }
import ./problem { Problem }
import ./selector { Attribute, Clue, Selector, fits_length_limit, html_spaces, is_from_text }
import ./texts { Quotable, is_private, max_text_bytes }
import ./unstable { Unstable }

// A clue's number in a Survey. The search compares these, and not the text.
pub type ClueId = distinct Int

// What the search knows of one element.
pub data Profile {
  // Contained texts are in the order of the page.
  clues: List<ClueId>,
  // Its place, if it may contain texts that `clues` leaves out. `Survey.locate` finds those.
  unread: Place? = none,
}

// The profile of an element, then that of its parent, and so on up to the root. An index into this
// is called a level.
pub type Lineage = List<Frozen<Profile>>

type Node {
  place: Place,
  // This has no clue from text.
  profile: Frozen<Profile>,
  is_typed_in: Bool,
  // What a typed-in field's value makes it match, though it's no clue to the field.
  typed: List<Clue>,
  // An ancestor may still make this private. It's none with text off.
  text: Quotable?,
  is_private: Bool,
  parent: ElementId?,
}

fn Node.profile_with(self, more: [ClueId], is_unread: Bool) -> Frozen<Profile> {
  if more.is_empty() and not is_unread { return @profile }
  Frozen.of(Profile { clues: @profile.clues + more, unread: if is_unread { @place } else { none } })
}

// A forbidden clue never gets a number, so the search has no way to mention one.
pub type Survey {
  pub readonly unstable: Unstable,
  pub readonly use_text: Bool,
  clues: Set<Clue> = Set(),
  nodes: Map<Place, Node> = Map(),
  children: Map<Place, Frozen<List<ElementId>>> = Map(),
  // For each contained text that has been located, all the elements that it matches.
  containers: Map<ClueId, Set<Place>> = Map(),
}
  claim every clue in @clues { not @unstable.marks(clue) and fits_length_limit(clue) }
  claim every clue in @clues { @use_text or not is_from_text(clue) }

pub fn Survey.new(unstable: Unstable, use_text: Bool = false) -> Survey {
  Survey { unstable, use_text }
}

pub fn Survey.clue(self, id: ClueId) -> read Clue {
  claim not @unstable.marks(result) and fits_length_limit(result)
  claim @use_text or not is_from_text(result)

  @clues.key_at(Int(id))
}

// The lineage of a chosen element, which has the clues that a selector may use.
pub fn Survey.lineage(edit self, place: Place) -> Lineage {
  nodes = @nodes_to_root(place)
  var lineage = nodes.map(node => node.profile)
  if not @use_text { return lineage }

  last_private = nodes.find_last_where(node => node.is_private) else -1
  var is_large = false
  for level in last_private + 1..nodes.size {
    node = nodes[level]
    var clues = List<Clue>()
    if node.text is some(text) { clues.push(:own_text(text)) }
    if not is_large and @contained_texts(node.place) is some(contained) {
      clues.append(contained)
    } else {
      is_large = true
    }

    lineage[level] = node.profile_with(@number(clues), is_unread: is_large)
  }

  lineage
}

// An element with more is no row or card, and would take many questions to read.
const max_descendants = 50

// Returns the clues from the texts inside an element that isn't private, in the order of the page.
// Returns none if it's too large to give any.
fn Survey.contained_texts(edit self, place: Place) -> List<Clue>? {
  claim if succeeds and result is some(clues) {
    every clue in clues { fits_length_limit(clue) }
  }

  var clues = List<Clue>(), descendants = 0
  var waiting: List<(ElementId, Bool)> = [(place.element, false)]
  while waiting.pop() is some((element, has_private_parent)) {
    node = @node(Place { ..place, element })
    is_hidden = has_private_parent or node.is_private
    if element != place.element and not is_hidden and node.text is some(text) {
      clues.push(:contained_text(text))
    }

    children = @children_of(node.place)
    descendants += children.size
    if descendants > max_descendants { return none }
    for child in reverse children { waiting.push((child, is_hidden)) }
  }

  clues
}

fn Survey.children_of(edit self, place: Place) -> Frozen<List<ElementId>> {
  @children.get_or_insert_by(place, () => Frozen.of(Pages.children(place.snapshot, place.element)))
}

// Learns which elements a contained text matches. It matches those of any size, so one question for
// each snapshot is far cheaper than reading them.
pub fn Survey.locate(edit self, id: ClueId, snapshots: [SnapshotId]) {
  if @containers.has(id) { return }

  var places = Set<Place>()
  for snapshot in snapshots {
    for element in Pages.matches(snapshot, Selector.of_clue(@clue(id))) {
      places.add(Place { snapshot, element })
    }
  }

  @containers[id] = places
}

// The contained texts that an element gives.
pub fn Survey.contained_ids(self, profile: Profile) -> List<ClueId> {
  profile.clues.filter(id => @clue(id) is :contained_text(_))
}

pub fn Survey.is_true_of(self, id: ClueId, profile: Profile) -> Bool {
  profile.clues.has(id)
    or (profile.unread is some(place) and @containers.get(id) is some(places) and places.has(place))
}

// The lineage of an unwanted match. A radio button's `[value="on"]` also matches a text field that
// holds "on", and a search that didn't know it would try every other clue in turn.
pub fn Survey.rival_lineage(edit self, place: Place) -> Lineage {
  @nodes_to_root(place).map(node => {
    var others = copy node.typed
    if node.text is some(text) { others.push(:own_text(text)) }
    ids = others.filter_map(clue => @clues.position(clue)).map(at => ClueId(at))
    node.profile_with(ids, is_unread: @use_text)
  })
}

// Which parts of an element may hold what someone typed.
pub data Privacy { place: Place, has_typed_value: Bool, has_private_text: Bool }

// Returns that of an element, then that of its parent, and so on up to the root.
pub fn Survey.privacy_to_root(edit self, place: Place) -> List<Privacy> {
  require @use_text

  nodes = @nodes_to_root(place)
  last_private = nodes.find_last_where(node => node.is_private) else -1
  List.filled_by(nodes.size, level => Privacy {
    place: nodes[level].place,
    has_typed_value: nodes[level].is_typed_in,
    has_private_text: level <= last_private,
  })
}

fn Survey.nodes_to_root(edit self, place: Place) -> List<Node> {
  var nodes = List<Node>(), visited = Set<ElementId>(), next: ElementId? = place.element
  while next is some(element) {
    ancestor = Place { snapshot: place.snapshot, element }
    if not visited.add(element) { fail Problem.parent_cycle(ancestor) }

    node = @node(ancestor)
    next = node.parent
    nodes.push(node)
  }

  nodes
}

// Returns the element at this level of a lineage that has been asked for.
pub fn Survey.ancestor(self, place: Place, level: Size) -> ElementId {
  var element = place.element
  for _ in 0..level {
    element =
      @nodes.get(Place { ..place, element })?.parent else panic("the level is in the lineage")
  }

  element
}

fn Survey.node(edit self, place: Place) -> Node {
  if @nodes.get(place) is some(known) { return known }

  element = Pages.element(place.snapshot, place.element) else fail Problem.unknown_element(place)
  is_typed_in = is_typed_into(element)
  node = Node {
    place,
    profile: Frozen.of(Profile { clues: @number(clues_of(element)) }),
    is_typed_in,
    typed: if is_typed_in { value_clues_of(element) } else { [] },
    text: if @use_text { Quotable.of(element.text) } else { none },
    is_private: @use_text and is_private(element),
    parent: element.parent,
  }

  @nodes[place] = node
  node
}

// Returns the number of each clue that isn't forbidden, in order and without repeats.
fn Survey.number(edit self, clues: [Clue]) -> List<ClueId> {
  proved require every clue in clues {
    fits_length_limit(clue) and (@use_text or not is_from_text(clue))
  }

  var ids = Set<ClueId>()
  for clue in clues {
    if @unstable.forbids(clue) { continue }
    @clues.add(clue)
    ids.add(ClueId(@clues.position(clue) else panic("the clue was just added")))
  }

  ids.into_list()
}

fn clues_of(element: Element) -> List<Clue> {
  claim every clue in result { fits_length_limit(clue) and not is_from_text(clue) }
  claim if is_typed_in_field(element) {
    every clue in result { not is_about_value(clue) }
  }

  var clues = List<Clue>()
  if not element.tag.has(0) { clues.push(:tag(element.tag)) }  // CSS has no way to write a NUL.
  clues.push(:position(element.position))
  if element.parent is none { clues.push(:root) }

  is_typed_in = is_typed_into(element)
  for attribute in element.attributes {
    // It may be a password, and the field is empty when the test is replayed.
    if is_typed_in and attribute.name.equals_no_case_ascii("value") { continue }
    clues.append(attribute_clues(attribute))
  }

  clues
}

fn value_clues_of(element: Element) -> List<Clue> {
  element.attributes
    .filter(attribute => attribute.name.equals_no_case_ascii("value"))
    .flat_map(attribute_clues)
}

// Nobody could read a selector with a longer class or value.
const max_value_bytes = 200

pub fn is_huge(clue: Clue) -> Bool {
  claim result != fits_length_limit(clue)

  match clue {
    :class(name) => name.size > max_value_bytes
    :attribute(attribute) => attribute.value.size > max_value_bytes
    :own_text(text) | :contained_text(text) => text.size > max_text_bytes
    :tag(_) | :has_attribute(_) | :root | :position(_) => false
  }
}

fn attribute_clues(attribute: Attribute) -> List<Clue> {
  claim every clue in result { fits_length_limit(clue) and not is_from_text(clue) }
  claim every clue in result {
    if is_about_value(clue) { attribute.name.equals_no_case_ascii("value") }
  }

  var clues = List<Clue>()
  if attribute.name.has(0) or attribute.value.has(0) { return clues }

  if attribute.name.equals_no_case_ascii("class") {
    for name in attribute.value.split_in(html_spaces) {
      if 0 < name.size <= max_value_bytes { clues.push(:class(name)) }
    }
  } else {
    if attribute.value.size <= max_value_bytes { clues.push(:attribute(attribute)) }

    // That an element has some id says nothing about what it is.
    if attribute.name != "id" { clues.push(:has_attribute(attribute.name)) }
  }

  clues
}

const fixed_value_types: List<Text> = ["radio", "checkbox", "submit", "button", "reset"]

fn is_typed_into(element: Element) -> Bool {
  claim result == is_typed_in_field(element)

  is_input = element.tag.equals_no_case_ascii("input")
  var has_type = false
  for attribute in element.attributes {
    if not attribute.name.equals_no_case_ascii("type") { continue }

    has_type = true
    is_fixed = fixed_value_types.any(fixed => attribute.value.equals_no_case_ascii(fixed))
    if attribute.value.equals_no_case_ascii("password") or (is_input and not is_fixed) {
      return true
    }
  }

  element.tag.equals_no_case_ascii("textarea") or (is_input and not has_type)
}

// What NOTES.md means by a typed-in field. Keep this apart from the code that it judges.
spec fn is_typed_in_field(element: Element) -> Bool {
  is_input = element.tag.equals_no_case_ascii("input")
  element.tag.equals_no_case_ascii("textarea")
    or (is_input and every own in element.attributes { not own.name.equals_no_case_ascii("type") })
    or any own in element.attributes {
      own.name.equals_no_case_ascii("type")
        and (own.value.equals_no_case_ascii("password")
          or (is_input and not has_fixed_value(own.value)))
    }
}

spec fn has_fixed_value(input_type: Str) -> Bool {
  input_type.equals_no_case_ascii("radio")
    or input_type.equals_no_case_ascii("checkbox")
    or input_type.equals_no_case_ascii("submit")
    or input_type.equals_no_case_ascii("button")
    or input_type.equals_no_case_ascii("reset")
}

pub spec fn is_about_value(clue: Clue) -> Bool {
  (clue is :attribute(attribute) and attribute.name.equals_no_case_ascii("value"))
    or (clue is :has_attribute(name) and name.equals_no_case_ascii("value"))
}
