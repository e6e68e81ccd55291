// Remembers what the caller has said about elements, so that each is asked about only once, and
// numbers their clues for the search.

import ./clues { CluePolicy, MarkupClues, Quotable, clues_of, counts_as_huge }
import ./pages { ElementId, Pages, Place, SnapshotId }
import ./problem { Problem }
import ./selector { Clue, Selector, is_from_text }
import ./typing { is_private }

// A clue's number in a Survey. The search compares these, and not the text.
pub type ClueId = distinct Int

// What the search knows of one element.
pub data Profile {
  // Contained texts are in the order of the page.
  clues: List<ClueId>,
  // Its place, if it may contain texts that `clues` leaves out. `Survey.locate` finds those.
  unread: Place? = none,
}

// The profile of an element, then that of its parent, and so on up to the root. An index into this
// is called a level.
pub type Lineage = List<Frozen<Profile>>

type Node {
  place: Place,
  // This has no clue from text.
  profile: Frozen<Profile>,
  is_typed_in: Bool,
  typed: List<Clue>,
  // An ancestor may still make this private. It's none with text off.
  text: Quotable?,
  is_private: Bool,
  parent: ElementId?,
}

fn Node.profile_with(self, more: [ClueId], is_unread: Bool) -> Frozen<Profile> {
  if more.is_empty() and not is_unread { return @profile }
  Frozen.of(Profile { clues: @profile.clues + more, unread: if is_unread { @place } else { none } })
}

// A banned clue never gets a number, so the search has no way to mention one.
pub type Survey {
  pub readonly policy: CluePolicy,
  clues: Set<Clue> = Set(),
  nodes: Map<Place, Node> = Map(),
  children: Map<Place, Frozen<List<ElementId>>> = Map(),
  // For each contained text that has been located, all the elements that it matches.
  containers: Map<ClueId, Set<Place>> = Map(),
}
  claim every clue in @clues { @policy.allows_clue(clue) }

pub fn Survey.new(take policy: CluePolicy = CluePolicy {}) -> Survey { Survey { policy } }

pub fn Survey.clue(self, id: ClueId) -> read Clue {
  claim @policy.allows_clue(result)

  @clues.key_at(Int(id))
}

// The lineage of a chosen element, which has the clues that a selector may use.
pub fn Survey.lineage(edit self, place: Place) -> Lineage {
  nodes = @nodes_to_root(place)
  var lineage = nodes.map(node => node.profile)
  if not @policy.use_text { return lineage }

  var is_large = false
  for level in first_plain_level(nodes)..nodes.size {
    node = nodes[level]
    var clues = List<Clue>()
    if node.text is some(text) { clues.push(:own_text(text)) }
    if not is_large and @contained_texts(node.place) is some(contained) {
      clues.append(contained)
    } else {
      is_large = true
    }

    lineage[level] = node.profile_with(@number(clues), is_unread: is_large)
  }

  lineage
}

// An element with more is no row or card, and would take many questions to read.
const max_descendants = 50

// Returns the clues from the texts inside an element that isn't private, in the order of the page.
// Returns none if it's too large to give any.
fn Survey.contained_texts(edit self, place: Place) -> List<Clue>? {
  claim if succeeds and result is some(clues) {
    every clue in clues { not counts_as_huge(clue) }
  }

  var clues = List<Clue>(), descendants = 0
  var waiting: List<(ElementId, Bool)> = [(place.element, false)]
  while waiting.pop() is some((element, has_private_parent)) {
    node = @node(Place { ..place, element })
    is_hidden = has_private_parent or node.is_private
    if element != place.element and not is_hidden and node.text is some(text) {
      clues.push(:contained_text(text))
    }

    children = @children_of(node.place)
    descendants += children.size
    if descendants > max_descendants { return none }
    for child in reverse children { waiting.push((child, is_hidden)) }
  }

  clues
}

fn Survey.children_of(edit self, place: Place) -> Frozen<List<ElementId>> {
  @children.get_or_insert_by(place, () => Frozen.of(Pages.children(place.snapshot, place.element)))
}

// Learns which elements a contained text matches. It matches those of any size, so one question for
// each snapshot is far cheaper than reading them.
pub fn Survey.locate(edit self, id: ClueId, snapshots: [SnapshotId]) {
  if @containers.has(id) { return }

  var places = Set<Place>()
  for snapshot in snapshots {
    for element in Pages.matches(snapshot, Selector.of_clue(@clue(id))) {
      places.add(Place { snapshot, element })
    }
  }

  @containers[id] = places
}

// The contained texts that an element gives.
pub fn Survey.contained_ids(self, profile: Profile) -> List<ClueId> {
  profile.clues.filter(id => @clue(id) is :contained_text(_))
}

pub fn Survey.is_true_of(self, id: ClueId, profile: Profile) -> Bool {
  profile.clues.has(id)
    or (profile.unread is some(place) and @containers.get(id) is some(places) and places.has(place))
}

// The lineage of an unwanted match. A radio button's `[value="on"]` also matches a text field that
// holds "on", and a search that didn't know it would try every other clue in turn.
pub fn Survey.rival_lineage(edit self, place: Place) -> Lineage {
  @nodes_to_root(place).map(node => {
    var others = copy node.typed
    if node.text is some(text) { others.push(:own_text(text)) }
    ids = others.filter_map(clue => @clues.position(clue)).map(at => ClueId(at))
    node.profile_with(ids, is_unread: @policy.use_text)
  })
}

// Which parts of an element may hold what someone typed.
pub data Privacy { place: Place, has_typed_value: Bool, has_private_text: Bool }

// Returns that of an element, then that of its parent, and so on up to the root.
pub fn Survey.privacy_to_root(edit self, place: Place) -> List<Privacy> {
  require @policy.use_text

  nodes = @nodes_to_root(place)
  first_plain = first_plain_level(nodes)
  List.filled_by(nodes.size, level => Privacy {
    place: nodes[level].place,
    has_typed_value: nodes[level].is_typed_in,
    has_private_text: level < first_plain,
  })
}

// Whatever is inside a private element is private too, so the texts below this level all are.
fn first_plain_level(nodes_to_root: [Node]) -> Size {
  outermost = nodes_to_root.find_last_where(node => node.is_private) else return 0
  outermost + 1
}

fn Survey.nodes_to_root(edit self, place: Place) -> List<Node> {
  var nodes = List<Node>(), visited = Set<ElementId>(), next: ElementId? = place.element
  while next is some(element) {
    ancestor = Place { snapshot: place.snapshot, element }
    if not visited.add(element) { fail Problem.parent_cycle(ancestor) }

    node = @node(ancestor)
    next = node.parent
    nodes.push(node)
  }

  nodes
}

// Returns the element at this level of a lineage that has been asked for.
pub fn Survey.ancestor(self, place: Place, level: Size) -> ElementId {
  var element = place.element
  for _ in 0..level {
    element =
      @nodes.get(Place { ..place, element })?.parent else panic("the level is in the lineage")
  }

  element
}

fn Survey.node(edit self, place: Place) -> Node {
  if @nodes.get(place) is some(known) { return known }

  element = Pages.element(place.snapshot, place.element) else fail Problem.unknown_element(place)
  text = if @policy.use_text { Quotable.of(element.text) } else { none }
  hides_text = @policy.use_text and is_private(element)
  parent = element.parent
  MarkupClues { usable, is_typed_in, typed } = clues_of(element)
  profile = Frozen.of(Profile { clues: @number(usable) })
  node = Node { place, profile, is_typed_in, typed, text, is_private: hides_text, parent }
  @nodes[place] = node
  node
}

// Returns the number of each clue that isn't marked, in order and without repeats.
fn Survey.number(edit self, clues: [Clue]) -> List<ClueId> {
  proved require every clue in clues {
    not counts_as_huge(clue) and (@policy.use_text or not is_from_text(clue))
  }

  var ids = Set<ClueId>()
  for clue in clues {
    if @policy.unstable.forbids(clue) { continue }
    @clues.add(clue)
    ids.add(ClueId(@clues.position(clue) else panic("the clue was just added")))
  }

  ids.into_list()
}
