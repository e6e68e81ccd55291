// Pages for tests, with a plain matcher that shares nothing with the library's.

import random
import ./pages { Element, ElementId, Pages, SnapshotId, Target }
import ./selector { Attribute, Clue, Selector, Step }

// An element's id is its index in its snapshot.
pub data FakePages { snapshots: List<List<Element>>, targets: List<Target> }

// Reads a snapshot from each outline. A line is an element, indented one space more than its
// parent, as in `button .primary #pay type=submit required`. Its text comes after a `|`, and a
// final `<-` chooses it.
pub fn FakePages.new(outlines: [Str]) -> FakePages {
  var pages = FakePages { snapshots: [], targets: [] }
  for snapshot, outline in outlines {
    var elements = List<Element>(), chosen = List<ElementId>(), open = List<ElementId>()
    for at, line in outline.lines() {
      open.truncate(line.size - line.trim_start().size)
      parent: ElementId? = open.last()
      (markup, text) = line.trim_suffix("<-").cut('|')
      words = markup.words().list()
      position = elements.count(element => element.parent == parent) + 1
      elements.push(Element {
        tag: words[0],
        attributes: attributes(words[1..]),
        parent,
        position,
        text: (text else "").trim(),
      })

      open.push(ElementId(u64(at)))
      if line.ends_with("<-") { chosen.push(ElementId(u64(at))) }
    }

    pages.snapshots.push(elements)
    pages.targets.push(Target { snapshot: SnapshotId(u64(snapshot)), elements: chosen })
  }

  pages
}

fn attributes(words: [Str]) -> List<Attribute> {
  var all = words.filter(word => not word.starts_with(".")).map(word => {
    if word.strip_prefix("#") is some(id) { return Attribute { name: "id", value: id } }
    (name, value) = word.cut('=')
    Attribute { name, value: value else "" }
  })

  classes = words.filter_map(word => word.strip_prefix("."))
  if not classes.is_empty() {
    all.push(Attribute { name: "class", value: classes.join(" ") })
  }

  all
}

// Makes up an outline from so few words that its elements are often hard to tell apart. Unlike a
// made-up site, it may nest to any depth.
pub fn random_outline(edit rng: random.Rng, size: Int) -> Text {
  var lines = List<Text>(), depth = 0
  for at in 0..size {
    depth = if at == 0 { 0 } else { max(1, depth + 1 - [0, 0, 1, 1, 2][rng.below(5)]) }
    var line = " ".repeat(depth) + ["div", "p"][rng.below(2)]
    for word in [" .a", " .b", " .active", " name=x"] {
      if rng.below(4) == 0 { line.add(word) }
    }

    lines.push(line)
  }

  lines.join("\n")
}

pub FakePages is Pages {
  fn element(self, snapshot: SnapshotId, element: ElementId) -> Element? {
    (try @snapshots.get(Int(u64(snapshot)))).get(Int(u64(element)))
  }

  fn children(self, snapshot: SnapshotId, element: ElementId) -> List<ElementId> {
    children_in(@snapshots[Int(u64(snapshot))], element)
  }

  fn matches(self, snapshot: SnapshotId, selector: Selector) -> List<ElementId> {
    select_all(@snapshots[Int(u64(snapshot))], selector)
  }
}

pub fn children_in(elements: [Element], parent: ElementId) -> List<ElementId> {
  var children = List<ElementId>()
  for at, element in elements {
    if element.parent == parent { children.push(ElementId(u64(at))) }
  }

  children
}

pub fn select_all(elements: [Element], selector: Selector) -> List<ElementId> {
  var found = List<ElementId>()
  for at in 0..elements.size {
    id = ElementId(u64(at))
    if selector.paths.any(path => ends_at(path.steps, id, elements)) { found.push(id) }
  }

  found
}

fn ends_at(steps: [Step], id: ElementId, elements: [Element]) -> Bool {
  last = steps[steps.size - 1]
  if not last.clues.all(clue => is_true_of(clue, id, elements)) { return false }
  if steps.size == 1 { return true }

  var next = elements[Int(u64(id))].parent
  while next is some(ancestor) {
    if ends_at(steps[..steps.size - 1], ancestor, elements) { return true }
    next = if last.is_child { none } else { elements[Int(u64(ancestor))].parent }
  }

  false
}

fn is_true_of(clue: Clue, id: ElementId, elements: [Element]) -> Bool {
  element = elements[Int(u64(id))]
  match clue {
    :tag(name) => element.tag == name
    :class(name) =>
      element.attributes.any(own => own.name == "class" and own.value.words().has(name))
    :attribute(attribute) => element.attributes.has(attribute)
    :has_attribute(name) => element.attributes.any(own => own.name == name)
    :root => element.parent is none
    :position(position) => element.position == position
    :own_text(text) => element.text == text
    :contained_text(text) => children_in(elements, id).any(child => {
      elements[Int(u64(child))].text == text or is_true_of(clue, child, elements)
    })
  }
}
