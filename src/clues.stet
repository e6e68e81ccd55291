// What may be a clue. `CluePolicy` bans some clues wherever they come from. Others are ruled out
// only on an element where someone may have typed them, as typing.stet defines.

import ./pages { Element }
import ./selector { Attribute, Clue, Name, Path, Selector, html_spaces, is_from_text }
import ./typing { is_about_value, is_typed_in_field, is_typed_into, names_value }
import ./unstable { Unstable }

// Which clues the selectors of one call may have, whether they're found or kept. Each has to be
// unmarked and not huge, and can be a text only on request.
pub data CluePolicy { unstable: Unstable = Unstable {}, use_text: Bool = false }

pub fn CluePolicy.bans(self, clue: Clue) -> Bool {
  claim result != @allows_clue(clue)

  @unstable.forbids(clue) or is_huge(clue) or (clue.is_text() and not @use_text)
}

// What the policy means. Keep this apart from the code that it judges.
pub spec fn CluePolicy.allows_clue(self, clue: Clue) -> Bool {
  not @unstable.marks(clue) and not counts_as_huge(clue) and (@use_text or not is_from_text(clue))
}

pub spec fn CluePolicy.allows_path(self, path: Path) -> Bool {
  every step in path.steps {
    every clue in step.clues { @allows_clue(clue) }
  }
}

pub spec fn CluePolicy.allows(self, selector: Selector) -> Bool {
  every path in selector.paths { @allows_path(path) }
}

// Nobody could read a selector with a longer class, value or text.
const max_clue_bytes = 200

pub fn is_huge(clue: Clue) -> Bool {
  claim result == counts_as_huge(clue)

  size = match clue {
    :class(name) => name.size
    :attribute(attribute) => attribute.value.size
    :own_text(text) | :contained_text(text) => text.size
    :tag(_) | :has_attribute(_) | :root | :position(_) => return false
  }

  size > max_clue_bytes
}

// What NOTES.md means by huge. Keep this apart from the code that it judges.
pub spec fn counts_as_huge(clue: Clue) -> Bool {
  match clue {
    :class(name) => name.size > 200
    :attribute(attribute) => attribute.value.size > 200
    :own_text(text) | :contained_text(text) => text.size > 200
    :tag(_) | :has_attribute(_) | :root | :position(_) => false
  }
}

pub spec fn has_nothing_huge(selector: Selector) -> Bool {
  every path in selector.paths {
    every step in path.steps {
      every clue in step.clues { not counts_as_huge(clue) }
    }
  }
}

// A text that may be a clue, unless it's private. CSS has no way to write a NUL.
pub type Quotable = Text where not it.is_empty() and not is_huge(:own_text(it)) and not it.has(0)

// The clues from an element's tag, position and attributes.
pub data MarkupClues {
  usable: List<Clue>,
  is_typed_in: Bool,
  // What a typed-in field's value makes it match, though it's no clue to the field.
  typed: List<Clue> = [],
}

pub fn clues_of(take element: Element) -> MarkupClues {
  claim every clue in result.usable { not counts_as_huge(clue) and not is_from_text(clue) }
  claim every clue in result.typed { not counts_as_huge(clue) and is_about_value(clue) }
  claim if is_typed_in_field(old element) {
    every clue in result.usable { not is_about_value(clue) }
  }

  is_typed_in = is_typed_into(element)
  var usable = all_markup_clues(element)
  usable.retain(clue => not is_huge(clue))
  if not is_typed_in { return MarkupClues { usable, is_typed_in } }

  typed = usable.filter(names_value)
  usable.retain(clue => not names_value(clue))
  MarkupClues { usable, is_typed_in, typed }
}

// Returns those that CSS can write, even the huge and the typed.
fn all_markup_clues(take element: Element) -> List<Clue> {
  claim every clue in result { not is_from_text(clue) }

  var clues = List<Clue>()
  if not element.tag.has(0) { clues.push(:tag(take element.tag)) }
  clues.push(:position(element.position))
  if element.parent is none { clues.push(:root) }
  for attribute in take element.attributes { clues.append(attribute_clues(attribute)) }
  clues
}

fn attribute_clues(take attribute: Attribute) -> List<Clue> {
  claim every clue in result { not is_from_text(clue) }
  claim every clue in result {
    if is_about_value(clue) { (old attribute).name.equals_no_case_ascii("value") }
  }

  if attribute.name.has(0) or attribute.value.has(0) { return [] }
  if attribute.name.equals_no_case_ascii("class") {
    return attribute.value.split_in(html_spaces).filter_map(word => Clue.class(try Name.of(word)))
  }

  // That an element has some id says nothing about what it is.
  if attribute.name == "id" { return [:attribute(attribute)] }

  presence = Clue.has_attribute(attribute.name)
  [:attribute(attribute), presence]
}
