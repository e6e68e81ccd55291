// What may be a clue.

import ./pages { Element }
import ./selector { Attribute, Clue, fits_length_limit, html_spaces, is_from_text }
import ./typing { is_about_value, is_typed_in_field, is_typed_into }

pub fn clues_of(element: Element) -> List<Clue> {
  claim every clue in result { fits_length_limit(clue) and not is_from_text(clue) }
  claim if is_typed_in_field(element) {
    every clue in result { not is_about_value(clue) }
  }

  var clues = List<Clue>()
  if not element.tag.has(0) { clues.push(:tag(element.tag)) }  // CSS has no way to write a NUL.
  clues.push(:position(element.position))
  if element.parent is none { clues.push(:root) }

  is_typed_in = is_typed_into(element)
  for attribute in element.attributes {
    // It may be a password, and the field is empty when the test is replayed.
    if is_typed_in and attribute.name.equals_no_case_ascii("value") { continue }
    clues.append(attribute_clues(attribute))
  }

  clues
}

pub fn value_clues_of(element: Element) -> List<Clue> {
  element.attributes
    .filter(attribute => attribute.name.equals_no_case_ascii("value"))
    .flat_map(attribute_clues)
}

// Nobody could read a selector with a longer class or value.
const max_value_bytes = 200

// Nobody could read a selector with a longer text.
pub const max_text_bytes = 200

// A text that a selector can hold. CSS has no way to write a NUL.
pub type Quotable = Text where 0 < it.size <= max_text_bytes and not it.has(0)

pub fn is_huge(clue: Clue) -> Bool {
  claim result != fits_length_limit(clue)

  match clue {
    :class(name) => name.size > max_value_bytes
    :attribute(attribute) => attribute.value.size > max_value_bytes
    :own_text(text) | :contained_text(text) => text.size > max_text_bytes
    :tag(_) | :has_attribute(_) | :root | :position(_) => false
  }
}

fn attribute_clues(attribute: Attribute) -> List<Clue> {
  claim every clue in result { fits_length_limit(clue) and not is_from_text(clue) }
  claim every clue in result {
    if is_about_value(clue) { attribute.name.equals_no_case_ascii("value") }
  }

  var clues = List<Clue>()
  if attribute.name.has(0) or attribute.value.has(0) { return clues }

  if attribute.name.equals_no_case_ascii("class") {
    for name in attribute.value.split_in(html_spaces) {
      if 0 < name.size <= max_value_bytes { clues.push(:class(name)) }
    }
  } else {
    if attribute.value.size <= max_value_bytes { clues.push(:attribute(attribute)) }

    // That an element has some id says nothing about what it is.
    if attribute.name != "id" { clues.push(:has_attribute(attribute.name)) }
  }

  clues
}
