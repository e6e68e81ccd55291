// Which parts of a page may hold what someone typed. That may be a password, and it's gone when the
// test is replayed.

import ./pages { Element }
import ./selector { Clue }

const fixed_value_types: List<Text> = ["radio", "checkbox", "submit", "button", "reset"]

// Whether it's a typed-in field, whose `value` is whatever was last typed.
pub fn is_typed_into(element: Element) -> Bool {
  claim result == is_typed_in_field(element)

  is_input = element.tag.equals_no_case_ascii("input")
  var has_type = false
  for attribute in element.attributes {
    if not attribute.name.equals_no_case_ascii("type") { continue }

    has_type = true
    is_fixed = fixed_value_types.any(fixed => attribute.value.equals_no_case_ascii(fixed))
    if attribute.value.equals_no_case_ascii("password") or (is_input and not is_fixed) {
      return true
    }
  }

  element.tag.equals_no_case_ascii("textarea") or (is_input and not has_type)
}

// What the rules mean by a typed-in field. Keep this apart from the code that it judges.
pub spec fn is_typed_in_field(element: Element) -> Bool {
  is_input = element.tag.equals_no_case_ascii("input")
  element.tag.equals_no_case_ascii("textarea")
    or (is_input and every own in element.attributes { not own.name.equals_no_case_ascii("type") })
    or any own in element.attributes {
      own.name.equals_no_case_ascii("type")
        and (own.value.equals_no_case_ascii("password")
          or (is_input and not has_fixed_value(own.value)))
    }
}

spec fn has_fixed_value(input_type: Str) -> Bool {
  input_type.equals_no_case_ascii("radio")
    or input_type.equals_no_case_ascii("checkbox")
    or input_type.equals_no_case_ascii("submit")
    or input_type.equals_no_case_ascii("button")
    or input_type.equals_no_case_ascii("reset")
}

// Whether the clue is `[value]` or `[value="…"]`.
pub fn names_value(clue: Clue) -> Bool {
  match clue {
    :attribute(attribute) => attribute.name.equals_no_case_ascii("value")
    :has_attribute(name) => name.equals_no_case_ascii("value")
    else => false
  }
}

// The same, for claims. Keep this apart from the code that it judges.
pub spec fn is_about_value(clue: Clue) -> Bool {
  (clue is :attribute(attribute) and attribute.name.equals_no_case_ascii("value"))
    or (clue is :has_attribute(name) and name.equals_no_case_ascii("value"))
}

const private_tags: List<Text> = ["textarea", "script", "style"]

// Whether its text, and that of everything inside it, may be code or what someone typed.
pub fn is_private(element: Element) -> Bool {
  private_tags.any(tag => element.tag.equals_no_case_ascii(tag))
    or element.attributes.any(attribute => attribute.name.equals_no_case_ascii("contenteditable"))
}
