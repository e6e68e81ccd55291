// The rules in NOTES.md, in the plainest form that a test can run. Nothing here calls the library.

import ./selector { Clue, Selector }
import ./unstable { Unstable }

pub fn clues_in(selector: Selector) -> List<Clue> {
  selector.paths.flat_map(path => path.steps).flat_map(step => step.clues)
}

pub fn is_marked(clue: Clue, unstable: Unstable) -> Bool {
  (attribute_name(clue) is some(name) and is_listed(name, unstable.attributes))
    or (clue is :class(class) and is_listed(class, unstable.classes))
}

fn attribute_name(clue: Clue) -> Str? {
  match clue {
    :attribute(attribute) => attribute.name
    :has_attribute(name) => name
    :class(_) => "class"
    :tag(_) | :root | :position(_) => none
  }
}

fn is_listed(name: Str, marks: [Text]) -> Bool {
  lower = name.lower_ascii()
  spellings = [lower] + List.filled_by(lower.size + 1, size => "{lower.first_bytes(size)}*")
  marks.any(mark => spellings.has(mark.lower_ascii()))
}

pub fn is_same_clue(a: Clue, b: Clue) -> Bool {
  is_presence = a is :has_attribute(_) or b is :has_attribute(_)
  a == b or (is_presence and attribute_name(a) == attribute_name(b))
}
