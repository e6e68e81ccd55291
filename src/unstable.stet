// The attributes and classes that the caller has ruled out.

import ./selector { Clue, Path, Selector }

// What a selector must never use. Each entry is a whole name, or the start of one followed by `*`,
// as in `data-v-*`. The case of ASCII letters is ignored.
pub data Unstable {
  // Marking `id` or `class` rules out `#name` or `.name` too.
  attributes: List<Text> = [],
  classes: List<Text> = [],
}

pub fn Unstable.forbids(self, clue: Clue) -> Bool {
  // The other claims trust this function, so these say what the plainest mark has to do.
  claim if clue is :attribute(attribute) and @attributes.has(attribute.name) { result }
  claim if clue is :has_attribute(name) and @attributes.has(name) { result }
  claim if clue is :class(name) and (@classes.has(name) or @attributes.has("class")) { result }
  claim if @attributes.is_empty() and @classes.is_empty() { not result }

  match clue {
    :attribute(attribute) => is_marked(attribute.name, @attributes)
    :has_attribute(name) => is_marked(name, @attributes)
    :class(name) => is_marked("class", @attributes) or is_marked(name, @classes)
    :tag(_) | :root | :position(_) => false
  }
}

pub spec fn Unstable.allows_path(self, path: Path) -> Bool {
  every step in path.steps {
    every clue in step.clues { not @forbids(clue) }
  }
}

pub spec fn Unstable.allows(self, selector: Selector) -> Bool {
  every path in selector.paths { @allows_path(path) }
}

fn is_marked(name: Str, marks: [Text]) -> Bool { marks.any(mark => covers(mark, name)) }

fn covers(mark: Str, name: Str) -> Bool {
  prefix = mark.strip_suffix("*") else return name.equals_no_case_ascii(mark)
  name.size >= prefix.size and name.bytes[..prefix.size].equals_no_case_ascii(prefix)
}
