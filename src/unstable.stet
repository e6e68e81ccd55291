// The attributes, classes and texts that the caller has ruled out.

import ./selector { Clue, Path, Selector }

// What a selector must never use. Each entry is a whole name or text, or the start of one followed
// by `*`, as in `data-v-*`. The case of ASCII letters is ignored.
pub data Unstable {
  // Marking `id` or `class` rules out `#name` or `.name` too.
  attributes: List<Text> = [],
  classes: List<Text> = [],
  texts: List<Text> = [],
}

pub fn Unstable.forbids(self, clue: Clue) -> Bool {
  claim if clue is :attribute(attribute) and @attributes.has(attribute.name) { result }
  claim if clue is :has_attribute(name) and @attributes.has(name) { result }
  claim if clue is :class(name) and (@classes.has(name) or @attributes.has("class")) { result }
  claim if @attributes.is_empty() and @classes.is_empty() and @texts.is_empty() { not result }

  // It mustn't forbid more than was marked either, or position would be used too soon.
  claim result == @marks(clue)

  match clue {
    :attribute(attribute) => is_marked(attribute.name, @attributes)
      or attribute.classes().any(name => is_marked(name, @classes))
    :has_attribute(name) => is_marked(name, @attributes)
    :class(name) => is_marked("class", @attributes) or is_marked(name, @classes)
    :own_text(text) | :contained_text(text) => is_marked(text, @texts)
    :tag(_) | :root | :position(_) => false
  }
}

// What the marks mean. Keep this apart from the code that it judges.
pub spec fn Unstable.marks(self, clue: Clue) -> Bool {
  match clue {
    :attribute(attribute) => is_listed(attribute.name, @attributes)
      or any name in attribute.class_words() { is_listed(name, @classes) }
    :has_attribute(name) => is_listed(name, @attributes)
    :class(name) => is_listed("class", @attributes) or is_listed(name, @classes)
    :own_text(text) | :contained_text(text) => is_listed(text, @texts)
    :tag(_) | :root | :position(_) => false
  }
}

spec fn is_listed(name: [u8], marks: [Text]) -> Bool {
  any mark in marks { stands_for(mark, name) }
}

spec fn stands_for(mark: [u8], name: [u8]) -> Bool {
  is_wildcard = mark.size > 0 and mark[mark.size - 1] == '*'
  spelled = if is_wildcard { mark.size - 1 } else { mark.size }
  (name.size == spelled or (is_wildcard and name.size > spelled))
    and every at in 0..spelled { name[at].lower_ascii() == mark[at].lower_ascii() }
}

pub spec fn Unstable.allows_path(self, path: Path) -> Bool {
  every step in path.steps {
    every clue in step.clues { not @marks(clue) }
  }
}

pub spec fn Unstable.allows(self, selector: Selector) -> Bool {
  every path in selector.paths { @allows_path(path) }
}

inline fn is_marked(name: Str, marks: [Text]) -> Bool { marks.any(mark => covers(mark, name)) }

fn covers(mark: Str, name: Str) -> Bool {
  claim result == stands_for(mark, name)

  prefix = mark.strip_suffix("*") else return name.equals_no_case_ascii(mark)
  name.size >= prefix.size and name.bytes[..prefix.size].equals_no_case_ascii(prefix)
}

// The marks in README.md's example do what it says, whatever else is marked.
pub proof fn example_marks(unstable: Unstable, clue: Clue) {
  require unstable.attributes.has("data-v-*") and unstable.classes.has("css-*")
  claim if clue is :attribute(own) and own.name.starts_with("data-v-") { unstable.marks(clue) }
  claim if clue is :has_attribute(name) and name.starts_with("data-v-") { unstable.marks(clue) }
  claim if clue is :class(name) and name.starts_with("css-") { unstable.marks(clue) }
}
