// The structure of a selector, and what each part of it means.

// The name of a tag, a class or an attribute.
pub type Name = Text where it.size > 0, "can't be empty"

// An element's place among its parent's child elements, where the first is 1.
pub type Position = Int where it >= 1

pub data Attribute { name: Name, value: Text }

pub const html_spaces = ascii_set(" \t\n\r\u{c}")

// The words of a `class` attribute. Any other attribute has none.
pub fn Attribute.classes(self) -> List<Str> {
  claim result == @class_words()

  if not @name.equals_no_case_ascii("class") { return [] }
  @value.split_in(html_spaces).filter(word => not word.is_empty())
}

// The same, for claims. Keep this apart from the code that it judges.
pub spec fn Attribute.class_words(self) -> [Str] {
  opaque
  words = @value.split_in(html_spaces).filter(word => word.size > 0)
  if @name.equals_no_case_ascii("class") { words } else { [] }
}

// One thing that's true of an element.
pub type Clue =
  // It has this tag, as in `button`.
  | tag(Name)
  // This is one of the words in its class attribute, as in `.primary`.
  | class(Name)
  // It has this attribute with exactly this value, as in `[name="email"]` or `#login`.
  | attribute(Attribute)
  // It has this attribute with any value, as in `[required]`.
  | has_attribute(Name)
  // It has no parent, as in `:root`.
  | root
  // It's at this position among its siblings, as in `:nth-child(2)`.
  | position(Position)
  // Its own text is exactly this, as in `:text-is("Save")`.
  | own_text(Text)
  // One of its descendants has exactly this text, as in `:has(:text-is("Bob"))`.
  | contained_text(Text)

pub fn Clue.is_text(self) -> Bool { self is :own_text(_) | :contained_text(_) }

// Describes one element, of which all the clues are true.
pub data Step {
  clues: List<Clue>,
  // Whether the element is a child of the previous step's, and not just any descendant. This is
  // false in a path's first step.
  is_child: Bool = false,
}

// Describes an element through its ancestors. The outermost comes first, and the last step is the
// element that's matched.
pub data Path { steps: List<Step> }

// Matches each element that any of its paths matches.
pub data Selector { paths: List<Path> }
  where fits_css(paths), "needs a path, a step in each path, at most one tag in a step, and no NUL"

// Without this, the text would be invalid or match other elements, as `td` for the tags t and d.
fn fits_css(paths: [Path]) -> Bool {
  not paths.is_empty() and paths.all(path => {
    not path.steps.is_empty() and path.steps.all(step => {
      step.clues.count(clue => clue is :tag(_)) <= 1 and not step.clues.any(is_spelled_with_nul)
    })
  })
}

fn is_spelled_with_nul(clue: Clue) -> Bool {
  match clue {
    :tag(name) | :class(name) | :has_attribute(name) => name.has(0)
    :attribute(attribute) => attribute.name.has(0) or attribute.value.has(0)
    :own_text(text) | :contained_text(text) => text.has(0)
    :root | :position(_) => false
  }
}

// The selector that has this clue and nothing else.
pub fn Selector.of_clue(clue: Clue) -> Selector {
  Selector { paths: [Path { steps: [Step { clues: [clue] }] }] }
}

pub fn Selector.has_clue(self, is_wanted: fn(Clue) -> Bool) -> Bool {
  @paths.any(path => path.steps.any(step => step.clues.any(is_wanted)))
}

pub spec fn Selector.mentions(self, clue: Clue) -> Bool {
  any path in @paths {
    any step in path.steps { step.clues.has(clue) }
  }
}

pub spec fn Selector.uses_position(self) -> Bool {
  any path in @paths {
    any step in path.steps {
      any clue in step.clues { clue is :position(_) }
    }
  }
}

pub spec fn Selector.uses_class(self) -> Bool {
  any path in @paths {
    any step in path.steps {
      any clue in step.clues { clue is :class(_) }
    }
  }
}

pub spec fn Path.uses_text(self) -> Bool {
  any step in @steps {
    any clue in step.clues { is_from_text(clue) }
  }
}

pub spec fn Selector.uses_text(self) -> Bool {
  any path in @paths { path.uses_text() }
}

pub fn Selector.clues(self) -> List<Clue> {
  claim every clue: Clue {
    if @mentions(clue) { result.has(clue) }
  }

  @paths.flat_map(path => path.steps.flat_map(step => step.clues))
}

// Whether two clues rely on the same thing. `[name]` and `[name="card"]` both do on one attribute.
// All texts rely on the page's language, since a translation changes them at once.
pub fn overlap(a: Clue, b: Clue) -> Bool {
  claim result == count_as_one(a, b)

  match (a, b) {
    (:has_attribute(name), :attribute(attribute)) => name == attribute.name
    (:attribute(attribute), :has_attribute(name)) => name == attribute.name
    (:has_attribute(name), :class(_)) | (:class(_), :has_attribute(name)) =>
      name.equals_no_case_ascii("class")
    (:attribute(attribute), :class(name)) | (:class(name), :attribute(attribute)) =>
      attribute.classes().has(name)
    else => a == b or (a.is_text() and b.is_text())
  }
}

// What the rules mean by "the same clue". Keep this apart from `overlap`, which it judges.
pub spec fn count_as_one(a: Clue, b: Clue) -> Bool {
  a == b
    or gives_value(a, b)
    or gives_value(b, a)
    or takes_in_class(a, b)
    or takes_in_class(b, a)
    or (is_from_text(a) and is_from_text(b))
}

// What the rules mean by text. Keep this apart from `Clue.is_text`, which it judges.
pub spec fn is_from_text(clue: Clue) -> Bool { clue is :own_text(_) or clue is :contained_text(_) }

// Whether `full` is the attribute that `bare` names, with a value.
spec fn gives_value(full: Clue, bare: Clue) -> Bool {
  full is :attribute(attribute) and bare is :has_attribute(name) and attribute.name == name
}

// Whether `part` is a class, and `whole` is `[class]` or a `[class="…"]` that has it.
spec fn takes_in_class(whole: Clue, part: Clue) -> Bool {
  part is :class(class)
    and ((whole is :has_attribute(name) and name.equals_no_case_ascii("class"))
      or (whole is :attribute(attribute) and attribute.class_words().has(class)))
}

// Whether the selector relies on this clue, or on one that counts as the same.
pub spec fn Selector.relies_on(self, clue: Clue) -> Bool {
  any path in @paths {
    any step in path.steps {
      any own in step.clues { count_as_one(own, clue) }
    }
  }
}

pub spec fn are_independent(earlier: Selector, later: Selector) -> Bool {
  every clue: Clue { not (earlier.mentions(clue) and later.relies_on(clue)) }
}
