import ./fake_pages { FakePages }
import ./pages { ElementId }

test "classes are split at any HTML space, and a value with a NUL is no clue" {
  attributes: List<Attribute> = [
    Attribute { name: "class", value: " a\n\tb\u{c}c\u{a0}d " },
    Attribute { name: "title", value: "a\u{0}b" },
  ]
  clues = clues_of(Element { tag: "p", attributes, parent: ElementId(0), position: 1 }).usable
  expect clues[2..] == [:class("a"), :class("b"), :class("c\u{a0}d")]
}

fn has_value_clue(line: Str) -> Bool {
  clues_of(FakePages.new([line]).snapshots[0][0]).usable.any(clue => match clue {
    :attribute(attribute) => attribute.name.lower_ascii() == "value"
    :has_attribute(name) => name.lower_ascii() == "value"
    else => false
  })
}

test has_value_clue {
  "textarea value=a"                   => false
  "TextArea type=submit value=a"       => false
  "input value=a"                      => false
  "INPUT VALUE=a"                      => false
  "input value=a type"                 => false
  "input value=a type=hidden"          => false
  "input value=a type=radios"          => false
  "input value=a type=radio type=text" => false
  "x-field value=a TYPE=PassWord"      => false
  "input value=a type=radio"           => true
  "input value=a TYPE=CheckBox"        => true
  "input value=a type=submit"          => true
  "input value=a type=button"          => true
  "input value=a type=reset"           => true
  "option value=a"                     => true
  "x-field value=a type=text"          => true
}
