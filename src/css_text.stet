// Writes a selector as CSS, with names and values escaped as the CSS Object Model says.

import ./selector { Clue, Path, Selector, Step }

// Returns the selector as text for a browser's `querySelectorAll`. A clue from an element's text is
// written with `:text-is`, which isn't plain CSS.
export fn to_css(selector: Selector) -> Text { selector.paths.map(path_text).join(", ") }

fn path_text(path: Path) -> Text {
  var text = ""
  for at, step in path.steps {
    if at > 0 {
      text.add(if step.is_child { " > " } else { " " })
    }

    text.add(step_text(step))
  }

  text
}

fn step_text(step: Step) -> Text {
  if step.clues.is_empty() { return "*" }
  step.clues.sorted_by(writing_order).map(clue_text).join("")
}

// CSS needs the tag first. The rest is the order that people write.
fn writing_order(clue: Clue) -> Int {
  match clue {
    :tag(_) => 0
    :attribute(attribute) if attribute.name == "id" => 1
    :class(_) => 2
    :attribute(_) | :has_attribute(_) => 3
    :own_text(_) => 4
    :contained_text(_) => 5
    :root | :position(_) => 6
  }
}

fn clue_text(clue: Clue) -> Text {
  match clue {
    :tag(name) => identifier(name)
    :class(name) => ".{identifier(name)}"
    :attribute(attribute) if attribute.name == "id" and not attribute.value.is_empty() =>
      "#{identifier(attribute.value)}"
    :attribute(attribute) => "[{identifier(attribute.name)}={quoted(attribute.value)}]"
    :has_attribute(name) => "[{identifier(name)}]"
    :own_text(text) => ":text-is({quoted(text)})"
    :contained_text(text) => ":has(:text-is({quoted(text)}))"
    :root => ":root"
    :position(position) => ":nth-child({position})"
  }
}

fn identifier(name: Str) -> Text {
  if name == "-" { return `\-` }

  var text = ""
  for char in name.chars {
    would_be_number = char.is_digit() and (text.is_empty() or text == "-")
    if is_control(char) or would_be_number {
      text.add(code_escape(char))
    } else {
      is_plain = char is 'a'..='z' | 'A'..='Z' | '0'..='9' | '-' | '_' or Int(char) >= 0x80
      if not is_plain { text.push('\\') }
      text.push_char(char)
    }
  }

  text
}

fn quoted(value: Str) -> Text {
  var text = `"`
  for char in value.chars {
    if is_control(char) {
      text.add(code_escape(char))
    } else {
      if char is '"' | '\\' { text.push('\\') }
      text.push_char(char)
    }
  }

  text + `"`
}

fn is_control(char: Char) -> Bool { Int(char) < 0x20 or Int(char) == 0x7f }

// The space ends the escape, so that a digit after it isn't read as part of it.
fn code_escape(char: Char) -> Text { "\\{Int(char).hex(1)} " }
