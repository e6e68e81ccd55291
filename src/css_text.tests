import ./css_reader { is_same_selector, read_css }
import ./selector { Attribute }

test identifier {
  "add-to_cart2" => "add-to_cart2"
  "größe"        => "größe"
  "md:w-1/2"     => `md\:w-1\/2`
  "a b.c"        => `a\ b\.c`
  "2fa"          => `\32 fa`
  "-12"          => `-\31 2`
  "--1"          => "--1"
  "-"            => `\-`
  "a\nb"         => `a\a b`
}

test quoted {
  ""            => `""`
  `say "hi" \ ` => `"say \"hi\" \\ "`
  "one\n2"      => `"one\a 2"`
  "], a"        => `"], a"`
}

fn id(value: Str) -> Clue { :attribute(Attribute { name: "id", value }) }

test "a step starts with its tag, whatever the order of its clues" {
  clues: List<Clue> = [:position(2), :has_attribute("open"), :class("wide"), id("faq"), :tag("p")]
  expect step_text(Step { clues }) == "p#faq.wide[open]:nth-child(2)"
}

test "texts come after the attributes, and before the root and the position" {
  clues: List<Clue> = [
    :root,
    :position(1),
    :contained_text("b"),
    :own_text("a"),
    :has_attribute("x"),
  ]
  expect step_text(Step { clues }) == `[x]:text-is("a"):has(:text-is("b")):root:nth-child(1)`
}

expect step_text(Step { clues: [] }) == "*"
expect clue_text(id("")) == `[id=""]`

test "steps and paths are joined as in CSS" {
  menu = Path {
    steps: [
      Step { clues: [:root] },
      Step { clues: [:class("menu")] },
      Step { clues: [:tag("li")], is_child: true },
    ],
  }

  email = Path { steps: [Step { clues: [:attribute(Attribute { name: "name", value: "email" })] }] }
  expect to_css(Selector { paths: [menu, email] }) == `:root .menu > li, [name="email"]`
}

// Puts the text in each place where a selector can have text, with more of the selector after it.
fn selector_with(text: Str) -> Selector {
  var clues: List<Clue> = [id(text), :attribute(Attribute { name: "title", value: text })]
  clues.append([:own_text(text), :contained_text(text)])
  if not text.is_empty() {
    named = Attribute { name: text, value: "a" }
    clues.append([:tag(text), :class(text), :has_attribute(text), :attribute(named)])
  }

  steps = clues.map(clue => Step { clues: [clue] })
  together = Path { steps: [Step { clues }, Step { clues: [:tag("a")], is_child: true }] }
  Selector { paths: [Path { steps }, together] }
}

fn reads_back(selector: Selector) -> Bool { is_same_selector(read_css(to_css(selector)), selector) }

test "the names that real pages have read back as themselves" {
  name = each("md:flex", "user.email", "w-1/2", "2fa", "-1", "@click", ":r1:", "a[0]", "a, b", "")
  expect reads_back(selector_with(name))
}

test "every character reads back, wherever it is in a name" {
  // NUL is left out, since CSS can't write one and so it's never in a clue.
  codes = List.filled_by(0xff, at => at + 1) + [0x2028, 0xfffd, 0x1f600]
  (before, after) = (each("", "-", "--", "a"), each("", "1", "f", " "))
  for code in codes {
    char = Char.of(u32(code)) else panic("none is a surrogate")
    expect reads_back(selector_with("{before}{char}{after}"))
  }
}

test "any text reads back" (text: Text) {
  expect reads_back(selector_with(text.replace("\u{0}", "")))
}

test "any path reads back" (links: List<(Bool, Bool, Clue)>) {
  var steps: List<Step> = [Step { clues: [:tag("a")] }]
  for (is_new_step, is_child, clue) in links {
    if has_nul(clue) { continue }

    // An element has one tag.
    if is_new_step or clue is :tag(_) { steps.push(Step { clues: [], is_child }) }
    steps[steps.size - 1].clues.push(clue)
  }

  expect reads_back(Selector { paths: [Path { steps }] })
}

test "any selector that a caller can pass reads back" (selector: Selector) {
  // The reader has no `*`, and a first step has nothing to be a child of.
  var paths = copy selector.paths
  for edit path in paths {
    for at, edit step in path.steps {
      if step.clues.is_empty() { step.clues.push(:root) }
      if at == 0 { step.is_child = false }
    }
  }

  expect reads_back(Selector { paths })
}

fn has_nul(clue: Clue) -> Bool {
  match clue {
    :tag(name) | :class(name) | :has_attribute(name) => name.has(0)
    :attribute(attribute) => attribute.name.has(0) or attribute.value.has(0)
    :own_text(text) | :contained_text(text) => text.has(0)
    :root | :position(_) => false
  }
}
