// Makes up a whole request: a few snapshots of one page as it changes, the chosen elements, and the
// marks. It uses so few words that elements are often hard to tell apart.

import random
import ./fake_pages { FakePages, children_in, random_outline }
import ./model
import ./pages { Element, ElementId }
import ./scoring { Stability }
import ./selector { Clue, Path, Selector, Step }
import ./unstable { Unstable }

pub data Site { pages: FakePages, unstable: Unstable, use_text: Bool }

type Line { depth: Int, tag: Text, words: List<Text>, text: Text = "", is_chosen: Bool = false }

// What a site's elements are made of.
pub type Theme = shop | form | inbox

table tags_of(theme: Theme) -> List<Text> {
  :shop  => ["div", "p", "p", "x:y"]
  :form  => ["div", "button", "input", "input", "INPUT", "textarea"]
  :inbox => ["div", "div", "div", "div", "p", "p", "p", "p", "p", "TextArea"]
}

table words_of(theme: Theme) -> List<Text> {
  :shop  => shop_words
  :form  => form_words
  :inbox => [".a", ".active", "name=x", "contentEditable"]
}

// Only an inbox has texts. The last three are on either side of what can be a clue.
const inbox_texts: List<Text> = [
  "",
  "",
  "",
  "Ann",
  "Ann",
  "ann",
  "Bob",
  "Bob Lee",
  "Reply",
  "Reply",
  `"Hi" \`,
  "Re: 1",
  "2 new",
  "é".repeat(100),
  "x" + "é".repeat(100),
  "a\u{0}",
]

// Several need escaping in CSS, and several are what the marks below are about.
const shop_words: List<Text> = [
  ".a",
  ".md:flex",
  ".active",
  ".css-1",
  ".CSS-2",
  "#user.email",
  "#2",
  "name=x",
  `name="y\`,
  "@click=go",
  "data-v-1",
  "DATA-V-2=x",
]

// Typed-in fields and other elements often have the same value. The last few are on either side
// of the limit on length.
const form_words: List<Text> = [
  "value=on",
  "value=on",
  "value=on",
  "value=hunter2",
  "value=hunter2",
  "VALUE=on",
  "type=radio",
  "type=radio",
  "type=text",
  "type=password",
  "TYPE=Submit",
  "TYPE=Password",
  "name=x",
  "title=" + "é".repeat(100),
  "title=x" + "é".repeat(100),
  "." + "x".repeat(200),
  "." + "x".repeat(201),
  "#" + "x".repeat(201),
]

// How far each clue of those words can be trusted.
pub fn stability_in_site(clue: Clue) -> Stability {
  match clue {
    :position(_) => :positional
    :class(name) if name is "active" | "css-1" => :fragile
    :has_attribute(name) if name == "data-v-1" => :fragile
    :attribute(attribute) if attribute.name == "data-v-1" => :fragile
    :has_attribute(name) if name is "value" | "VALUE" => :fragile
    :attribute(attribute) if attribute.name is "value" | "VALUE" => :fragile
    :own_text(text) | :contained_text(text) if text is "Re: 1" | "2 new" => :fragile
    else => :stable
  }
}

const attribute_marks: List<Text> = ["data-v-*", "data-v-*", "Data-V-1", "NAME", "id", "cl*"]
const class_marks: List<Text> = ["css-*", "css-*", "css-2", "A", "md:*"]
const text_marks: List<Text> = ["bob*", "BOB", "ANN", "re*"]

// The first snapshot has `size` elements, and each later one may have one more.
pub fn made_up_site(seed: u64, snapshot_count: Int, size: Int, theme: Theme = :shop) -> Site {
  var rng = random.new(seed)
  (tags, words) = (tags_of(theme), words_of(theme))
  vocabulary = some_of(edit rng, words, one_in: 3)
  var first = List<Line>(), depth = 0
  for at in 0..size {
    depth = if at == 0 { 0 } else { (depth + 1 - [0, 0, 1, 1, 2][rng.below(5)]).clamp(1, 3) }
    first.push(new_line(edit rng, depth, tags, vocabulary))
  }

  for _ in 0..[1, 1, 2, 3][rng.below(4)] {
    edit line = first[rng.below(size)]
    line.is_chosen = true

    // Words of its own give it fragile selectors and backups.
    if rng.below(2) == 0 {
      line.words = new_line(edit rng, line.depth, tags, words).words
    }
  }

  if theme == :inbox { rewrite(edit rng, edit first, one_in: 1) }

  var snapshots: List<List<Line>> = [first]
  for _ in 1..snapshot_count { snapshots.push(changed(edit rng, first, tags, vocabulary)) }
  if theme == :inbox {
    for edit lines in snapshots { rewrite(edit rng, edit lines, one_in: 12) }
  }

  rng.shuffle(edit snapshots)

  outlines = snapshots.map(lines => lines.map(line_text).join("\n"))
  var unstable = Unstable {
    attributes: some_of(edit rng, attribute_marks, one_in: 6),
    classes: some_of(edit rng, class_marks, one_in: 5),
  }

  // A field is still typed in when its type can't be used.
  if theme == :form and rng.below(2) == 0 { unstable.attributes.push("type") }
  if theme == :inbox { unstable.texts = some_of(edit rng, text_marks, one_in: 5) }

  Site {
    pages: FakePages.new(outlines.map(outline => outline[..])),
    unstable,
    use_text: theme == :inbox,
  }
}

fn rewrite(edit rng: random.Rng, edit lines: List<Line>, one_in: Int) {
  for edit line in lines {
    if rng.below(one_in) == 0 { line.text = inbox_texts[rng.below(inbox_texts.size)] }
  }
}

fn some_of(edit rng: random.Rng, all: [Text], one_in: Int) -> List<Text> {
  var kept = List<Text>()
  for item in all {
    if rng.below(one_in) == 0 { kept.push(item) }
  }

  kept
}

fn new_line(edit rng: random.Rng, depth: Int, tags: [Text], vocabulary: [Text]) -> Line {
  var own = some_of(edit rng, vocabulary, one_in: 3)

  // An element can't have two ids, or two names.
  own.dedup_by(word => if word.starts_with("#") { "id" } else { Text(word.cut('=').0) })
  Line { depth, tag: tags[rng.below(tags.size)], words: own }
}

// Returns the page after a deploy.
fn changed(
  edit rng: random.Rng,
  take lines: List<Line>,
  tags: [Text],
  vocabulary: [Text],
) -> List<Line> {
  for edit line in lines {
    other = new_line(edit rng, line.depth, tags, vocabulary)
    if rng.below(8) == 0 { line.words = other.words }
    if rng.below(20) == 0 { line.tag = other.tag }
  }

  at = 1 + rng.below(lines.size - 1)
  added = new_line(edit rng, lines[at].depth, tags, vocabulary)
  below = lines[at + 1..].find_where(line => line.depth <= added.depth) else lines.size - at - 1
  match rng.below(6) {
    // A new sibling comes before an element.
    0 => lines.insert(at, added)
    // An element is wrapped in a new one.
    1 => {
      for edit line in lines[at..=at + below] { line.depth += 1 }
      lines.insert(at, added)
    }
    // An element goes, with all that's in it.
    2 | 3 => lines.remove_range(at, at + below + 1)
    else => {}
  }

  lines
}

fn line_text(line: Line) -> Text {
  " ".repeat(line.depth)
    + ([line.tag] + line.words).join(" ")
    + " | {line.text}"
    + if line.is_chosen { " <-" } else { "" }
}

// One or two snapshots of a page that's plainer than a site's, but larger and of any depth. The
// second only loses some classes, so there's always a selector.
pub fn deep_pages(seed: u64) -> FakePages {
  var rng = random.new(seed)
  outline = random_outline(edit rng, 14)
  later =
    outline.lines().map(line => line.replace(if rng.below(4) == 0 { " .a " } else { "!" }, " "))
  var pages = FakePages.new([outline[..], later.join("\n")[..]][..1 + rng.below(2)])
  chosen = Set.of(List.filled_by(1 + rng.below(3), _ => u64(rng.below(14)))).keys().sorted()
  for edit target in pages.targets { target.elements = chosen.map(id => ElementId(id)) }
  pages
}

// An inbox in which some elements are on either side of the limit on descendants.
pub fn padded_inbox(seed: u64, snapshot_count: Int) -> Site {
  var site = made_up_site(seed, snapshot_count, 10, :inbox), rng = random.new(seed)
  for edit elements in site.pages.snapshots {
    parent = ElementId(u64(rng.below(elements.size)))
    for _ in 0..42 + rng.below(9) {
      position = children_in(elements, parent).size + 1
      elements.push(Element { tag: "i", attributes: [], parent, position })
    }
  }

  site
}

// Makes up a selector that matches at least the chosen elements, with no regard for the rules.
pub fn made_up_selector(seed: u64, pages: FakePages) -> Selector {
  var rng = random.new(seed), paths = List<Path>()
  may_use_position = rng.below(3) == 0
  for place in model.chosen_places(pages).flat_map(places => places) {
    is_covered = paths.any(path => model.matched_places(pages, path).has(place))
    if is_covered and rng.below(4) > 0 { continue }

    var steps = List<Step>(), is_child = false
    for above in reverse [place] + model.ancestors(pages, place) {
      var clues = model.all_true_of(pages, above)
      clues.retain(clue => if clue is :position(_) { may_use_position } else { rng.below(2) == 0 })
      is_used = above == place or rng.below(2) == 0
      if is_used { steps.push(Step { clues, is_child }) }
      is_child = is_used
    }

    paths.push(Path { steps })
  }

  Selector { paths }
}
