// Judges how likely a clue is to survive a change to the page.

import ./selector { Attribute, Clue }

// How far a clue or a selector can be trusted, from best to worst.
pub type Stability =
  // Nothing in it looks likely to change.
  | stable
  // It has something that looks generated, or that describes a passing state.
  | fragile
  // It uses position among siblings.
  | positional

pub fn Stability.allows(self, other: Stability) -> Bool { Int(other) <= Int(self) }

// A lower cost is better. Once position is needed anyway, more of it is better than a fragile clue.
table Kind       | cost: Int {
  test_hook      | 5
  id             | 10
  identifying    | 14
  class          | 18
  meaningful_tag | 20
  descriptive    | 24
  own_text       | 26
  contained_text | 28
  generic_tag    | 30
  root           | 32
  presence       | 36
  incidental     | 44
  position       | 60
  fragile        | 100
}

// What it costs to say "a child of" where "inside" was enough before.
pub const child_cost = 8

// Added for each clue about an ancestor, so that an element's own clues are tried first.
pub const ancestor_cost = 3

// Each of this many bytes in a clue adds 1 to its cost, since long selectors are hard to read.
const bytes_per_point = 12

pub fn cost(clue: Clue) -> Int { kind(clue).cost + text_size(clue) / bytes_per_point }

pub fn stability(clue: Clue) -> Stability {
  if clue is :position(_) {
    :positional
  } else if kind(clue) is :fragile {
    :fragile
  } else {
    :stable
  }
}

fn text_size(clue: Clue) -> Int {
  match clue {
    :tag(name) | :class(name) | :has_attribute(name) => name.size
    :attribute(attribute) => attribute.name.size + attribute.value.size
    :own_text(text) => text.size
    // A row's name shouldn't lose to a shorter text beside it.
    :contained_text(_) => 0
    :root | :position(_) => 0
  }
}

fn kind(clue: Clue) -> Kind {
  match clue {
    :tag(name) => if name.lower_ascii() is "div" | "span" { :generic_tag } else { :meaningful_tag }
    :class(name) => class_kind(name)
    :attribute(attribute) => attribute_kind(attribute)
    :has_attribute(name) => if name_kind(name) is :fragile { :fragile } else { :presence }
    :own_text(text) => if has_digit(text) { :fragile } else { :own_text }
    :contained_text(text) => if has_digit(text) { :fragile } else { :contained_text }
    :root => :root
    :position(_) => :position
  }
}

// Prices, counts and dates change.
fn has_digit(text: Str) -> Bool { text.bytes.any(byte => byte.is_digit()) }

fn attribute_kind(attribute: Attribute) -> Kind {
  if looks_generated(attribute.value) or looks_counted_out(attribute.value) { return :fragile }
  name_kind(attribute.name)
}

fn name_kind(name: Str) -> Kind {
  lower = name.lower_ascii()
  match lower {
    "data-testid" | "data-test-id" | "data-test" | "data-cy" | "data-qa" => :test_hook
    "id" => :id
    "name" | "for" | "role" | "aria-label" | "itemprop" => :identifying
    "type" | "href" | "action" | "alt" | "title" | "placeholder" | "rel" => :descriptive
    "style" | "checked" | "selected" | "disabled" | "hidden" | "open" | "data-state" => :fragile
    "value" => :fragile  // It's often whatever was last typed.
    "aria-checked" | "aria-selected" | "aria-disabled" | "aria-hidden" => :fragile
    "aria-expanded" | "aria-pressed" | "aria-current" | "aria-busy" | "aria-invalid" => :fragile
    _ if looks_generated(name) => :fragile
    _ if lower.starts_with("data-") => :descriptive
    else => :incidental
  }
}

const state_classes: List<Text> = [
  "active", "selected", "current", "open", "show", "hidden", "disabled", "focus", "focused",
  "hover", "checked", "expanded", "collapsed", "loading",
]

const layout_prefixes: List<Text> = ["text-", "bg-", "flex-", "items-", "justify-", "col-", "d-"]

fn class_kind(name: Str) -> Kind {
  is_state = name.starts_with("is-") or state_classes.any(state => state == name.split('-').last())
  is_generated = looks_generated(name) or looks_counted_out(name) or looks_hashed(name.bytes)
  if is_state or is_generated { return :fragile }

  // Classes such as `mt-4` and `md:flex` say how an element looks, and go with a redesign.
  is_layout = name is "flex" | "grid" | "row" | "col"
    or name.bytes.any(byte => byte.is_digit() or byte == ':')
    or layout_prefixes.any(prefix => name.starts_with(prefix))
  if is_layout { :incidental } else { :class }
}

// These come from Emotion, styled-components, styled-jsx, Svelte, Vue, Angular and React.
const generated_prefixes: List<Text> = [
  "css-", "sc-", "jsx-", "svelte-", "data-v-", "_ngcontent", "_nghost", "ng-", ":r", "radix-",
]

const separators = ascii_set_where(byte => not byte.is_letter() and not byte.is_digit())

// Guesses whether a build tool or a database made up this text.
fn looks_generated(text: Str) -> Bool {
  generated_prefixes.any(prefix => text.starts_with(prefix))
    or text.split_in(separators).any(word => looks_random(word.bytes))
}

// People write `step2` and `addToCart`, but seldom `48213`, `1x9fq2` or `kXbTqP`.
fn looks_random(word: [u8]) -> Bool {
  var digits_before_letters = 0, rises_in_case = 0
  for at in 1..word.size {
    if word[at - 1].is_digit() and word[at].is_letter() { digits_before_letters += 1 }
    if word[at - 1] is 'a'..='z' and word[at] is 'A'..='Z' { rises_in_case += 1 }
  }

  word.count(byte => byte.is_digit()) >= 3
    or (word.size >= 5 and digits_before_letters >= 1)
    or (rises_in_case >= 2 and word.size < 4 * rises_in_case)
}

// These come from MUI, Angular Material and its CDK, React's widgets, Ember and JSS. Without a
// number, as in `mat-header`, such a name is the same on every page.
const counter_prefixes: List<Text> = ["mui-", "mat-", "cdk-", "react-", "ember", "jss"]

// Guesses whether a framework numbered this class or value as it drew the page.
fn looks_counted_out(text: Str) -> Bool {
  ends_in_digit = text.bytes.last() is some(byte) and byte.is_digit()
  text.starts_with("_r_")
    or text.starts_with("headlessui-")
    or (ends_in_digit and counter_prefixes.any(prefix => text.starts_with(prefix)))
}

// Guesses whether a class is a hash, like styled-components' `gzVnrw`, or ends in one, like CSS
// Modules' `Button_save__xKqwe`. It takes in a handwritten `navBar` too, which is the lesser harm.
fn looks_hashed(class: [u8]) -> Bool {
  if 5 <= class.size <= 7 and class.all(byte => byte.is_letter()) {
    return class[1..].any(byte => byte is 'A'..='Z')
  }

  hash = class.last_items(7).strip_prefix("__") else return false
  hash.size == 5 and hash.is_ascii() and hash.any(byte => byte is 'A'..='Z' | '0'..='9')
}

pub fn stability_of(selector: selector.Selector) -> Stability {
  if selector.has_clue(clue => clue is :position(_)) { return :positional }
  if selector.has_clue(clue => stability(clue) is :fragile) { :fragile } else { :stable }
}
