import random

fn attribute(name: Str, value: Str) -> Clue { :attribute(Attribute { name, value }) }

test "clues that are meant to last cost less" {
  best_first: List<Clue> = [
    attribute("data-testid", "pay"),
    attribute("id", "pay"),
    attribute("name", "pay"),
    :class("pay"),
    :tag("button"),
    attribute("type", "submit"),
    :tag("div"),
    :has_attribute("required"),
    :class("mt-4"),
    :position(2),
    :class("css-1x9fq2"),
  ]
  for at in 1..best_first.size { expect cost(best_first[at - 1]) < cost(best_first[at]) }
}

expect cost(attribute("href", "/help")) < cost(attribute("href", "/help/orders/returns/by-post"))

test "names that tools make up are noticed" {
  expect looks_generated(
    each(
      "css-abcdef",
      "sc-bdVaJa",
      "kXbTqP",
      "Button_root__3xK9a",
      "ember123",
      ":r1:",
      "row-48213",
      "550e8400-e29b-41d4-a716-446655440000",
      "data-v-7ba5bd90",
    )
  )
}

test "names that people write aren't taken as generated" {
  expect not looks_generated(
    each(
      "",
      "addToCart",
      "address-line2",
      "card__title--large",
      "h1",
      "2fa",
      "col-md-12",
      "größe",
      "/account/orders",
      "Add to basket",
    )
  )
}

test stability {
  :class("menu")                     => :stable
  :class("interactive")              => :stable
  :class("active")                   => :fragile
  :class("tab--selected")            => :fragile
  :class("is-open")                  => :fragile
  attribute("id", "ember123")        => :fragile
  attribute("value", "Ann")          => :fragile
  attribute("STYLE", "color: red")   => :fragile
  attribute("aria-expanded", "true") => :fragile
  :has_attribute("data-v-7ba5bd90")  => :fragile
  :has_attribute("data-product")     => :stable
  :root                              => :stable
  :position(1)                       => :positional
}

// The search relies on this, since it takes a longer selector to cost more.
test "every clue costs something" (clue: Clue) { expect cost(clue) > 0 }

const capitals = "ABCDEFGHIJKLMNOPQRSTUVWXYZ"
const letters = "abcdefghijklmnopqrstuvwxyz" + capitals
const digits = "0123456789"
const hash_characters = letters + digits + "_-+/"

fn draw(edit rng: random.Rng, alphabet: Str, count: Int) -> Text {
  var text = ""
  for _ in 0..count { text.push(alphabet[rng.below(alphabet.size)]) }
  text
}

// Draws a hash that has one of `needed` somewhere.
fn draw_with(edit rng: random.Rng, alphabet: Str, count: Int, needed: Str) -> Text {
  var text = draw(edit rng, alphabet, count - 1)
  text.insert(rng.below(count), draw(edit rng, needed, 1))
  text
}

test "a class as styled-components makes it is fragile" (seed: u64) {
  var rng = random.new(seed)
  name = draw(edit rng, letters, 1) + draw_with(edit rng, letters, each(4..=6), capitals)
  expect stability(:class(name)) == :fragile
}

test "a class as CSS Modules makes it is fragile" (seed: u64) {
  var rng = random.new(seed)
  hash = draw_with(edit rng, hash_characters, 5, each(capitals, digits))
  expect stability(:class("{each("Button_save", "größe", "a_", "")}__{hash}")) == :fragile
}

test "a name that a framework counts out is fragile, as a class or as any value" (seed: u64) {
  var rng = random.new(seed)
  middle = ["", "input-", "select-value-", "é"][rng.below(4)]
  count = draw(edit rng, digits, 1 + rng.below(2))
  names = ["mui-", "mat-", "cdk-", "react-", "ember", "jss"].map(tool => "{tool}{middle}{count}")
    + ["_r_", "headlessui-"].map(tool => "{tool}{middle}{draw(edit rng, letters, rng.below(3))}")
  holder = each("id", "for", "data-testid", "x")
  for name in names {
    expect stability(:class(name)) == :fragile
    expect stability(attribute(holder, name)) == :fragile
  }
}

test "a name just outside the guess is stable" {
  for name in [
    "myId", "mainMenu", "Header", "nav-Bar", "navBär", "row__Item", "row__Header", "row_Title",
    "row__title", "__Item", "row__Café", "mat-header", "mui-2a", "Mat-2", "format-2", "_R_2_",
    "a_r_2", "headlessui", "Headlessui-menu",
  ] {
    expect stability(:class(name)) == :stable and stability(attribute("id", name)) == :stable
  }
}

test "the guess at hashes is only for classes, and an attribute's name is never counted out" {
  expect stability(attribute("id", each("gzVnrw", "Button_save__xKqwe"))) == :stable

  name = each("gzVnrw", "mat-column-1", "headlessui-menu")
  expect stability(each(Clue.has_attribute(name), attribute(name, "a"), Clue.tag(name))) == :stable
}

test cost {
  :own_text("Save")                 => 26
  :own_text("Bob Fitzgerald")       => 27
  :contained_text("Bob Fitzgerald") => 28
  :own_text("Your cart (3)")        => 101
  :contained_text("Your cart (3)")  => 100
}

test "a text is fragile only if it has an ASCII digit" {
  text = each("active", "css-kXbTqP", "Cart (٣)")
  expect stability(:own_text(text)) == :stable and stability(:contained_text(text)) == :stable
  expect stability(each(Clue.own_text("{text}0"), Clue.contained_text("9{text}"))) == :fragile
}
