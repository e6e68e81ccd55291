fn attribute(name: Str, value: Str) -> Clue { :attribute(Attribute { name, value }) }

test "clues that are meant to last cost less" {
  best_first: List<Clue> = [
    attribute("data-testid", "pay"),
    attribute("id", "pay"),
    attribute("name", "pay"),
    :class("pay"),
    :tag("button"),
    attribute("type", "submit"),
    :tag("div"),
    :has_attribute("required"),
    :class("mt-4"),
    :position(2),
    :class("css-1x9fq2"),
  ]
  for at in 1..best_first.size { expect cost(best_first[at - 1]) < cost(best_first[at]) }
}

expect cost(attribute("href", "/help")) < cost(attribute("href", "/help/orders/returns/by-post"))

test "names that tools make up are noticed" {
  expect looks_generated(
    each(
      "css-abcdef",
      "sc-bdVaJa",
      "kXbTqP",
      "Button_root__3xK9a",
      "ember123",
      ":r1:",
      "row-48213",
      "550e8400-e29b-41d4-a716-446655440000",
      "data-v-7ba5bd90",
    )
  )
}

test "names that people write aren't taken as generated" {
  expect not looks_generated(
    each(
      "",
      "addToCart",
      "address-line2",
      "card__title--large",
      "h1",
      "2fa",
      "col-md-12",
      "größe",
      "/account/orders",
      "Add to basket",
    )
  )
}

test stability {
  :class("menu")                     => :stable
  :class("interactive")              => :stable
  :class("active")                   => :fragile
  :class("tab--selected")            => :fragile
  :class("is-open")                  => :fragile
  attribute("id", "ember123")        => :fragile
  attribute("value", "Ann")          => :fragile
  attribute("STYLE", "color: red")   => :fragile
  attribute("aria-expanded", "true") => :fragile
  :has_attribute("data-v-7ba5bd90")  => :fragile
  :has_attribute("data-product")     => :stable
  :root                              => :stable
  :position(1)                       => :positional
}

// The search relies on this, since it takes a longer selector to cost more.
test "every clue costs something" (clue: Clue) { expect cost(clue) > 0 }
