import ./selector { Attribute }

test covers {
  "id", "id"                => true
  "id", "ID"                => true
  "id", "idle"              => false
  "data-v-*", "DATA-v-7ba5" => true
  "data-v-*", "data-v-"     => true
  "data-v-*", "data-v"      => false
  "a*", "é"                 => false
  "*", "anything"           => true
  "", "id"                  => false
}

test "a marked attribute is forbidden with or without its value" {
  unstable = Unstable { attributes: ["data-row"] }
  expect unstable.forbids(:attribute(Attribute { name: "data-row", value: "a" }))
  expect unstable.forbids(:has_attribute("data-row"))
  expect not unstable.forbids(each(Clue.has_attribute("data-rows"), Clue.class("data-row")))
}

test "classes can be marked one by one, or all at once" {
  expect Unstable { classes: ["x-*"] }.forbids(:class("x-menu"))
  expect not Unstable { classes: ["x-*"] }.forbids(:class("menu"))
  expect Unstable { attributes: ["class"] }.forbids(:class("menu"))
}

test "texts have their own marks" {
  clue = each(Clue.own_text("Bob Lee"), Clue.contained_text("Bob Lee"))
  expect Unstable { texts: [each("bob lee", "BOB*", "*")] }.forbids(clue)
  expect not Unstable { attributes: ["*"], classes: ["*"], texts: ["Bob"] }.forbids(clue)
  expect not Unstable { texts: ["*"] }.forbids(each(Clue.class("bob"), Clue.has_attribute("bob")))
}

test "a marked class is ruled out as part of a whole class attribute too" {
  unstable = Unstable { classes: ["css-*"] }
  name = each("class", "CLASS")
  expect unstable.forbids(:attribute(Attribute { name, value: "pay\tcss-1" }))
  expect not unstable.forbids(:attribute(Attribute { name, value: "pay no-css-1" }))
  expect not unstable.forbids(:attribute(Attribute { name: "title", value: "css-1" }))
}
