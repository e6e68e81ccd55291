test "a class overlaps with a class attribute that has it, and with there being one" {
  for (whole, expected) in [
    (Clue.has_attribute("class"), true),
    (Clue.attribute(Attribute { name: "class", value: " big\npay" }), true),
    (Clue.attribute(Attribute { name: "class", value: "big payment" }), false),
    (Clue.attribute(Attribute { name: "title", value: "pay" }), false),
    (Clue.has_attribute("pay"), false),
  ] {
    expect overlap(whole, :class("pay")) == expected
    expect overlap(:class("pay"), whole) == expected
  }
}
