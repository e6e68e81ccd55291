import ./selector { Attribute }

test identifier {
  "add-to_cart2" => "add-to_cart2"
  "größe"        => "größe"
  "md:w-1/2"     => `md\:w-1\/2`
  "a b.c"        => `a\ b\.c`
  "2fa"          => `\32 fa`
  "-12"          => `-\31 2`
  "--1"          => "--1"
  "-"            => `\-`
  "a\nb"         => `a\a b`
}

test quoted {
  ""            => `""`
  `say "hi" \ ` => `"say \"hi\" \\ "`
  "one\n2"      => `"one\a 2"`
  "], a"        => `"], a"`
}

fn id(value: Str) -> Clue { :attribute(Attribute { name: "id", value }) }

test "a step starts with its tag, whatever the order of its clues" {
  clues: List<Clue> = [:position(2), :has_attribute("open"), :class("wide"), id("faq"), :tag("p")]
  expect step_text(Step { clues }) == "p#faq.wide[open]:nth-child(2)"
}

expect step_text(Step { clues: [] }) == "*"
expect clue_text(id("")) == `[id=""]`

test "steps and paths are joined as in CSS" {
  menu = Path {
    steps: [
      Step { clues: [:root] },
      Step { clues: [:class("menu")] },
      Step { clues: [:tag("li")], is_child: true },
    ],
  }

  email = Path { steps: [Step { clues: [:attribute(Attribute { name: "name", value: "email" })] }] }
  expect to_css(Selector { paths: [menu, email] }) == `:root .menu > li, [name="email"]`
}
