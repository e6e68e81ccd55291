// The limit of 200 bytes on a clue.

import ./helpers/calls { shown, with_text }
import ./helpers/outlines { links }

test "an image isn't picked out by a huge URL" {
  image = "\n img src=data:image/png,{"a".repeat(300_000)}"
  result = shown(["div{image}b{image}c <-"])
  expect result.size < 100  // This keeps the report of a failure short.
  expect result == "img:nth-child(2) (positional)"
}

test "a value may have 200 bytes" {
  href = "/" + "b".repeat(199)
  expect shown(["div\n a href=/a\n a href={href} <-"]) == `[href="` + href + `"]`
}

test "a longer value is no clue, but that there is one still is" {
  href = "/" + each("b".repeat(200), "é".repeat(100))
  expect shown(["div\n a href=/a\n a href={href} <-"]) == "a:nth-child(2) (positional)"
  expect shown(["div\n a\n a href={href} <-"]) == "[href]"
}

test "an id or a class may have 200 bytes, and no more" {
  name = each("#", ".") + "é".repeat(100)
  expect shown(["div\n a\n a {name} <-"]) == "{name}"
  expect shown(["div\n a\n a {name}b <-"]) == "a:nth-child(2) (positional)"
}

test "the limit is on each class, and not on them all" {
  classes = List.filled_by(100, at => ".c{at + 1}").join(" ")
  expect shown(["div\n a {classes}\n a {classes} .pay <-"]) == ".pay"
}

test "a text may have 200 bytes, and is no clue if it's longer or empty, or has a NUL" {
  longest = "b".repeat(200)
  expect shown([links(longest)], with_text()) == `:text-is("` + longest + `") (text)`

  text = each(longest + "b", "é".repeat(101), "", "a\u{0}b")
  expect shown([links(text)], with_text()) == "a:nth-child(2) (positional)"
}
