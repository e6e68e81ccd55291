import ./css_reader { read_css }
import ./fake_pages { FakePages, select_all }

fn relies(css: Str, outlines: [Str]) -> Bool {
  (selector, pages) = (read_css(css), FakePages.new(outlines))
  for at, target in pages.targets {
    expect select_all(pages.snapshots[at], selector) == target.elements
  }

  with Pages = pages { relies_on_typing(selector, pages.targets) }
}

test "a value is typed if its field is typed in, in any snapshot" {
  css = each(`[value="on"]`, "[value]")
  radio = "form\n input\n input type=radio value=on <-"
  field = radio.replace("radio", "text")
  expect not relies(css, [radio])
  expect relies(css, [field]) and relies(css, [radio, field])
  expect relies(css.replace("value", "VALUE"), [field.replace("value", "VALUE")])
}

test "that a field has a value is typed, even if CSS can't write the value" {
  expect relies("[value]", ["form\n input\n input value=a\u{0} <-"])
}

test "a value is judged on the element that its step stands for" {
  expect not relies(`[value="a"] input`, ["ol\n li value=a\n  input value=a <-"])
  expect relies(`input[value="a"]`, ["ol\n li value=a\n  input value=a <-"])

  nested = "li value=a\n x-field type=password value=a\n  b <-"
  expect not relies(`[value="a"] b`, [nested])
  expect relies(each(`[value="a"] > b`, `x-field[value] b`, "[value] [value] b"), [nested])
}

test "an own text is private in an editor, however deep" {
  page = "div\n div\n  p | hi <-"
  expect not relies(`:text-is("hi")`, [page])
  expect relies(`:text-is("hi")`, ["div contenteditable" + page.trim_prefix("div")])
}

test "a contained text has to be plain in its own row, whatever the row's size" {
  css = `li:has(:text-is("hi")) a`
  page = "ul\n li\n  p | hi\n li | hi\n  textarea | hi\n  a <-" + "\n  i".repeat(each(0, 60))
  expect relies(css, [page])
  expect not relies(css, [page + "\n  p\n   b | hi"])
}

test "a list needs an untyped match for each element, and for each path that matches" {
  page = "form\n input type=radio value=on <-\n input #note value=on <-"
  expect relies(`[value="on"]`, [page])
  expect not relies(`[value="on"], #note`, [page])
  expect relies(`[type], #note, #note[value="on"]`, [page])
  expect not relies(`[type], #note, [value="gone"]`, [page])
}

test "a text that can't be traced to a root isn't taken as plain, and is no failure" {
  pages = FakePages.new(["ul\n li <-\n  b | hi"])
  selector = read_css(`li:has(:text-is("hi"))`)
  with Pages = pages {
    Pages.element.answer_next(none)
    expect relies_on_typing(selector, pages.targets)
  }
}
