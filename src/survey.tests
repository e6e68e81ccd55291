import ./fake_pages { FakePages }
import ./pages { SnapshotId }
import ./selector { Attribute }
import ./unstable { Unstable }

fn place(element: u64) -> Place {
  Place { snapshot: SnapshotId(0), element: ElementId(element) }
}

fn Survey.clues_by_level(edit self, element: u64) -> List<List<Clue>> {
  @lineage(place(element)).map(profile => profile.clues.map(id => copy @clue(id)))
}

const form = """
  form #login
   input
   button .big .big .x-1 type=submit data-row=7
  """

test "a lineage has each allowed clue once" with Pages = FakePages.new([form]) {
  unstable = Unstable { attributes: ["data-*"], classes: ["x-*"] }
  var survey = Survey.new(CluePolicy { unstable })
  submit = Attribute { name: "type", value: "submit" }
  login = Attribute { name: "id", value: "login" }
  expect survey.clues_by_level(2) == [
    [:tag("button"), :position(2), :attribute(submit), :has_attribute("type"), :class("big")],
    [:tag("form"), :position(1), :root, :attribute(login)],
  ]
}

test "an element is asked about only once" with Pages = FakePages.new([form]) {
  var survey = Survey.new()
  for element in [1, 2, 1] { _ = survey.lineage(place(u64(element))) }
  expect Pages.element.calls.size == 3
}

test "an unknown element is reported" with Pages = FakePages.new([form]) {
  var survey = Survey.new()
  expect survey.lineage(place(9)) fails :unknown_element(_)
}

test "a cycle of parents is reported" {
  var pages = FakePages.new([form]), survey = Survey.new()
  pages.snapshots[0][0].parent = ElementId(2)
  with Pages = pages { expect survey.lineage(place(1)) fails :parent_cycle(_) }
}

test "a lineage has own and contained texts in the page's order, and no private one" {
  page =
    "li | Row\n p\n  b | Bob\n script | go()\n div contenteditable\n  p | Hi\n a | Edit\n b | Bob"
  var survey = Survey.new(CluePolicy { use_text: true })
  with Pages = FakePages.new([page]) {
    expect survey.clues_by_level(6).map(clues => clues.filter(clue => clue.is_text()))
      == [[:own_text("Edit")], [:own_text("Row"), :contained_text("Bob"), :contained_text("Edit")]]
    expect Pages.element.calls.size == 8 and Pages.children.calls.size == 8
  }
}

test "with text off, nothing is asked about children" with Pages = FakePages.new([form]) {
  var survey = Survey.new()
  _ = survey.lineage(place(1))
  expect Pages.children.calls.is_empty()
}

test "a large element isn't read" with Pages = FakePages.new(["ul" + "\n li | Tea".repeat(200)]) {
  var survey = Survey.new(CluePolicy { use_text: true })
  expect survey.clues_by_level(0) == [[:tag("ul"), :position(1), :root]]
  expect Pages.element.calls.size == 1
}
