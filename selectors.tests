// How `find` chooses the best selector, and how it fails. Each other subject has a file in tests/.

import ./src/css_reader { read_css }
import ./src/fake_pages { FakePages, select_all }
import ./src/pages { ElementId, SnapshotId }
import ./tests/helpers/calls { found, shown }

test "a generated class loses to any stable clues" {
  page = "body\n div .cart\n  a .css-1x9fq2 <-\n  p\n a"
  expect shown([page]) == ".cart a; .css-1x9fq2 (fragile)"
}

test "a fragile clue comes before position, and the result says which was used" {
  page = "ul\n li\n li .css-1x9fq2 <-"
  expect shown([page]) == ".css-1x9fq2 (fragile)"

  options = Options { unstable: Unstable { classes: ["css-*"] } }
  expect shown([page], options) == "li:nth-child(2) (positional)"
}

test "a marked attribute is left out, however good it looks" {
  options = Options { unstable: Unstable { attributes: ["id", "data-*"] } }
  expect shown(["p\n a #pay data-testid=pay .pay <-\n a"], options) == ".pay"
}

test "a class that a build made up comes after the button's type" {
  (shared, cancel, save) =
    each((".sc-bdVaJa", ".iHZvIS", ".gzVnrw"), ("", ".Button_cancel__aBcde", ".Button_save__xKqwe"))
  page = "div\n button {shared} {cancel} type=button\n button {shared} {save} type=submit <-"
  expect shown([page]) == `[type="submit"]; ` + "{save} (fragile)"
}

test "an id that a framework counted out comes after the field's name" {
  id = each("#mat-input-1", "#mui-2", "#_r_2_", "#ember12")
  page = "form\n input name=a\n input {id} name=b <-"
  expect shown([page]) == `[name="b"]; ` + "{id} (fragile)"
}

test "a handwritten id comes before the field's name" {
  id = each("#mat-header", "#step-2", "#myForm")
  page = "form\n input name=a\n input {id} name=b <-"
  expect shown([page]) == id + `; [name="b"]`
}

test "a handwritten class is stable, unless it's spelled like a generated one" {
  class = each(".card__title", ".addToCart", ".Header")
  expect shown(["div\n a\n a {class} <-"]) == class

  look_alike = each(".navBar", ".jss13")
  expect shown(["div\n a\n a {look_alike} <-"]) == "{look_alike} (fragile)"
}

test "a clue that changes between snapshots isn't used" {
  expect shown(["p\n a #one .pay <-\n a", "p\n a\n a #two .pay <-"]) == ".pay"
}

test "a look-alike in a later snapshot is excluded" {
  before = "body\n main\n  a .pay <-"
  expect shown([before]) == ".pay; a"
  expect shown([before, "body\n main\n  div\n   a .pay <-\n a .pay"]) == "main .pay"
}

test "a snapshot with nothing chosen has no matches" {
  expect shown(["p\n a #pay .cart <-", "p\n a #pay"]) == ".cart"
}

test "several elements are picked out by what they share" {
  expect shown(["p\n a data-sku=a <-\n a data-sku=b <-\n a"]) == "[data-sku]"
}

test "names that CSS would misread are escaped" {
  expect shown(["p\n a .md:flex <-\n a"]) == `.md\:flex`
  expect shown(["p\n a #user.email <-\n a #user .email"]) == `#user\.email`
  expect shown(["p\n a @click=go <-\n a @click=stop"]) == `[\@click="go"]`
}

test "a tag that CSS can't write isn't used" {
  pages = FakePages.new(["p\n a\u{0} <-\n a\u{fffd}"])
  css = with Pages = pages { find(pages.targets, Options {}).best.css }
  expect select_all(pages.snapshots[0], read_css(css)) == pages.targets[0].elements
}

test "an element may be listed twice" with Pages = FakePages.new(["p\n a"]) {
  twice = Target { snapshot: SnapshotId(0), elements: [ElementId(1), ElementId(1)] }
  expect find([twice], Options {}).best.css == "a"
}

test "the result says when a search was cut short" {
  page = "p\n a .big .red <-\n a .big\n a .red"
  expect not found([page]).was_cut_short

  hurried = found([page], Options { max_attempts: 1 })
  expect hurried.was_cut_short and hurried.best.css == ".big.red"
}

test "snapshots that contradict each other have no selector" {
  expect shown(["ul\n li <-\n li", "ul\n li\n li <-"]) fails :no_selector
}

test "giving up isn't reported as there being no selector" {
  pages = ["ul\n li <-", "ul\n div\n  li\n div\n  li <-"]
  expect found(pages) fails :no_selector
  expect found(pages, Options { max_attempts: 0 }) fails :gave_up
}

test "bad targets are refused" with Pages = FakePages.new(["p\n a"]) {
  snapshot = SnapshotId(0)
  link = Target { snapshot, elements: [ElementId(1)] }
  expect find([], Options {}) fails :nothing_chosen
  expect find([Target { snapshot, elements: [] }], Options {}) fails :nothing_chosen
  expect find([link, link], Options {}) fails :repeated_snapshot(_)
  expect find([Target { snapshot, elements: [ElementId(2)] }], Options {}) fails :unknown_element(_)
}
