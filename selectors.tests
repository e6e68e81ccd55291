import ./src/fake_pages { FakePages }
import ./src/pages { ElementId, SnapshotId }

fn found(outlines: [Str], options: Options = Options {}) -> Found {
  pages = FakePages.new(outlines)
  with Pages = pages { find(pages.targets, options) }
}

fn best(outlines: [Str], options: Options = Options {}) -> (Text, Stability) {
  choice = found(outlines, options).best
  (choice.css, choice.stability)
}

test "a generated class loses to any stable clues" {
  page = "body\n div .cart\n  a .css-1x9fq2 <-\n  p\n a"
  expect best([page]) == (".cart a", :stable)
}

test "a fragile clue comes before position, and the result says which was used" {
  page = "ul\n li\n li .css-1x9fq2 <-"
  expect best([page]) == (".css-1x9fq2", :fragile)

  options = Options { unstable: Unstable { classes: ["css-*"] } }
  expect best([page], options) == ("li:nth-child(2)", :positional)
}

test "a marked attribute is left out, however good it looks" {
  options = Options { unstable: Unstable { attributes: ["id", "data-*"] } }
  expect best(["p\n a #pay data-testid=pay .pay <-\n a"], options) == (".pay", :stable)
}

test "a clue that changes between snapshots isn't used" {
  expect best(["p\n a #one .pay <-\n a", "p\n a\n a #two .pay <-"]) == (".pay", :stable)
}

test "a look-alike in a later snapshot is excluded" {
  before = "body\n main\n  a .pay <-"
  expect best([before]).0 == ".pay"
  expect best([before, "body\n main\n  div\n   a .pay <-\n a .pay"]).0 == "main .pay"
}

test "a snapshot with nothing chosen has no matches" {
  expect best(["p\n a #pay .cart <-", "p\n a #pay"]).0 == ".cart"
}

test "several elements are picked out by what they share" {
  expect best(["p\n a data-sku=a <-\n a data-sku=b <-\n a"]).0 == "[data-sku]"
}

test "snapshots that contradict each other have no selector" {
  expect best(["ul\n li <-\n li", "ul\n li\n li <-"]) fails :no_selector
}

test "bad targets are refused" with Pages = FakePages.new(["p\n a"]) {
  snapshot = SnapshotId(0)
  link = Target { snapshot, elements: [ElementId(1)] }
  expect find([], Options {}) fails :nothing_chosen
  expect find([Target { snapshot, elements: [] }], Options {}) fails :nothing_chosen
  expect find([link, link], Options {}) fails :repeated_snapshot(_)
  expect find([Target { snapshot, elements: [ElementId(2)] }], Options {}) fails :unknown_element(_)
}

test "an element may be listed twice" with Pages = FakePages.new(["p\n a"]) {
  twice = Target { snapshot: SnapshotId(0), elements: [ElementId(1), ElementId(1)] }
  expect find([twice], Options {}).best.css == "a"
}

test "the result says when a search was cut short" {
  page = "p\n a .big .red <-\n a .big\n a .red"
  expect not found([page]).was_cut_short

  hurried = found([page], Options { max_attempts: 1 })
  expect hurried.was_cut_short and hurried.best.css == ".big.red"
}

test "elements with nothing in common get a list of paths, and not position" {
  expect best(["ul\n li #tea <-\n li #jam\n li #oil <-"]) == ("#tea, #oil", :stable)
}

test "a list prefers a path that matches several elements" {
  page = "ul\n li #a .sale <-\n li #b .sale <-\n li #c .sale <-\n li #d\n li #e <-"
  expect best([page]).0 == ".sale, #e"
}

test "a list has no path that the others make needless" {
  page = "ul\n li data-testid=a .sale <-\n li .sale <-\n li\n li #e <-"
  expect best([page]).0 == ".sale, #e"
}

test "in a list, only the elements that need position get it" {
  page = "ul\n li .css-1x9fq2 <-\n li\n li <-"
  expect best([page]) == (".css-1x9fq2, li:nth-child(3)", :positional)
}

test "a list may have an element that some snapshots lack" {
  expect best(["p\n a #tea <-\n a\n a #oil <-", "p\n a\n a #tea <-"]).0 == "#tea, #oil"
}

test "a list doesn't paper over an id that changes" {
  expect best(["p\n a\n a #old <-", "p\n a\n a #new <-"]).1 == :positional

  before = "p\n a #old .tea <-\n a\n a #oil <-"
  expect best([before, before.replace("#old", "#new")]).0 == ".tea, #oil"
}
