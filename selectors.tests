import ./src/css_reader { read_css }
import ./src/fake_pages { FakePages, select_all }
import ./src/made_up_site { Theme, made_up_selector, made_up_site, padded_inbox }
import ./src/model
import ./src/pages { ElementId, SnapshotId }
import ./src/selector { Path, Step }
import ./tests/helpers/calls { again, answer, find_in, found, shown, summary }
import ./tests/helpers/nothing_missed { expect_no_backup_missed, first_round }
import ./tests/helpers/outlines { section }

test "a generated class loses to any stable clues" {
  page = "body\n div .cart\n  a .css-1x9fq2 <-\n  p\n a"
  expect shown([page]) == ".cart a; .css-1x9fq2 (fragile)"
}

test "a fragile clue comes before position, and the result says which was used" {
  page = "ul\n li\n li .css-1x9fq2 <-"
  expect shown([page]) == ".css-1x9fq2 (fragile)"

  options = Options { unstable: Unstable { classes: ["css-*"] } }
  expect shown([page], options) == "li:nth-child(2) (positional)"
}

test "a marked attribute is left out, however good it looks" {
  options = Options { unstable: Unstable { attributes: ["id", "data-*"] } }
  expect shown(["p\n a #pay data-testid=pay .pay <-\n a"], options) == ".pay"
}

test "a clue that changes between snapshots isn't used" {
  expect shown(["p\n a #one .pay <-\n a", "p\n a\n a #two .pay <-"]) == ".pay"
}

test "a look-alike in a later snapshot is excluded" {
  before = "body\n main\n  a .pay <-"
  expect shown([before]) == ".pay; a"
  expect shown([before, "body\n main\n  div\n   a .pay <-\n a .pay"]) == "main .pay"
}

test "a snapshot with nothing chosen has no matches" {
  expect shown(["p\n a #pay .cart <-", "p\n a #pay"]) == ".cart"
}

test "several elements are picked out by what they share" {
  expect shown(["p\n a data-sku=a <-\n a data-sku=b <-\n a"]) == "[data-sku]"
}

test "snapshots that contradict each other have no selector" {
  expect shown(["ul\n li <-\n li", "ul\n li\n li <-"]) fails :no_selector
}

test "names that CSS would misread are escaped" {
  expect shown(["p\n a .md:flex <-\n a"]) == `.md\:flex`
  expect shown(["p\n a #user.email <-\n a #user .email"]) == `#user\.email`
  expect shown(["p\n a @click=go <-\n a @click=stop"]) == `[\@click="go"]`
}

test "a tag that CSS can't write isn't used" {
  pages = FakePages.new(["p\n a\u{0} <-\n a\u{fffd}"])
  css = with Pages = pages { find(pages.targets, Options {}).best.css }
  expect select_all(pages.snapshots[0], read_css(css)) == pages.targets[0].elements
}

test "bad targets are refused" with Pages = FakePages.new(["p\n a"]) {
  snapshot = SnapshotId(0)
  link = Target { snapshot, elements: [ElementId(1)] }
  expect find([], Options {}) fails :nothing_chosen
  expect find([Target { snapshot, elements: [] }], Options {}) fails :nothing_chosen
  expect find([link, link], Options {}) fails :repeated_snapshot(_)
  expect find([Target { snapshot, elements: [ElementId(2)] }], Options {}) fails :unknown_element(_)
}

test "an element may be listed twice" with Pages = FakePages.new(["p\n a"]) {
  twice = Target { snapshot: SnapshotId(0), elements: [ElementId(1), ElementId(1)] }
  expect find([twice], Options {}).best.css == "a"
}

test "the result says when a search was cut short" {
  page = "p\n a .big .red <-\n a .big\n a .red"
  expect not found([page]).was_cut_short

  hurried = found([page], Options { max_attempts: 1 })
  expect hurried.was_cut_short and hurried.best.css == ".big.red"
}

test "giving up isn't reported as there being no selector" {
  pages = ["ul\n li <-", "ul\n div\n  li\n div\n  li <-"]
  expect found(pages) fails :no_selector
  expect found(pages, Options { max_attempts: 0 }) fails :gave_up
}

test "a class that a build made up comes after the button's type" {
  (shared, cancel, save) =
    each((".sc-bdVaJa", ".iHZvIS", ".gzVnrw"), ("", ".Button_cancel__aBcde", ".Button_save__xKqwe"))
  page = "div\n button {shared} {cancel} type=button\n button {shared} {save} type=submit <-"
  expect shown([page]) == `[type="submit"]; ` + "{save} (fragile)"
}

test "an id that a framework counted out comes after the field's name" {
  id = each("#mat-input-1", "#mui-2", "#_r_2_", "#ember12")
  page = "form\n input name=a\n input {id} name=b <-"
  expect shown([page]) == `[name="b"]; ` + "{id} (fragile)"
}

test "a handwritten id comes before the field's name" {
  id = each("#mat-header", "#step-2", "#myForm")
  page = "form\n input name=a\n input {id} name=b <-"
  expect shown([page]) == id + `; [name="b"]`
}

test "a handwritten class is stable, unless it's spelled like a generated one" {
  class = each(".card__title", ".addToCart", ".Header")
  expect shown(["div\n a\n a {class} <-"]) == class

  look_alike = each(".navBar", ".jss13")
  expect shown(["div\n a\n a {look_alike} <-"]) == "{look_alike} (fragile)"
}

const checkout = """
  form #checkout
   button type=button | Cancel
   button #pay .primary type=submit | Pay <-
  """

test "one result's best is kept by the next call" {
  first = found([checkout])
  expect summary(first) == `#pay; .primary; [type="submit"]`

  second = found([checkout], Options { previous: first.best.selector })
  expect summary(second) == `kept: #pay; .primary; [type="submit"]`
}

test "a previous selector beats a cheaper one, and gets backups of its own" {
  expect again("#checkout .primary", [checkout])
    == `kept: #checkout .primary; #pay; [type="submit"]`
  expect again("#checkout .primary", [checkout], Options { max_backups: 0 })
    == "kept: #checkout .primary"
}

test "a previous selector that isn't exact is passed over" {
  previous = each("#buy", "button", `[type="button"]`)
  expect again(previous, [checkout]) == `#pay; .primary; [type="submit"]`
}

test "a previous selector doesn't excuse bad targets" with Pages = FakePages.new([checkout]) {
  expect again("#buy", [checkout.replace("<-", "")]) fails :nothing_chosen

  twice = Pages.targets + Pages.targets
  expect find(twice, Options { previous: read_css("#pay") }) fails :repeated_snapshot(_)
}

test "a previous selector has to be exact in every snapshot" {
  both_primary = checkout.replace("type=button", ".primary type=button")
  expect again(".primary", [checkout, both_primary]) == `#pay; [type="submit"]`
  expect again(".primary", [checkout, "form #checkout\n a .primary"])
    == `#pay; [type="submit"]; button.primary`
}

test "a fragile previous selector beats stable ones" {
  page = checkout.replace(".primary", ".css-1x9fq2")
  expect again(".css-1x9fq2", [page]) == `kept: .css-1x9fq2 (fragile); #pay; [type="submit"]`
}

test "a previous selector with text is the only one that has any" {
  options = Options { use_text: true, max_backups: 5 }
  expect again(`:text-is("Pay")`, [checkout], options)
    == `kept: :text-is("Pay") (text); #pay; .primary; [type="submit"]`
}

test "a previous list is kept whole and in its order, or not at all" {
  page = "ul\n li #tea .sale <-\n li #jam\n li #oil .sale"
  expect again("#oil, #tea", [page + " <-"]) == "kept: #oil, #tea; .sale"
  expect again("#oil, #tea", [page]) == "#tea"
  expect again("#gone, #tea, #tea", [page]) == "kept: #gone, #tea, #tea"
}

const two_rows = """
  table
   tbody
    tr
     td
      button .del | Delete
    tr
     td
      button .del | Delete <-
  """

test "a previous selector with position is kept while position is needed" {
  expect summary(found([two_rows])) == "tr:nth-child(2) .del (positional)"
  expect again("tr:nth-child(2) button", [two_rows]) == "kept: tr:nth-child(2) button (positional)"
}

test "a previous selector with position loses to any without" {
  previous = "li:nth-child(2)"
  expect again(previous, ["ul\n li\n li #oil <-"]) == "#oil"
  expect again(previous, ["ul\n li\n li .active <-"]) == ".active (fragile)"
  expect again(previous, ["ul\n li\n li | Oil <-"], Options { use_text: true })
    == `:text-is("Oil") (text)`
}

test "a previous list keeps all its positions while one is needed" {
  previous = "li:nth-child(1), li:nth-child(3)"
  expect again(previous, ["ul\n li #tea <-\n li\n li <-"]) == "kept: {previous} (positional)"
}

test "a previous selector with a marked clue isn't kept" {
  unstable = Unstable { attributes: ["TYPE"], classes: ["prim*"], texts: ["*"] }
  previous = each(
    `[type="submit"]`,
    "#pay[type]",
    ".primary",
    `[class="primary"]`,
    `:text-is("Pay")`,
    "#pay, .prime",
  )
  expect again(previous, [checkout], Options { unstable, use_text: true }) == "#pay"
}

test "with text off, a previous selector's text isn't kept or asked about"
    with Pages = FakePages.new([checkout]) {
  previous = read_css(each(`:text-is("Pay")`, `form:has(:text-is("Pay")) #pay`))
  expect summary(find(Pages.targets, Options { previous })) == `#pay; .primary; [type="submit"]`
  expect not Pages.matches.calls.any(call => call.args.selector.has_clue(clue => clue.is_text()))
}

test "a previous selector's clue may have 200 bytes, and no more" {
  (css, markup) = each(
    (".X", ".X <-"),
    ("#X", "#X <-"),
    (`:text-is("X")`, "| X <-"),
    (`a:has(:text-is("X"))`, "<-\n  b | X"),
  )
  for (name, expected) in [
    ("é".repeat(100), "kept: "),
    ("é".repeat(100) + "b", "a:nth-child(2) "),
  ] {
    page = "div\n a\n a {markup.replace("X", name)}"
    expect again(css.replace("X", name), [page], Options { use_text: true }).starts_with(expected)
  }
}

test "a previous selector isn't kept once its value is typed in" {
  page = "form\n input\n input type=radio value=on <-"
  expect again(`[value="on"]`, [page]) == `kept: [value="on"] (fragile); [type="radio"]`
  expect again(`[value="on"]`, [page.replace("radio", "text")]) == `[type="text"]`
}

test "a previous selector isn't kept once its text is private" {
  page = "div contenteditable\n p\n p | hello <-"
  expect again(`:text-is("hello")`, [page], Options { use_text: true })
    == "p:nth-child(2) (positional)"
}

test "a previous selector is kept though the search wouldn't make it" {
  by_name = `section:has(:text-is("Oil")) button`
  grown = "div{section("Tea", "", 49)}{section("Oil", "<-", 49)}"
  expect again(by_name, [grown], Options { use_text: true }) == "kept: {by_name} (text)"

  renamed = ["p\n a #old <-\n a", "p\n a\n a #new <-"]
  expect found(renamed) fails :no_selector
  expect again("#old, #new", renamed) == "kept: #old, #new"
}

test "a previous selector isn't tidied" {
  last = Step { clues: [:class("primary"), :tag("button"), :class("primary")], is_child: true }
  previous = Selector { paths: [Path { steps: [Step { clues: [] }, last] }] }
  result = found([checkout], Options { previous })
  expect result.best.selector == previous
  expect summary(result) == `kept: * > button.primary.primary; #pay; [type="submit"]`
}

test "a backup doesn't use a class of a previous selector's class attribute" {
  previous = each(`[class="primary"]`, "[class]")
  expect again(previous, [checkout]) == "kept: {previous}; " + `#pay; [type="submit"]`
}

test "a kept selector is cut short only by the searches that it still needs" {
  hurried = Options { max_attempts: 0, max_backups: 0, previous: read_css("#pay") }
  expect not found([checkout], hurried).was_cut_short
  expect found([checkout], Options { ..hurried, max_backups: 1 }).was_cut_short
}

test "a best that's passed back is kept, with the same backups" (seed: u64) {
  count = each(1..=3)
  site = if each(false, true) {
    padded_inbox(seed, count)
  } else {
    made_up_site(seed, count, 10, each(Theme.all))
  }

  max_attempts = each(2_000, 3)
  first = find_in(site, max_attempts) catch :no_selector | :gave_up { return }
  expect not first.was_previous_kept

  second = find_in(site, max_attempts, previous: first.best.selector)
  expect second.was_previous_kept and second.best == first.best and second.backups == first.backups

  // The second call makes only some of the first one's searches.
  expect first.was_cut_short or not second.was_cut_short
}

test "a text that's private in a large row is kept only if the search finds it again" {
  small = "div{section("Tea", "", 0)}{section("Oil", "<-", 0)}"
  edited = "div{section("Oil", "<-", 49).replace("h2", "textarea")}{section("Tea", "", 0)}"
  (previous, options) = (`section:has(:text-is("Oil")) button`, Options { use_text: true })
  expect again(previous, [small, edited], options) == "kept: {previous} (text)"
  expect again("div {previous}", [small, edited], options) == "{previous} (text)"
}

test "a previous selector is kept if the rules allow, and otherwise makes no difference" (
  seed: u64,
) {
  count = each(1..=3)
  var site = if each(false, true) {
    padded_inbox(seed, count)
  } else {
    made_up_site(seed, count, 10, each(Theme.all))
  }

  if seed % 4 == 0 { site.use_text = false }

  previous = made_up_selector(seed, site.pages)
  afresh = answer(site)
  is_position_needless = model.clues_in(previous).any(clue => clue is :position(_))
    and afresh is :found(other)
    and other.best.stability != :positional
  is_allowed = model.may_keep(site.pages, previous, site.unstable, site.use_text)
  is_found_again = afresh is :found(same) and same.best.selector == previous
  if (is_allowed and not is_position_needless) or is_found_again {
    result = find_in(site, 2_000, previous: previous)
    expect result.was_previous_kept and result.best.selector == previous
  } else {
    expect answer(site, previous: previous) == afresh
  }
}

test "a kept selector's backups are independent of it, and none is missed" (seed: u64) {
  site = made_up_site(seed, each(1..=3), 10, each(Theme.all))
  previous = made_up_selector(seed, site.pages)
  result = find_in(site, 1_000_000, previous: previous) catch :no_selector { return }
  if not result.was_previous_kept { return }

  expect_no_backup_missed(site, result)
  for clue in result.backups.flat_map(backup => model.clues_in(backup.selector)) {
    expect not model.clues_in(previous).any(own => model.is_same_clue(own, clue))
  }

  if result.best.stability is :positional {
    expect first_round(site, []) is none | some(:positional)
  }
}
