// Keeping a previous selector.

import /selectors { Options, find }
import /src/css_reader { read_css }
import /src/fake_pages { FakePages }
import /src/made_up_site { Theme, made_up_selector, made_up_site, padded_inbox }
import /src/model
import /src/pages { Pages }
import /src/selector { Path, Selector, Step }
import /src/unstable { Unstable }
import ./helpers/calls { again, answer, find_in, found, summary }
import ./helpers/nothing_missed { expect_no_backup_missed, first_round }
import ./helpers/outlines { section }

const checkout = """
  form #checkout
   button type=button | Cancel
   button #pay .primary type=submit | Pay <-
  """

const two_rows = """
  table
   tbody
    tr
     td
      button .del | Delete
    tr
     td
      button .del | Delete <-
  """

test "one result's best is kept by the next call" {
  first = found([checkout])
  expect summary(first) == `#pay; .primary; [type="submit"]`

  second = found([checkout], Options { previous: first.best.selector })
  expect summary(second) == `kept: #pay; .primary; [type="submit"]`
}

test "a previous selector beats a cheaper one, and gets backups of its own" {
  expect again("#checkout .primary", [checkout])
    == `kept: #checkout .primary; #pay; [type="submit"]`
  expect again("#checkout .primary", [checkout], Options { max_backups: 0 })
    == "kept: #checkout .primary"
}

test "a previous selector that isn't exact is passed over" {
  previous = each("#buy", "button", `[type="button"]`)
  expect again(previous, [checkout]) == `#pay; .primary; [type="submit"]`
}

test "a previous selector doesn't excuse bad targets" with Pages = FakePages.new([checkout]) {
  expect again("#buy", [checkout.replace("<-", "")]) fails :nothing_chosen

  twice = Pages.targets + Pages.targets
  expect find(twice, Options { previous: read_css("#pay") }) fails :repeated_snapshot(_)
}

test "a previous selector has to be exact in every snapshot" {
  both_primary = checkout.replace("type=button", ".primary type=button")
  expect again(".primary", [checkout, both_primary]) == `#pay; [type="submit"]`
  expect again(".primary", [checkout, "form #checkout\n a .primary"])
    == `#pay; [type="submit"]; button.primary`
}

test "a fragile previous selector beats stable ones" {
  page = checkout.replace(".primary", ".css-1x9fq2")
  expect again(".css-1x9fq2", [page]) == `kept: .css-1x9fq2 (fragile); #pay; [type="submit"]`
}

test "a previous selector with text is the only one that has any" {
  options = Options { use_text: true, max_backups: 5 }
  expect again(`:text-is("Pay")`, [checkout], options)
    == `kept: :text-is("Pay") (text); #pay; .primary; [type="submit"]`
}

test "a previous list is kept whole and in its order, or not at all" {
  page = "ul\n li #tea .sale <-\n li #jam\n li #oil .sale"
  expect again("#oil, #tea", [page + " <-"]) == "kept: #oil, #tea; .sale"
  expect again("#oil, #tea", [page]) == "#tea"
  expect again("#gone, #tea, #tea", [page]) == "kept: #gone, #tea, #tea"
}

test "a previous selector with position is kept while position is needed" {
  expect summary(found([two_rows])) == "tr:nth-child(2) .del (positional)"
  expect again("tr:nth-child(2) button", [two_rows]) == "kept: tr:nth-child(2) button (positional)"
}

test "a previous selector with position loses to any without" {
  previous = "li:nth-child(2)"
  expect again(previous, ["ul\n li\n li #oil <-"]) == "#oil"
  expect again(previous, ["ul\n li\n li .active <-"]) == ".active (fragile)"
  expect again(previous, ["ul\n li\n li | Oil <-"], Options { use_text: true })
    == `:text-is("Oil") (text)`
}

test "a previous list keeps all its positions while one is needed" {
  previous = "li:nth-child(1), li:nth-child(3)"
  expect again(previous, ["ul\n li #tea <-\n li\n li <-"]) == "kept: {previous} (positional)"
}

test "a previous selector with a marked clue isn't kept" {
  unstable = Unstable { attributes: ["TYPE"], classes: ["prim*"], texts: ["*"] }
  previous = each(
    `[type="submit"]`,
    "#pay[type]",
    ".primary",
    `[class="primary"]`,
    `:text-is("Pay")`,
    "#pay, .prime",
  )
  expect again(previous, [checkout], Options { unstable, use_text: true }) == "#pay"
}

test "with text off, a previous selector's text isn't kept or asked about"
    with Pages = FakePages.new([checkout]) {
  previous = read_css(each(`:text-is("Pay")`, `form:has(:text-is("Pay")) #pay`))
  expect summary(find(Pages.targets, Options { previous })) == `#pay; .primary; [type="submit"]`
  expect not Pages.matches.calls.any(call => call.args.selector.has_clue(clue => clue.is_text()))
}

test "a previous selector's clue may have 200 bytes, and no more" {
  (css, markup) = each(
    (".X", ".X <-"),
    ("#X", "#X <-"),
    (`:text-is("X")`, "| X <-"),
    (`a:has(:text-is("X"))`, "<-\n  b | X"),
  )
  for (name, expected) in [
    ("é".repeat(100), "kept: "),
    ("é".repeat(100) + "b", "a:nth-child(2) "),
  ] {
    page = "div\n a\n a {markup.replace("X", name)}"
    expect again(css.replace("X", name), [page], Options { use_text: true }).starts_with(expected)
  }
}

test "a previous selector isn't kept once its value is typed in" {
  page = "form\n input\n input type=radio value=on <-"
  expect again(`[value="on"]`, [page]) == `kept: [value="on"] (fragile); [type="radio"]`
  expect again(`[value="on"]`, [page.replace("radio", "text")]) == `[type="text"]`
}

test "a previous selector isn't kept once its text is private" {
  page = "div contenteditable\n p\n p | hello <-"
  expect again(`:text-is("hello")`, [page], Options { use_text: true })
    == "p:nth-child(2) (positional)"
}

test "a previous selector is kept though the search wouldn't make it" {
  by_name = `section:has(:text-is("Oil")) button`
  grown = "div{section("Tea", "", 49)}{section("Oil", "<-", 49)}"
  expect again(by_name, [grown], Options { use_text: true }) == "kept: {by_name} (text)"

  renamed = ["p\n a #old <-\n a", "p\n a\n a #new <-"]
  expect found(renamed) fails :no_selector
  expect again("#old, #new", renamed) == "kept: #old, #new"
}

test "a previous selector isn't tidied" {
  last = Step { clues: [:class("primary"), :tag("button"), :class("primary")], is_child: true }
  previous = Selector { paths: [Path { steps: [Step { clues: [] }, last] }] }
  result = found([checkout], Options { previous })
  expect result.best.selector == previous
  expect summary(result) == `kept: * > button.primary.primary; #pay; [type="submit"]`
}

test "a backup doesn't use a class of a previous selector's class attribute" {
  previous = each(`[class="primary"]`, "[class]")
  expect again(previous, [checkout]) == "kept: {previous}; " + `#pay; [type="submit"]`
}

test "a kept selector is cut short only by the searches that it still needs" {
  hurried = Options { max_attempts: 0, max_backups: 0, previous: read_css("#pay") }
  expect not found([checkout], hurried).was_cut_short
  expect found([checkout], Options { ..hurried, max_backups: 1 }).was_cut_short
}

test "a text that's private in a large row is kept only if the search finds it again" {
  small = "div{section("Tea", "", 0)}{section("Oil", "<-", 0)}"
  edited = "div{section("Oil", "<-", 49).replace("h2", "textarea")}{section("Tea", "", 0)}"
  (previous, options) = (`section:has(:text-is("Oil")) button`, Options { use_text: true })
  expect again(previous, [small, edited], options) == "kept: {previous} (text)"
  expect again("div {previous}", [small, edited], options) == "{previous} (text)"
}

test "a best that's passed back is kept, with the same backups" (seed: u64) {
  count = each(1..=3)
  site = if each(false, true) {
    padded_inbox(seed, count)
  } else {
    made_up_site(seed, count, 10, each(Theme.all))
  }

  max_attempts = each(2_000, 3)
  first = find_in(site, max_attempts) catch :no_selector | :gave_up { return }
  expect not first.was_previous_kept

  second = find_in(site, max_attempts, previous: first.best.selector)
  expect second.was_previous_kept and second.best == first.best and second.backups == first.backups

  // The second call makes only some of the first one's searches.
  expect first.was_cut_short or not second.was_cut_short
}

test "a previous selector is kept if the rules allow, and otherwise makes no difference" (
  seed: u64,
) {
  count = each(1..=3)
  var site = if each(false, true) {
    padded_inbox(seed, count)
  } else {
    made_up_site(seed, count, 10, each(Theme.all))
  }

  if seed % 4 == 0 { site.use_text = false }

  previous = made_up_selector(seed, site.pages)
  afresh = answer(site)
  is_position_needless = model.clues_in(previous).any(clue => clue is :position(_))
    and afresh is :found(other)
    and other.best.stability != :positional
  is_allowed = model.may_keep(site.pages, previous, site.unstable, site.use_text)
  is_found_again = afresh is :found(same) and same.best.selector == previous
  if (is_allowed and not is_position_needless) or is_found_again {
    result = find_in(site, 2_000, previous: previous)
    expect result.was_previous_kept and result.best.selector == previous
  } else {
    expect answer(site, previous: previous) == afresh
  }
}

test "a kept selector's backups are independent of it, and none is missed" (seed: u64) {
  site = made_up_site(seed, each(1..=3), 10, each(Theme.all))
  previous = made_up_selector(seed, site.pages)
  result = find_in(site, 1_000_000, previous: previous) catch :no_selector { return }
  if not result.was_previous_kept { return }

  expect_no_backup_missed(site, result)
  for clue in result.backups.flat_map(backup => model.clues_in(backup.selector)) {
    expect not model.clues_in(previous).any(own => model.is_same_clue(own, clue))
  }

  if result.best.stability is :positional {
    expect first_round(site, []) is none | some(:positional)
  }
}
