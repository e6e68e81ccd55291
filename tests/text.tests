// Clues from an element's own text, and then from the texts that it contains.

import /src/made_up_site { Site, made_up_site, padded_inbox }
import /src/model
import /src/unstable { Unstable }
import ./helpers/calls { answer, find_in, found, shown, with_text }
import ./helpers/nothing_missed { expect_nothing_missed, first_round }
import ./helpers/outlines { links, row, section }

const by_oil = `section:has(:text-is("Oil")) button (text)`

const by_bob = `tr:has(:text-is("Bob Fitzgerald")) .del (text)`

test "a button is picked by its text wherever it moves, but only if text is on" {
  page = "div\n button | Cancel\n button | Save draft <-"
  swapped = "div\n button | Save draft <-\n button | Cancel"
  expect shown([page], with_text()) == `:text-is("Save draft") (text)`
  expect shown([page, swapped], with_text()) == `:text-is("Save draft") (text)`
  expect shown([page]) == "button:nth-child(2) (positional)"
  expect found([page, swapped]) fails :no_selector
}

test "text is a backup for cheaper clues" {
  page = "form\n button type=button | Cancel\n button #save type=submit | Save <-"
  expect shown([page], with_text()) == `#save; [type="submit"]; :text-is("Save") (text)`
}

test "each path of a list may have a text" {
  page = "ul\n li | Tea <-\n li | Jam\n li | Oil <-"
  expect shown([page], with_text()) == `:text-is("Tea"), :text-is("Oil") (text)`
}

test "once a selector uses text, no later backup does" {
  // `:text-is("Oil") a` is exact too.
  page = "ul\n li | Tea\n  a | Brew\n li | Oil\n  a .active | Fry <-"
  expect shown([page], with_text()) == `:text-is("Fry") (text); .active (fragile)`
  expect shown([page.replace(".active", "#fry")], with_text()) == `#fry; :text-is("Fry") (text)`
}

test "a text with a digit is fragile, and one that changes isn't used" {
  expect shown([links("Cart (3)")], with_text()) == `:text-is("Cart (3)") (fragile) (text)`
  expect shown([links("Cart (3)"), links("Cart (4)")], with_text()) == "a:nth-child(2) (positional)"
}

test "a text is quoted like a value, and compared exactly" {
  expect shown([links(`Say "hi"`)], with_text()) == `:text-is("Say \"hi\"") (text)`
  expect shown([links("home")], with_text()) == `:text-is("home") (text)`
}

test "a label in a child is a contained text, which needs another clue beside it" {
  page = "div\n button\n  span | Cancel\n button <-\n  span | Save draft"
  expect shown([page], with_text()) == `button:has(:text-is("Save draft")) (text)`

  // `:has(:text-is("Hi"))` would be exact, and cheaper.
  expect shown(["div <-\n p | Hi"], with_text()) == "div; :root"
}

test "a button is picked by a text of its row that isn't marked" {
  page = "table{row("Ann Lee", "Editor")}{row("Bob Fitzgerald", "Admin")} <-"
  expect shown([page], with_text(Unstable { texts: ["bob*"] }))
    == `tr:has(:text-is("Admin")) .del (text)`
  expect shown([page], with_text(Unstable { texts: ["*"] })) == "tr:nth-child(2) .del (positional)"
}

test "a link is picked by the name beside it" {
  page = "ul\n li\n  b | Ann\n  a | Edit\n li\n  b | Bob\n  a | Edit <-"
  expect shown([page], with_text()) == `li:has(:text-is("Bob")) a (text)`
}

test "only an element with at most 50 descendants gives a contained text" {
  tea = "div" + section("Tea", "", 48)
  expect shown([tea + section("Oil", "<-", 48)], with_text()) == by_oil

  larger = each(section("Oil", "<-", 49), section("Oil", "<-", 48) + "\n   i")
  expect shown([tea + larger], with_text()) == "section:nth-child(2) button (positional)"
}

test "a contained text matches an unwanted element that doesn't give it" {
  tea = each(section("Tea", "", 48) + "\n  b | Oil", section("Tea", "", 0) + "\n  textarea | Oil")
  expect shown(["div{tea}{section("Oil", "<-", 48)}"], with_text())
    == "section:nth-child(2) button (positional)"
}

test "a contained text still matches a row that has grown, or that was larger before" {
  small = "div{section("Tea", "", 48)}{section("Oil", "<-", 48)}"
  grown = "div{section("Oil", "<-", 49)}{section("Tea", "", 48)}"
  expect shown([small, grown], with_text()) == by_oil
  expect shown([grown, grown, small], with_text()) == by_oil
}

test "the row's first distinguishing text wins, however long it is" {
  page = "table{row("Ann Lee", "Editor")}{row("Bob Fitzgerald", "Admin")} <-"
  expect shown([page], with_text()) == by_bob
  expect shown([page.replace("table", "table\n caption | Admin")], with_text()) == by_bob
}

test "the first snapshot with a chosen element gives the order of texts" {
  others = "table{row("Ann Lee", "Editor")}"
  by_name = "{others}{row("Bob Fitzgerald", "Admin")} <-"
  by_role = "{others}{row("Admin", "Bob Fitzgerald")} <-"
  expect shown([others, by_name, by_role], with_text()) == by_bob
  expect shown([others, by_role, by_name], with_text()) == `tr:has(:text-is("Admin")) .del (text)`
}

test "the first snapshot gives a list's order too, though another has fewer chosen" {
  others = "table{row("Ann Lee", "Editor")}"
  first = "{others}{row("Bob Fitzgerald", "Admin")} <-{row("Cy", "Editor")} <-"
  later = "{others}\n tr\n  td | Admin\n  td | Bob Fitzgerald\n  button .del | Delete <-"
  expect shown([first, later], with_text())
    == `tr:has(:text-is("Bob Fitzgerald")) .del, tr:has(:text-is("Cy")) .del (text)`
}

test "an earlier text beats a nearer ancestor only if the paths differ in nothing else" {
  card = "\n div\n  b | Ann\n  div\n   i | Editor\n   a"
  page = "main{card}{card.replace("Ann", "Bob").replace("Editor", "Admin")} <-"
  headed = page.replace("main", "main\n h1 | Lee").replace("Bob", "Bob\n  b | Lee")
  expect shown([each(page, headed)], with_text()) == `div:has(:text-is("Bob")) a (text)`
  expect shown([page.replace("\n  div", "\n  span")], with_text())
    == `span:has(:text-is("Admin")) a (text)`
}

test "an earlier text doesn't win if it's fragile" {
  page = "table{row("17", "Ann Lee")}{row("18", "Bob Fitzgerald")} <-"
  expect shown([page], with_text()) == by_bob
}

test "the large wrappers around several chosen rows don't use up the attempts" {
  var lines = List.filled_by(6, depth => " ".repeat(depth) + "div .wide .flat .pad")
  for (name, mark) in [("Ann", "<-"), ("Bob", ""), ("Cy", "<-"), ("Di", "")] {
    for line in ["li", " div .wide .flat .pad", "  b | {name}", "  i | {name}'s", "  a {mark}"] {
      lines.push(" ".repeat(6) + line)
    }
  }

  lines.append(List.filled(50, " ".repeat(6) + "li"))
  (page, wrapped) = (lines.join("\n"), "div\n " + lines.join("\n "))
  expected = `li:has(:text-is("Ann")) a, li:has(:text-is("Cy")) a (text)`
  expect shown([page], with_text()) == expected
  expect shown([page, wrapped], with_text()) == expected
}

test "with text off, a page's texts make no difference" (seed: u64) {
  site = Site { ..made_up_site(seed, each(1..=3), 10, :inbox), use_text: false }
  var blank = copy site
  for edit elements in blank.pages.snapshots {
    for edit element in elements { element.text = "" }
  }

  expect answer(site) == answer(blank)
}

test "every text in a selector is one that a chosen element or an ancestor may give" (seed: u64) {
  count = each(1..=3)
  site = each(made_up_site(seed, count, 10, :inbox), padded_inbox(seed, count))
  result = find_in(site, each(2_000, 3)) catch :no_selector | :gave_up { return }

  given = model.chosen_places(site.pages)
    .flat_map(places => places)
    .flat_map(place => [place] + model.ancestors(site.pages, place))
    .flat_map(place => model.clues_at(site.pages, place))
  for choice in [result.best] + result.backups {
    expect model.clues_in(choice.selector).all(clue => given.has(clue))
  }
}

test "nothing is missed for one element, as those around it cross the limit on size" (seed: u64) {
  var site = padded_inbox(seed, each(1..=3))
  for edit target in site.pages.targets { target.elements.truncate(1) }
  result = find_in(site, 1_000_000) catch :no_selector {
    expect first_round(site, []) is none
    return
  }

  expect_nothing_missed(site, result)
}
