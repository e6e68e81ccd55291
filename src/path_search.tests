import random
import ./clues { CluePolicy }
import ./css_reader { is_same_selector }
import ./css_text { to_css }
import ./fake_pages { FakePages, random_outline }
import ./made_up_site { made_up_site, stability_in_site }
import ./model
import ./pages { ElementId, Target }
import ./path_model { exact_paths, matches_all_chosen, model_cost }
import ./scoring { Stability }
import ./selector { Path }
import ./unstable { Unstable }

type Searched { path: Path?, was_cut_short: Bool }

// Searches for one path to all the chosen elements. A test that counts the questions calls this
// under a `Pages` of its own.
fn search_in(targets: [Target], rules: Rules, policy: CluePolicy = CluePolicy {}) -> Searched {
  var survey = Survey.new(policy)
  job = Job.new(targets, edit survey)
  outcome = find_path(job, job.whole_goal(), rules, edit survey)
  path = outcome.description.map(description => description.path(survey))
  Searched { path, was_cut_short: outcome.was_cut_short }
}

fn search(
  pages: FakePages,
  stability: Stability = :stable,
  max_attempts: Size = 2_000,
  policy: CluePolicy = CluePolicy {},
) -> Path? {
  with Pages = pages {
    search_in(pages.targets, Rules { stability, max_attempts }, policy).path
  }
}

fn css_of(path: Path?) -> Text { to_css(Selector { paths: [path else return "none"] }) }

fn css(outline: Str, stability: Stability = :stable) -> Text {
  css_of(search(FakePages.new([outline]), stability))
}

fn untagged_positions(path: Path) -> Int {
  path.steps.count(step => {
    step.clues.any(clue => clue is :position(_)) and not step.clues.any(clue => clue is :tag(_))
  })
}

// Each contained text of the path, with the number of its step.
fn contained_texts(path: Path) -> Set<(Int, Text)> {
  var texts = Set<(Int, Text)>()
  for at, step in path.steps {
    for clue in step.clues {
      if clue is :contained_text(text) { texts.put((at, text)) }
    }
  }

  texts
}

fn without_contained_texts(take path: Path) -> Selector {
  for edit step in path.steps { step.clues.retain(clue => clue is not :contained_text(_)) }
  Selector { paths: [path] }
}

// The model takes exponential time in an element's clues, so these leave it few.
const few_clues = Unstable { attributes: ["data-*", "@*", "id"], classes: ["css-*", "md:*"] }

test "the most stable clue wins" {
  expect css("body\n a .pay #pay data-testid=pay <-\n a") == `[data-testid="pay"]`
  expect css("body\n a .pay #pay <-\n a") == "#pay"
}

test "clues are combined when none is enough alone" {
  expect css("body\n a .big .red <-\n a .big\n a .red") == ".big.red"
}

test "the nearest of equally good ancestors is used" {
  expect css("body\n div #outer\n  div #inner\n   a <-\n a") == "#inner a"
}

test "child steps exclude nested look-alikes" {
  expect css("nav\n ul\n  li <-\n   ul\n    li") == "nav > ul > li"
  expect css("div\n div <-\n  div") == ":root > div"
}

test "twins can only be told apart by position" {
  expect css("ul\n li\n li <-", :fragile) == "none"
  expect css("ul\n li\n li <-", :positional) == "li:nth-child(2)"
}

test "a position goes without a tag only if the tag differs" {
  expect css("main\n ul\n  li\n  li <-\n ul\n  p\n  p <-", :positional) == "ul :nth-child(2)"
}

test "the tag beside a position makes other clues needless" {
  row = "\n tr\n  td\n  td\n   button .del"
  pages = FakePages.new(["table{row}{row} <-"])
  expect css_of(search(pages, :positional, max_attempts: each(2_000, 0))) == "tr:nth-child(2) .del"
}

test "a position isn't charged for a tag that differs" {
  page = "p\n p\n  a data-testid=x\n p\n  b\n  a data-testid=x <-"
  pages = FakePages.new([page, page.replace("\n p", "\n div")])
  expect css_of(search(pages, :positional)) == `:nth-child(2) [data-testid="x"]`
}

test "a position's tag counts in the tie-break too" {
  page = "nav .far\n hr\n li\n  div\n   br\n   br\n   p .near\n    a"
  (no_outer, no_inner) = (page.replace("\n hr", ""), page.replace("\n   br", ""))
  outlines: List<Text> = [
    "{page} <-",
    no_outer.replace("\n   br", ""),
    no_outer.replace(" .far", ""),
    no_inner.replace(" .near", ""),
    page.replace(" .far", "").replace(" .near", ""),
  ]

  // `li:nth-child(2) .near a` costs the same, and is nearer only if its tag isn't counted.
  pages = FakePages.new(outlines.map(outline => outline[..]))
  expect css_of(search(pages, :positional)) == ".far p:nth-child(3) a"
}

test "the greedy search drops the clues that it turns out not to need" {
  pages = FakePages.new(["p\n a .x .y lang=de <-\n a .y\n a .x .y"])
  expect css_of(search(pages, max_attempts: 0)) == "[lang]"
}

test "unwanted matches guide the search past clues that don't help" {
  card = " div .card .wide .flat\n  div .body .pad\n   a .buy .big type=button"
  lines = List.filled_by(40, at => if at == 20 {
    card.replace(".flat", ".flat lang=de") + " <-"
  } else {
    card
  })

  pages = FakePages.new(["main .shop\n" + lines.join("\n")])
  with Pages = pages {
    rules = Rules { stability: :stable, max_attempts: 20 }
    found = search_in(pages.targets, rules)
    expect css_of(found.path) == "[lang] .buy" and not found.was_cut_short
    expect Pages.matches.calls.size == 2
    expect Pages.element.calls.size <= 10
  }
}

test "a typed-in field with the same value guides the search like any other unwanted match" {
  row = " div .row .wide .flat\n  p .cell .pad\n   input .big"
  outline = "form .shop\n{row} type=radio\n{row} value=on\n{row} type=radio value=on <-"
  pages = FakePages.new([outline])
  policy = CluePolicy { unstable: Unstable { attributes: ["type"] } }
  with Pages = pages {
    rules = Rules { stability: :fragile, max_attempts: 2_000 }
    found = search_in(pages.targets, rules, policy)
    expect Pages.matches.calls.size <= 2
    expect found.path is none and not found.was_cut_short
  }
}

test "a large wrapper that contains the text guides the search like any other unwanted match" {
  row = "\n  div .wide .flat\n   b | Ann\n   a .buy .big"
  pages = FakePages.new(["main\n div .wide .flat{row.repeat(30)}{row.replace("Ann", "Bob")} <-"])
  policy = CluePolicy { use_text: true }
  with Pages = pages {
    rules = Rules { stability: :stable, max_attempts: 2_000 }
    found = search_in(pages.targets, rules, policy)
    expect css_of(found.path).contains(`:has(:text-is("Bob")) > .`)
    expect Pages.matches.calls.size <= 3
  }
}

// The tests on made-up sites take the model's budget from the path that was found, so they can't
// tell when one is missed. This has no budget, and its snapshots are unrelated pages.
test "it finds a path when one exists, and none is cheaper" (seed: u64) {
  var rng = random.new(seed)
  outlines = List.filled_by(1 + rng.below(2), _ => random_outline(edit rng, 7))
  var pages = FakePages.new(outlines.map(outline => outline[..]))

  // The first is near the root, since the model takes exponential time in its depth.
  pages.targets[0].elements.push(ElementId(u64(rng.below(3))))
  for edit target in pages.targets {
    if rng.below(2) == 0 { target.elements.push(ElementId(u64(3 + rng.below(4)))) }
  }

  exact = exact_paths(pages, Int.max_value(), clue => stability_in_site(clue) is :stable)
  found = search(pages)
  expect found.map(model_cost) == exact.map(other => model_cost(other.path)).min()
  if found is some(path) {
    expect model.matches_chosen(pages, Selector { paths: [path] })
  }
}

// This needs no model, so its page can be larger than any other drawn here.
test "for one element, the greedy search finds a path whenever the full one does" (seed: u64) {
  var rng = random.new(seed)
  var pages = FakePages.new([random_outline(edit rng, 20)])
  pages.targets[0].elements.push(ElementId(u64(rng.below(20))))
  stability = each(Stability.all)

  greedy = search(pages, stability, max_attempts: 0)
  expect (greedy is none) == (search(pages, stability) is none)
  expect greedy is not none or stability != :positional
  if greedy is some(path) {
    expect model.matches_chosen(pages, Selector { paths: [path] })
  }
}

test "in every round, no path is cheaper, or as cheap with nearer ancestors" (seed: u64) {
  pages = made_up_site(seed, each(1..=3), 14).pages
  round = each(Stability.all)
  found = search(pages, round, 1_000_000, CluePolicy { unstable: few_clues }) else return

  // That leaves room for a tag that's charged for and can't be written.
  budget = model_cost(found)
    + untagged_positions(found) * (scoring.cost(:tag("div")) + scoring.ancestor_cost)
  exact = exact_paths(pages, budget, clue => {
    Int(stability_in_site(clue)) <= Int(round) and not model.is_marked(clue, few_clues)
  })

  own = exact.filter(other => {
    is_same_selector(Selector { paths: [other.path] }, Selector { paths: [found] })
  })

  expect not own.is_empty()
  expect own.map(each => each.rank).min() == exact.map(each => each.rank).min()
}

test "with text, no path is cheaper, or as cheap with an earlier text" (seed: u64) {
  pages = made_up_site(seed, each(1..=3), 12, :inbox).pages
  round = each(Stability.stable, Stability.fragile)
  found = search(pages, round, 1_000_000, CluePolicy { use_text: true }) else return

  // A text that's plain on the first chosen element may be private on another.
  replayed = model.before_typing(pages)
  exact = exact_paths(pages, model_cost(found), clue => Int(stability_in_site(clue)) <= Int(round))
    .filter(other => matches_all_chosen(other.path, replayed))
  alike = exact.filter(other => {
    is_same_selector(without_contained_texts(other.path), without_contained_texts(found))
  })

  own = contained_texts(found)
  expect exact.all(other => other.rank.0 == model_cost(found))
  expect alike.any(other => contained_texts(other.path) == own)
  expect alike.map(other => other.rank).min() == exact.map(other => other.rank).min()

  seed_place = model.chosen_places(pages).flat_map(places => places)[0]
  written = pages.snapshots[Int(u64(seed_place.snapshot))].map(element => element.text)
  for texts in alike.map(other => contained_texts(other.path)) {
    [(step, winner)] = own.difference(texts).keys() else continue
    [(other_step, loser)] = texts.difference(own).keys() else continue
    if step != other_step { continue }

    // A text may be written more than once.
    first = written.find(winner) else panic("it's in the page")
    expect written[first..].has(loser)
  }
}
