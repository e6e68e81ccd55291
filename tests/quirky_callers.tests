// Callers whose matching differs from what their elements imply.

import random
import /selectors { Options, find }
import /src/fake_pages { FakePages }
import /src/made_up_site { Theme, made_up_site }
import /src/model
import /src/pages { Pages }
import /src/selector { Attribute, Clue }
import ./helpers/calls { find_in, summary }
import ./helpers/nothing_missed { expect_nothing_missed, first_round }
import ./helpers/quirky_pages { Quirks, QuirkyPages }

fn shown_with(quirks: Quirks, outline: Str, max_attempts: Size = 2_000) -> Text {
  pages = FakePages.new([outline])
  with Pages = QuirkyPages { pages, quirks } {
    summary(find(pages.targets, Options { max_attempts }))
  }
}

test "the caller's matching has the last word" {
  expect shown_with(Quirks { ignores_case: true }, "p\n a type=go lang=de <-\n a type=GO")
    == "[lang]"

  hides_id = Quirks { unmatched: [:attribute(Attribute { name: "id", value: "pay" })] }
  expect shown_with(hides_id, "p\n a #pay .pay <-\n a") == ".pay"

  two_chosen = "p\n a #tea <-\n a\n a #oil <-"
  expect shown_with(Quirks { breaks_lists: true }, two_chosen) fails :inconsistent_matches
}

test "a position goes without a tag that the caller can't match" {
  page = "svg\n lineargradient\n lineargradient <-"
  quirks = Quirks { unmatched: [:tag("lineargradient")] }
  expect shown_with(quirks, page) == ":nth-child(2) (positional)"
  expect shown_with(quirks, page, 0) == "cut short: :nth-child(2) (positional)"
}

test "a search that's cut short gets past an attribute that the caller can't match" {
  page = "svg\n use xlink:href=#up\n use xlink:href=#down <-"
  link = Attribute { name: "xlink:href", value: "#down" }
  quirks = Quirks { unmatched: [:attribute(link), :has_attribute(link.name)] }
  expect shown_with(quirks, page) == "use:nth-child(2) (positional)"
  expect shown_with(quirks, page, each(3, 0)) == "cut short: use:nth-child(2) (positional)"
}

test "clues that the caller can't match are as good as absent" (seed: u64) {
  site = made_up_site(seed, each(1..=3), 10, each(Theme.shop, Theme.inbox))
  var rng = random.new(seed), unmatched = List<Clue>()
  for place in model.chosen_places(site.pages).flat_map(places => places) {
    for above in [place] + model.ancestors(site.pages, place) {
      for clue in model.clues_at(site.pages, above) {
        if rng.below(8) == 0 { unmatched.push(clue) }
      }
    }
  }

  max_attempts = each(1_000_000, 3, 0)
  may_miss = max_attempts <= 3 and site.pages.targets.size > 1
  result = find_in(site, max_attempts, unmatched) catch e {
    expect e == :no_selector or (e == :gave_up and max_attempts <= 3)
    expect first_round(site, [], unmatched) is none or (e == :gave_up and may_miss)
    return
  }

  if not (result.was_cut_short and may_miss) { expect_nothing_missed(site, result, unmatched) }
}
