// The rules of every result, on drawn pages. A drawn test of one subject is in that subject's file.

import /selectors { Options, find }
import /src/css_reader { is_same_selector, read_css }
import /src/fake_pages { select_all }
import /src/made_up_site { Theme, deep_pages, made_up_site }
import /src/model
import /src/pages { Pages }
import /src/selector { Clue }
import /src/unstable { Unstable }
import ./helpers/calls { find_in }
import ./helpers/nothing_missed { expect_nothing_missed, first_round }

test "the CSS text keeps every rule, as a made-up site changes" (seed: u64) {
  site = made_up_site(seed, each(1..=4), 10, each(Theme.all))
  result = find_in(site, each(2_000, 3)) catch :no_selector | :gave_up { return }

  var used = List<Clue>()
  for choice in [result.best] + result.backups {
    selector = read_css(choice.css)
    expect is_same_selector(selector, choice.selector)
    for at, target in site.pages.targets {
      expect select_all(site.pages.snapshots[at], selector) == target.elements
    }

    clues = model.clues_in(selector)
    expect not clues.any(clue => model.is_marked(clue, site.unstable))
    expect not clues.any(clue => used.any(earlier => model.is_same_clue(earlier, clue)))
    expect (choice.stability == :positional) == clues.any(clue => clue is :position(_))
    expect choice.uses_text == clues.any(clue => model.text_of(clue) is not none)
    for step in selector.paths.flat_map(path => path.steps) {
      expect step.clues.any(clue => clue is not :contained_text(_))
    }

    used.extend(clues)
  }

  expect result.backups.size <= 3 and result.backups.all(backup => backup.stability != :positional)
}

test "position, fragile clues and failure are each a last resort" (seed: u64) {
  site = made_up_site(seed, each(1..=4), 10, each(Theme.all))
  result = find_in(site, 1_000_000) catch :no_selector {
    expect first_round(site, []) is none
    return
  }

  expect not result.was_cut_short
  expect_nothing_missed(site, result)
}

test "a hurried search misses nothing without saying so" (seed: u64) {
  site = made_up_site(seed, each(1..=4), 10, each(Theme.all))
  result = find_in(site, each(0, 3, 10)) catch e {
    expect e == :gave_up or (e == :no_selector and first_round(site, []) is none)
    expect site.pages.targets.size > 1
    return
  }

  if not result.was_cut_short or site.pages.targets.size == 1 {
    expect_nothing_missed(site, result)
  }
}

// On a made-up site with several snapshots, a hurried call may give up. Here it has to succeed.
test "every rule holds on made-up pages" (seed: u64, marks_name: Bool, is_hurried: Bool) {
  pages = deep_pages(seed)
  unstable = Unstable { attributes: if marks_name { ["name"] } else { [] }, classes: ["b"] }
  options = Options { unstable, max_attempts: if is_hurried { 3 } else { 2_000 } }
  result = with Pages = pages { find(pages.targets, options) }

  var used = Set<Clue>()
  for choice in [result.best] + result.backups {
    for at, target in pages.targets {
      expect select_all(pages.snapshots[at], choice.selector) == target.elements
    }

    expect not choice.css.contains(".b") and not (marks_name and choice.css.contains("[name"))
    expect (choice.stability == :positional) == choice.css.contains(":nth-child")
    expect not choice.selector.clues().any(clue => used.has(clue))
    used.extend(choice.selector.clues())
  }

  expect result.backups.all(backup => backup.stability != :positional)
}

// A made-up site is too shallow to need the long chains of child steps that these pages can.
test "in one snapshot, position is used only if nothing else would do" (
  seed: u64,
  is_hurried: Bool,
) {
  var pages = deep_pages(seed)
  pages.targets.truncate(1)
  is_position_needed = not model.has_selector(pages, clue => clue is not :position(_))

  options = Options { max_attempts: if is_hurried { 0 } else { 2_000 } }
  result = with Pages = pages { find(pages.targets, options) }
  expect (result.best.stability == :positional) == is_position_needed
}

test "the greedy search recovers from a clue that's at different levels in two snapshots" {
  pages = deep_pages(17345937333606793432)
  options = Options { unstable: Unstable { classes: ["b"] }, max_attempts: 3 }
  best = with Pages = pages { find(pages.targets, options).best }
  for at, target in pages.targets {
    expect select_all(pages.snapshots[at], best.selector) == target.elements
  }
}
