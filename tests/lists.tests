// Selectors of several paths.

import /src/made_up_site { Theme, made_up_site }
import /src/model
import ./helpers/calls { find_in, shown }

test "elements with nothing in common get a list of paths, and not position" {
  expect shown(["ul\n li #tea <-\n li #jam\n li #oil <-"]) == "#tea, #oil"
}

test "a list prefers a path that matches several elements" {
  page = "ul\n li #a .sale <-\n li #b .sale <-\n li #c .sale <-\n li #d\n li #e <-"
  expect shown([page]) == ".sale, #e"
}

test "a list has no path that the others make needless" {
  page = "ul\n li data-testid=a .sale <-\n li .sale <-\n li\n li #e <-"
  expect shown([page]) == ".sale, #e"
}

test "in a list, only the elements that need position get it" {
  page = "ul\n li .css-1x9fq2 <-\n li\n li <-"
  expect shown([page]) == ".css-1x9fq2, li:nth-child(3) (positional)"
}

test "a list may have an element that some snapshots lack" {
  expect shown(["p\n a #tea <-\n a\n a #oil <-", "p\n a\n a #tea <-"]) == "#tea, #oil"
}

test "fragile clues and lists come before position, however many snapshots there are" {
  count = each(1..=5)
  for (page, expected) in [
    ("ul\n li\n li .active <-", ".active (fragile)"),
    ("ul\n li\n li #tea <-\n li #oil <-", "#tea, #oil"),
    ("ul\n li\n li #tea <-\n li .active <-", "#tea, .active (fragile)"),
  ] {
    expect shown(List.filled(count, page)) == expected
  }
}

test "one path comes before a cheaper list, however many snapshots there are" {
  page = "ul\n li #tea .m-4 <-\n li\n li #oil .m-4 <-"
  expect shown(List.filled(each(1..=5), page)) == ".m-4; #tea, #oil"
}

test "a list doesn't paper over an id that changes" {
  expect shown(["p\n a\n a #old <-", "p\n a\n a #new <-"]) == "a:nth-child(2) (positional)"

  before = "p\n a #old .tea <-\n a\n a #oil <-"
  expect shown([before, before.replace("#old", "#new")]) == ".tea, #oil"
}

test "each path is needed, fits the fullest snapshots, and has position only if it must" (
  seed: u64,
) {
  site = made_up_site(seed, each(1..=4), 10, each(Theme.all))
  paths = find_in(site, 1_000_000).best.selector.paths catch :no_selector { return }
  matched = paths.map(path => model.matched_places(model.before_typing(site.pages), path))
  for at, path in paths {
    own = matched[at]
    expect own.any(place => matched.count(places => places.has(place)) == 1)
    expect model.fullest_snapshots(site.pages).all(places => places.any(place => own.has(place)))

    for index, step in path.steps {
      position = step.clues.first_where(clue => clue is :position(_)) else continue
      expect own.any(place => not model.has_path_to(site.pages, place, clue => {
        clue is not :position(_) and not model.is_marked(clue, site.unstable)
      }))

      // The elements that the step may stand for have to differ in their tags, if it has none.
      places = if index == path.steps.size - 1 {
        copy own
      } else {
        own.flat_map(place => model.ancestors(site.pages, place))
      }

      tags = places
        .filter(place => model.clues_at(site.pages, place).has(position))
        .map(place => copy model.element_at(site.pages, place).tag)
      expect step.clues.any(clue => clue is :tag(_)) or Set.of(tags).size > 1
    }
  }
}
