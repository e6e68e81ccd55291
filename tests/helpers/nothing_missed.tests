// Compares a result on a made-up site with what the slow model can find.

import /selectors { Found }
import /src/made_up_site { Site, stability_in_site }
import /src/model
import /src/scoring { Stability }
import /src/selector { Clue }

// The first round in which the model has a selector that's independent of the spent clues.
pub fn first_round(site: Site, spent: [Clue], unmatched: [Clue] = []) -> Stability? {
  Stability.all.first_where(round => model.has_selector(site.pages, clue => {
    Int(stability_in_site(clue)) <= Int(round)
      and not model.is_marked(clue, site.unstable)
      and not unmatched.has(clue)
      and not spent.any(earlier => model.is_same_clue(earlier, clue))
  }))
}

// Expects each selector to be as stable as any could be, and none to be missing.
pub fn expect_nothing_missed(site: Site, result: Found, unmatched: [Clue] = []) {
  expect result.best.stability == first_round(site, [], unmatched)
  expect_no_backup_missed(site, result, unmatched)
}

pub fn expect_no_backup_missed(site: Site, result: Found, unmatched: [Clue] = []) {
  var spent = model.clues_in(result.best.selector)
  for choice in result.backups {
    expect choice.stability == first_round(site, spent, unmatched)
    spent.extend(model.clues_in(choice.selector))
  }

  expect result.backups.size == 3 or first_round(site, spent, unmatched) is none | some(:positional)
}
