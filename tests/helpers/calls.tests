// The ways that tests call `find`, on outlines or on a made-up site.

import /selectors { Found, Options, find }
import /src/css_reader { read_css }
import /src/fake_pages { FakePages }
import /src/made_up_site { Site }
import /src/pages { Pages }
import /src/problem { Problem }
import /src/selector { Clue, Selector }
import /src/unstable { Unstable }
import ./quirky_pages { Quirks, QuirkyPages }

pub fn found(outlines: [Str], options: Options = Options {}) -> Found {
  pages = FakePages.new(outlines)
  with Pages = pages { find(pages.targets, options) }
}

// Shows all of a result, best first, as in `kept: .active (fragile); #pay`.
pub fn summary(result: Found) -> Text {
  choices = ([result.best] + result.backups).map(choice => {
    label = if choice.stability is :stable { "" } else { " ({choice.stability.name})" }
    choice.css + label + if choice.uses_text { " (text)" } else { "" }
  })

  kept = if result.was_previous_kept { "kept: " } else { "" }
  cut_short = if result.was_cut_short { "cut short: " } else { "" }
  kept + cut_short + choices.join("; ")
}

pub fn shown(outlines: [Str], options: Options = Options {}) -> Text {
  summary(found(outlines, options))
}

pub fn with_text(unstable: Unstable = Unstable {}) -> Options {
  Options { unstable, use_text: true }
}

// The same as `shown`, but with this CSS as the previous selector.
pub fn again(previous: Str, outlines: [Str], options: Options = Options {}) -> Text {
  selector = read_css(previous)
  result = found(outlines, Options { ..options, previous: selector })
  expect result.was_previous_kept == (result.best.selector == selector)
  summary(result)
}

pub fn find_in(
  site: Site,
  max_attempts: Size,
  unmatched: [Clue] = [],
  previous: Selector? = none,
) -> Found {
  options = Options {
    unstable: copy site.unstable,
    max_backups: 3,
    max_attempts,
    use_text: site.use_text,
    previous,
  }

  with Pages = QuirkyPages { pages: site.pages, quirks: Quirks { unmatched } } {
    find(site.pages.targets, options)
  }
}

pub type Answer = found(Found) | refused(Problem)

pub fn answer(site: Site, max_attempts: Size = 2_000, previous: Selector? = none) -> Answer {
  Answer.found(find_in(site, max_attempts, previous: previous)) catch e { Answer.refused(e) }
}
