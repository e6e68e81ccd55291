# selectors

Finds a short, readable selector for chosen elements of a page, one that should survive the next deploy, and backups that rely on other clues. It's a library for Rust, written in Stet. Your program keeps the page snapshots, and the library asks it about them.

## Try it

    stet release --lib rust selectors.stet -o dist/rust
    cd hosts/rust
    cargo run --quiet -- pages/monday.html pages/friday.html

hosts/rust is a small recorder. Its two snapshots are of one shop, before and after a deploy that changed every generated name, and `data-chosen` marks the Pay button in each. It prints:

    best    #checkout .primary  (stable)
    backup  .actions [type="submit"]  (stable)

Add `--unstable id` to see what it does without ids. Its HTML reader only takes tidy pages, with every element closed and nested as a browser would have it. It doesn't add the elements that a browser implies, such as `<body>`, so save snapshots from the browser's own tree.

## Use it

Add `stet_selectors = { path = "dist/rust" }` to your dependencies, and implement the two methods of `Pages`, as [hosts/rust/src/lib.rs](hosts/rust/src/lib.rs) does:

- `element` gives an element's tag, attributes, parent and position among its siblings. The library compares spellings exactly, so give one spelling to whatever your matching treats as the same, such as `method="post"` and `method="POST"`.
- `matches` lists the elements that a selector matches. If you have a CSS engine, give it `to_css(&selector)`.

```rust
use stet_selectors::{find, ElementId, Options, Pages, SnapshotId, Stability, Target};

fn print_selectors(pages: &dyn Pages) -> Result<(), Box<dyn std::error::Error>> {
    // The same button in two snapshots. The numbers are your own.
    let targets = [
        Target { snapshot: SnapshotId(0), elements: vec![ElementId(10)] },
        Target { snapshot: SnapshotId(1), elements: vec![ElementId(12)] },
    ];
    let mut options = Options::default();
    options.unstable.attributes.push("data-v-*".into());
    options.unstable.classes.push("css-*".into());

    let found = find(&targets, &options, pages)?;
    if found.best.stability == Stability::Positional {
        eprintln!("this depends on position, so consider adding a data-testid");
    }
    for choice in [&found.best].into_iter().chain(&found.backups) {
        println!("{}", choice.css); // choice.selector has the same as paths, steps and clues.
    }
    Ok(())
}
```

A target may have several elements, or none if nothing should match in that snapshot. When there's no selector, `find` fails with a `Problem` that says why. `to_css` rejects a selector of your own that has no path, an empty path, two tags in one step or a NUL.

| Option | Default | Meaning |
|-|-|-|
| `unstable.attributes`, `unstable.classes` | none | Names that are never used. A final `*` stands for any ending. |
| `max_backups` | 2 | There are fewer if the page runs out of clues. |
| `max_attempts` | 2,000 | How many combinations the search for one path tries in cost order. After that it takes a greedy answer, and sets `was_cut_short`. |

With several snapshots, a search that's cut short can miss a selector. So try again with a higher `max_attempts`, such as 100,000, if `find` fails with `GaveUp`, or if the best is `Positional` and `was_cut_short` is set.

## How it chooses

Each clue has a cost ([src/scoring.stet](src/scoring.stet)). Test hooks such as `data-testid` are cheapest, then ids, names and roles, classes, tags and other attributes. The search combines an element's clues with its ancestors', cheapest first. When a selector matches something unwanted, the search asks about that element, and then tries only the clues that could exclude it.

It goes through three rounds, and each choice's `stability` says what it needed:

1. `Stable` has nothing that looks likely to change.
2. `Fragile` may have what looks generated (`.css-1x9fq2`, `.gzVnrw`, `#mat-input-1`) or passing (`.active`, `style`, a radio button's `value`). That's a guess from the spelling, whose limits are below.
3. `Positional` has `:nth-child`. It comes with no backups.

In each round it looks for one path, and then for a list such as `#tea, #oil`.

Two things are no clue in any round, so position may take their place, or there may be no selector:

- **The `value` of a typed-in field,** and that it has one. That's a `textarea`, anything with `type="password"`, and any `input` but a radio button, a checkbox or one of type `submit`, `button` or `reset`. If a page copies what's typed into another attribute, such as `data-value`, mark that as unstable.
- **A class or an attribute's value of more than 200 bytes,** such as a `data:` URL. That the attribute is present, as in `[src]`, is still a clue.

One button in three snapshots of 100,000 elements takes about 35 ms, including the recorder's matching. Lists take time that grows with the square of their length: 2,500 bare rows that each need their own position take about 4 s, and 800 deeply nested cards in three snapshots about 15 s.

### The limits of the guess

Spelling can't settle whether a name was generated, so the guess ([NOTES.md](NOTES.md) has its rules) errs both ways.

- **Some generated names pass as stable.** That's a hash with no capital or digit to give it away (`.gzvnrw`, `.Button_save__xkqwe`), which is about 3% of random six-letter classes and 1.5% of CSS Modules names. It can also be one of another length or shape (`.gzVnrwab`, `.Button_root_abCde`), such a hash as an id (`#gzVnrw`), or the counter of a framework that isn't listed (`#input-7`). So mark what you know to be unstable, and supply snapshots from more than one build.
- **Some handwritten names are fragile,** such as `.navBar`, `.card__Title`, `.grid__col-2` and `#react-step2`. They're still used before position, but any stable selector comes first.

## What's proved

These hold of every result of `find`, and they trust your `Pages` to tell the truth. None of them says that a call succeeds, or that it finds any backups.

- **Exact.** For each selector and each snapshot, your `matches` returned the chosen elements and no others. This is checked on every call, and it's proved that the check can't be skipped. `css` is `to_css` of that same selector. That the text means the same as the selector is only tested.
- **Nothing unstable.** No selector has an attribute or a class that's marked, whether by its name or by a mark such as `data-v-*`, and whatever the case of its ASCII letters. That every unmarked clue reaches the search is only tested.
- **Nothing huge.** No class or attribute value in a selector has more than 200 bytes. That shorter ones are kept is only tested.
- **Nothing typed, in part.** The function that lists an element's clues gives none from the `value` of a typed-in field. That a selector is made of those clues alone is only tested.
- **Position last.** The best selector has position only if two searches came back empty: that for one path to all the chosen elements, and, if a snapshot has several, that for a path of a list. Their rules allowed every unmarked clue but position, and they had your `max_attempts`. The proof stops at `find_path`: that it's given the right elements, and finds a path when there is one, is only tested. Backups never have position, which rests on a check on every call that a search kept to its allowed clues.
- **Position declared.** A choice is `Positional` exactly when its selector has position.
- **Independent backups.** No clue is in two of the selectors, where `[name]` and `[name="card"]` count as one. This rests on the same check on every call.
- `was_cut_short` is set exactly when one of the searches reported that it was. That a search reports it is only tested.

## What's only tested

Most of these run on made-up sites: one to four small snapshots of a page that changes, with wildcard marks and names that need escaping. Some are forms, with typed values and long ones.

- **The CSS text.** A reader that was written from the CSS standard reads it back as the same selector, and that's matched against the pages. The text hasn't been run through a browser. A browser also ignores the case of HTML's tags and of some values, such as `type`'s, so the text is only exact there if your `matches` does too, as the sample recorder's does.
- **That no selector relies on a typed value.** Each is still exact once the typed-in fields are emptied, even where a radio button has the same value.
- **That nothing is missed.** Position, a fragile clue, a missing backup and `NoSelector` each come only where a slow model finds nothing better. With one snapshot, that holds even if the search is cut short. With several, a search that's cut short can miss a selector, and then `was_cut_short` is set or the call fails with `GaveUp`.
- **Clues that your `matches` can't match,** such as `xlink:href` in a browser, are as good as absent.
- **That a single path is the cheapest,** in each of the three rounds, unless the search was cut short. It's compared with trying every path. A position's cost includes its tag's.
- **Lists.** Each path is needed, and has position only if one of its elements needs it. A list is built a path at a time, and may not be the cheapest.
- The scores and the `Fragile` label, the latter on names drawn as build tools make them.
- The Rust recorder, and large pages. test/hosts.sh runs those tests.
