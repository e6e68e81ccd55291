# selectors

Finds a short, readable selector for chosen elements of a page, one that should survive the next deploy, and backups that rely on other clues. It's a library for Rust, written in Stet. Your program keeps the page snapshots, and the library asks it about them.

## Try it

    stet release --lib rust selectors.stet -o dist/rust
    cd hosts/rust
    cargo run --quiet -- pages/monday.html pages/friday.html

hosts/rust is a small recorder. Its two snapshots are of one shop, before and after a deploy that changed every generated name, and `data-chosen` marks the Pay button in each. It prints:

    best    #checkout .primary  (stable)
    backup  .actions [type="submit"]  (stable)

Add `--unstable id` to see what it does without ids. Its HTML reader only takes tidy pages.

## Use it

Add `stet_selectors = { path = "dist/rust" }` to your dependencies, and implement the two methods of `Pages`, as [hosts/rust/src/lib.rs](hosts/rust/src/lib.rs) does:

- `element` gives an element's tag, attributes, parent and position among its siblings.
- `matches` lists the elements that a selector matches. If you have a CSS engine, give it `to_css(&selector)`.

```rust
use stet_selectors::{find, ElementId, Options, Pages, SnapshotId, Stability, Target};

fn print_selectors(pages: &dyn Pages) -> Result<(), Box<dyn std::error::Error>> {
    // The same button in two snapshots. The numbers are your own.
    let targets = [
        Target { snapshot: SnapshotId(0), elements: vec![ElementId(10)] },
        Target { snapshot: SnapshotId(1), elements: vec![ElementId(12)] },
    ];
    let mut options = Options::default();
    options.unstable.attributes.push("data-v-*".into());
    options.unstable.classes.push("css-*".into());

    let found = find(&targets, &options, pages)?;
    if found.best.stability == Stability::Positional {
        eprintln!("this depends on position, so consider adding a data-testid");
    }
    for choice in [&found.best].into_iter().chain(&found.backups) {
        println!("{}", choice.css); // choice.selector has the same as paths, steps and clues.
    }
    Ok(())
}
```

A target may have several elements, or none if nothing should match in that snapshot. When there's no selector, `find` fails with a `Problem` that says why.

| Option | Default | Meaning |
|-|-|-|
| `unstable.attributes`, `unstable.classes` | none | Names that are never used. A final `*` stands for any ending. |
| `max_backups` | 2 | There are fewer if the page runs out of clues. |
| `max_attempts` | 2,000 | How many combinations the search for one path tries in cost order. After that it takes a greedy answer, and sets `was_cut_short`. |

## How it chooses

Each clue has a cost ([src/scoring.stet](src/scoring.stet)). Test hooks such as `data-testid` are cheapest, then ids, names and roles, classes, tags and other attributes. The search combines an element's clues with its ancestors', cheapest first. When a selector matches something unwanted, the search asks about that element, and then tries only the clues that could exclude it.

It goes through three rounds, and each choice's `stability` says what it needed:

1. `Stable` has nothing that looks likely to change.
2. `Fragile` may have what looks generated (`.css-1x9fq2`) or passing (`.active`, `style`, `value`). That's a guess from the spelling, so mark what you know to be unstable.
3. `Positional` has `:nth-child`. It comes with no backups.

In each round it looks for one path, and then for a list such as `#tea, #oil`.

One button in three snapshots of 100,000 elements takes about 35 ms, including the recorder's matching. Lists take time that grows with the square of their length: 2,500 rows that each need their own position take about 6 s.

## What's proved

These hold of every result of `find`. They're about the structured selector, and they trust your `Pages` to tell the truth.

- **Exact.** For each selector and each snapshot, your `matches` returned the chosen elements and no others. This is checked on every call, and it's proved that the check can't be skipped.
- **Nothing unstable.** No selector has an attribute or a class that's marked by its name. Marks that end in `*` or differ in case go the same way, but how they match a name is only tested.
- **Position last.** The best selector has position only if a search of all the other clues returned nothing, and backups never have it. That a search keeps to its allowed clues is checked on every call.
- **Position declared.** A choice is `Positional` exactly when its selector has position.
- **Independent backups.** No clue is in two of the selectors. This rests on the same check as Position last.

## What's only tested

- That a path is found when there is one, and that it's the cheapest. Both are compared with trying every path, on small random pages.
- That with one snapshot, position is used only when nothing else would do, even if the search is cut short. With several snapshots, a search that's cut short can miss a selector, and then `was_cut_short` is set or the call fails with `GaveUp`.
- The scores, the `Fragile` label, and how lists of paths are put together.
- The CSS text, which is compared with hand-written cases and hasn't been run through a browser.
- The Rust recorder, and large pages. test/hosts.sh runs those tests.
