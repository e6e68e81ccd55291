# selectors

Finds a short, readable selector for chosen elements of a page, one that should survive the next deploy, and backups that rely on other clues. It's a library for Rust, written in Stet. Your program keeps the page snapshots, and the library asks it about them.

## Try it

    stet release --lib rust selectors.stet -o dist/rust
    cd hosts/rust
    cargo run --quiet -- pages/monday.html pages/friday.html

hosts/rust is a small recorder. Its two snapshots are of one shop, before and after a deploy that changed every generated name, and `data-chosen` marks the Pay button in each. It prints:

    best    #checkout .primary  (stable)
    backup  .actions [type="submit"]  (stable)

Add `--unstable id` to see what it does without ids. Its HTML reader only takes tidy pages, with every element closed and nested as a browser would have it. It doesn't add the elements that a browser implies, such as `<body>`, so save snapshots from the browser's own tree.

## Use it

Add `stet_selectors = { path = "dist/rust" }` to your dependencies, and implement the three methods of `Pages`, as [hosts/rust/src/lib.rs](hosts/rust/src/lib.rs) does:

- `element` gives an element's tag, attributes, parent, position among its siblings and [text](#text). The library compares spellings exactly, so give one spelling to whatever your matching treats as the same, such as `method="post"` and `method="POST"`.
- `children` lists an element's children in document order. It's only called with text on.
- `matches` lists the elements that a selector matches. If you have a CSS engine, give it `to_css(&selector)`.

```rust
use stet_selectors::{find, ElementId, Options, Pages, SnapshotId, Stability, Target};

fn print_selectors(pages: &dyn Pages) -> Result<(), Box<dyn std::error::Error>> {
    // The same button in two snapshots. The numbers are your own.
    let targets = [
        Target { snapshot: SnapshotId(0), elements: vec![ElementId(10)] },
        Target { snapshot: SnapshotId(1), elements: vec![ElementId(12)] },
    ];
    let mut options = Options::default();
    options.unstable.attributes.push("data-v-*".into());
    options.unstable.classes.push("css-*".into());

    let found = find(&targets, &options, pages)?;
    if found.best.stability == Stability::Positional {
        eprintln!("this depends on position, so consider adding a data-testid");
    }
    for choice in [&found.best].into_iter().chain(&found.backups) {
        println!("{}", choice.css); // choice.selector has the same as paths, steps and clues.
    }
    Ok(())
}
```

A target may have several elements, or none if nothing should match in that snapshot. When there's no selector, `find` fails with a `Problem` that says why. `to_css` rejects a selector of your own that has no path, an empty path, two tags in one step or a NUL.

| Option | Default | Meaning |
|-|-|-|
| `unstable.attributes`, `unstable.classes` | none | Names that are never used. A final `*` stands for any ending. |
| `unstable.texts` | none | Texts that are never used, marked in the same way. |
| `use_text` | off | Whether [text](#text) is a clue. |
| `previous` | none | A selector to [keep while it still works](#keeping-a-selector). |
| `max_backups` | 2 | There are fewer if the page runs out of clues. A backup has at most 20 paths. |
| `max_attempts` | 2,000 | How many combinations the search for one path tries in cost order. After that it takes a greedy answer, and sets `was_cut_short`. |

With several snapshots, a search that's cut short can miss a selector. So try again with a higher `max_attempts`, such as 100,000, if `find` fails with `GaveUp`, or if the best is `Positional` and `was_cut_short` is set. That can take seconds and gigabytes, even on a small page. It never fails where the default succeeds, but its selector may be no better.

Before it gives up, `find` searches again without classes, and with the default attempts if you gave it more. So it only fails with `GaveUp` when a search was cut short, and neither marking `class` nor going back to the default would give an answer. There may still be a selector. Missing one takes several snapshots, and typically look-alike elements whose wrappers differ between them, as when one card of a grid gains a wrapper.

## Keeping a selector

When you record a test again, pass the last result's best as `previous`. It stays the best while it still matches exactly the chosen elements in every snapshot, even if the page has gained a cheaper or more stable clue.

```rust
let last = find(&old_targets, &Options::default(), old_pages)?;

let options = Options { previous: Some(last.best.selector), ..Options::default() };
let found = find(&targets, &options, pages)?;
if !found.was_previous_kept {
    println!("{} is now {}", last.best.css, found.best.css);
}
```

It comes back just as you gave it, and a list is kept whole or not at all. Its backups are searched for afresh. If it isn't kept, the call gives the same selectors, or the same failure, as it would without it.

The rules for every selector come first, so even an exact one isn't kept if it:

- has a clue that's marked as unstable, or one of more than 200 bytes.
- has a text, and text is off.
- relies on a typed-in field's `value`, or on a private text.
- has position, and the search now finds a selector without.

Save `best.selector` as well as its CSS, since the library can't read CSS. If you build one yourself, spell its clues as your `element` does, or a backup may repeat one in another spelling. `find` rejects one that `to_css` would.

Keeping a list of 2,500 rows by their texts, out of 10,000, takes about 6 s.

## Text

Set `options.use_text = true` to pick an element by what it says, or by what its row says. The sample recorder's switch is `--text`, and `--unstable-text 'bob*'` marks a text:

    cargo run --quiet -- --text pages/customers.html
    best    tr:has(:text-is("Bob Fitzgerald")) .del  (stable, uses text)

Without the switch, that's `tr:nth-child(2) .del`. There are two clues, and both compare texts exactly:

- `:text-is("Save")` says that the element has this text.
- `:has(:text-is("Bob"))` says that one of its descendants has. Only an element with at most 50 descendants gives this clue, and its step always has another kind of clue too.

Neither is plain CSS, so only a choice whose `uses_text` is false can go straight to a browser. At most one selector of a result uses text, since a translation changes every text at once. A text with an ASCII digit is fragile. A text is no clue if it's marked or empty, has a NUL or more than 200 bytes, or is *private*: in a `textarea`, `script` or `style`, or in anything with a `contenteditable` attribute.

### What an existing caller has to add

- **`Element.text`** is what's written directly in the element, and not in its children: the pieces joined, each run of HTML white space made one space, and the ends trimmed.
- **`Pages::children`** lists its children.
- **`Clue::OwnText` and `Clue::ContainedText`** have to be handled by `matches`, for elements of any size. The library also asks about a contained text on its own.
- **`use_text` and `texts`** are needed where you build `Options` or `Unstable` without `..Default::default()`.

If you leave text off, an empty text and an empty list will do, and you're never asked about the two clues.

### The limits of text

- **A row's first distinguishing text may not be its name.** It can be a role or a status that happens to be unique today. Mark such a text, or supply a snapshot in which it differs.
- **A text may be personal data,** such as a customer's name, or typed text that the page repeats in a preview. It ends up in your committed test, so record with made-up data, or mark it.
- A row of more than 50 descendants is found by its text only if it's smaller in some snapshot. If it's too large in one, and a snapshot has several chosen elements, its text can be missed.
- Choosing many rows gives a list with a path for each, even where one position would match them all. With text, 500 of 2,000 rows take about 1 s, and 2,500 of 10,000 about a minute. One of 10,000 takes about 10 ms.
- The sample recorder knows few named entities. A text with another, such as `&eacute;`, is no clue.

## How it chooses

Each clue has a cost ([src/scoring.stet](src/scoring.stet)). Test hooks such as `data-testid` are cheapest, then ids, names and roles, classes, tags and other attributes. Text, if it's on, comes just after attributes such as `type` and `href`. The search combines an element's clues with its ancestors', cheapest first. When a selector matches something unwanted, the search asks about that element, and then tries only the clues that could exclude it.

It goes through three rounds, and each choice's `stability` says what it needed:

1. `Stable` has nothing that looks likely to change.
2. `Fragile` may have what looks generated (`.css-1x9fq2`, `.gzVnrw`, `#mat-input-1`) or passing (`.active`, `style`, a radio button's `value`). That's a guess from the spelling, whose limits are below.
3. `Positional` has `:nth-child`. It comes with no backups.

In each round it looks for one path, and then for a list such as `#tea, #oil`. The best may have any number of paths. A backup of more than 20 is passed over for the next, which may use the same clues.

Two things are no clue in any round, so position may take their place, or there may be no selector:

- **The `value` of a typed-in field,** and that it has one. That's a `textarea`, anything with `type="password"`, and any `input` but a radio button, a checkbox or one of type `submit`, `button` or `reset`. If a page copies what's typed into another attribute, such as `data-value`, mark that as unstable.
- **A class or an attribute's value of more than 200 bytes,** such as a `data:` URL. That the attribute is present, as in `[src]`, is still a clue.

One button in three snapshots of 100,000 elements takes about 35 ms, including the recorder's matching. A column of 10,000 links that share a class takes under a second. A best that's a list takes time that grows with the square of its length: 2,500 bare rows that each need their own position take about 4 s, and 800 deeply nested cards in three snapshots about 15 s.

### The limits of the guess

Spelling can't settle whether a name was generated, so the guess ([NOTES.md](NOTES.md) has its rules) errs both ways.

- **Some generated names pass as stable.** That's a hash with no capital or digit to give it away (`.gzvnrw`, `.Button_save__xkqwe`), which is about 3% of random six-letter classes and 1.5% of CSS Modules names. It can also be one of another length or shape (`.gzVnrwab`, `.Button_root_abCde`), such a hash as an id (`#gzVnrw`), or the counter of a framework that isn't listed (`#input-7`). So mark what you know to be unstable, and supply snapshots from more than one build.
- **Some handwritten names are fragile,** such as `.navBar`, `.card__Title`, `.grid__col-2` and `#react-step2`. They're still used before position, but any stable selector comes first.

## What's proved

These hold of every result of `find`, with or without a previous selector, and they trust your `Pages` to tell the truth. That a call succeeds, and that the search sees every clue it may use and misses no selector or backup, is [only tested](#whats-only-tested).

- **Exact.** For each selector and each snapshot, your `matches` returned the chosen elements and no others. This is checked on every call, and it's proved that the check can't be skipped. `css` is `to_css` of that same selector, but that the CSS means the same is only tested.
- **Nothing unstable.** No selector has an attribute, a class or a text that's marked, whether by its name or by a mark such as `data-v-*`, and whatever the case of its ASCII letters. A mark on a text doesn't cover the same words in an attribute, such as `[aria-label="Bob"]`.
- **Nothing huge.** No class, attribute value or text in a selector has more than 200 bytes.
- **Nothing typed, in part.** No selector takes a clue from a typed-in field's `value` or from a private text. All that's proved is that the `value` is left out when a field's clues are listed. The rest is only tested, for found and kept selectors alike.
- **Position last, in part.** The best selector has position only after a search without position found nothing, both for one path and, if a snapshot has several chosen elements, for a list. That search may have stopped at your `max_attempts`. Backups never have position, which is checked on every call.
- **Position declared.** A choice is `Positional` exactly when its selector has position.
- **Independent backups.** No clue is in two of the selectors. Clues are compared by their exact spelling, and `[name]` and `[name="card"]` count as one. This is checked on every call.
- **Short backups.** No backup has more than 20 paths.
- **Text once.** At most one of the selectors uses text. This is checked on every call.
- **Text declared.** A choice's `uses_text` is set exactly when its selector has a text.
- **Text on request.** With text off, no selector has a text. That a page's texts then make no difference at all is only tested.
- **Kept means the same.** `was_previous_kept` is set exactly when you gave a previous selector and the best is that very selector.
- **Kept while it works, in part.** A previous selector that [breaks no rule](#keeping-a-selector) is replaced only if it no longer matches exactly the chosen elements. That's proved for one with no position, text or `value`, and only tested for the others.
- **Cut short, in part.** `was_cut_short` is set exactly when one of the searches reported that it ran out of attempts. That a search reports it is only tested.

## What's only tested

Most of these run on made-up sites: one to four small snapshots of a page that changes, with wildcard marks and names that need escaping. Some are forms, with typed values and long ones, and some have texts and editors. The first is about a previous selector, and the rest are about those that the search finds.

- **A previous selector** is kept exactly when a slow model says so, and otherwise makes no difference to the answer. That includes not keeping one that relies on something typed. None of a kept one's backups is missed.
- **The CSS text.** A reader that was written from the CSS standard reads it back as the same selector, and that's matched against the pages. The text hasn't been run through a browser. A browser also ignores the case of HTML's tags and of some values, such as `type`'s, so the text is only exact there if your `matches` does too, as the sample recorder's does.
- **That no selector relies on a typed value.** Each is still exact once the typed-in fields are emptied, even where a radio button has the same value.
- **Which texts are clues.** Each text in a selector is one that a chosen element or an ancestor may give, so it's never only a private one, or only in an element of more than 50 descendants. No step has contained texts alone.
- **That nothing is missed.** Position, a fragile clue, a missing backup and `NoSelector` each come only where a slow model finds nothing better. With one snapshot, that holds even if the search is cut short. With several, a search that's cut short can miss a selector, and then `was_cut_short` is set or the call fails with `GaveUp`. Around the limit of 50 descendants, it's tested with one chosen element in each snapshot. With more than 20 chosen elements, a backup can be missed if it takes just the right paths to fit in 20. There it's tested on items that share classes in groups that don't overlap.
- **That no answer is lost** to classes, or to more attempts than the default. Calls are compared on made-up grids of look-alike cards.
- **Clues that your `matches` can't match,** such as `xlink:href` in a browser, are as good as absent.
- **That a single path is the cheapest,** in each of the three rounds, unless the search was cut short. It's compared with trying every path. A position's cost includes its tag's. With text, that's tested in the first two rounds, along with the earlier text winning a tie.
- **Lists.** Each path is needed, and has position only if one of its elements needs it. A list is built a path at a time, and may not be the cheapest.
- The scores and the `Fragile` label, the latter on names drawn as build tools make them.
- The Rust recorder, and large pages. test/hosts.sh runs those tests.
