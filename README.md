# selectors

A recorded browser test breaks when it finds a button by a class that the next build renames. This library finds a short, readable CSS selector that should survive such changes, along with backups in case it doesn't.

It's written in Stet, and called from Rust. Your program keeps one or more *snapshots* of a page, and says which elements are chosen in each. The library asks your program about those snapshots until it has a selector that's *exact*, which means that it matches the chosen elements and no others in every snapshot.

## Try it

You need `stet` and `cargo`. From this folder, run:

```sh
stet release --lib rust selectors.stet -o dist/rust
cd hosts/rust
cargo run --quiet -- pages/monday.html pages/friday.html
```

hosts/rust is a small sample recorder. Its two snapshots are of one shop, before and after a deploy that changed every generated name, and `data-chosen` marks the Pay button in each. It prints:

```text
best    #checkout .primary  (stable)
backup  .actions [type="submit"]  (stable)
```

Add `--unstable id` to see what it does without ids:

```text
best    .actions .primary  (stable)
backup  [action="/pay"] [type="submit"]  (stable)
```

## Clues, steps and paths

- A *clue* is one thing that's true of an element, such as its tag (`button`), a class (`.primary`), an attribute (`#checkout`, `[type="submit"]`) or its position among its siblings (`:nth-child(2)`).
- A *step* describes one element by its clues, as `button.primary` does.
- A *path* is a chain of steps that leads from an element's ancestors down to it, as in `#checkout button.primary`.
- A *selector* is one path, or a *list* of several, as in `#tea, #oil`.

## Call it from Rust

Add `stet_selectors = { path = "dist/rust" }` to your dependencies, and call `find`. This program uses the sample recorder to keep its snapshots, and `cargo test --doc` in hosts/rust runs it:

```rust
use recorder::Recorder;
use stet_selectors::{find, Options, Stability};

fn main() -> Result<(), Box<dyn std::error::Error>> {
    let mut pages = Recorder::default();
    pages.record(r#"<p><a></a><a class="pay css-1x9fq2" href="/pay" data-chosen></a></p>"#)?;
    pages.record(r#"<p><a class="pay css-8bb2ty" href="/pay" data-chosen></a><a></a></p>"#)?;

    let mut options = Options::default();
    options.unstable.classes.push("css-*".into());

    let found = find(&pages.targets, &options, &pages)?;
    assert_eq!(found.best.css, ".pay"); // found.best.selector has its paths, steps and clues.
    assert_eq!(found.best.stability, Stability::Stable);
    assert_eq!(found.backups[0].css, r#"[href="/pay"]"#);

    // When you record the test again, pass the last selector back.
    options.previous = Some(found.best.selector);
    assert!(find(&pages.targets, &options, &pages)?.was_previous_kept);
    Ok(())
}
```

A target lists the chosen elements of one snapshot by your own numbers, as in `Target { snapshot: SnapshotId(0), elements: vec![ElementId(10)] }`. It may have several elements, or none if nothing should match there. When there's no selector, `find` fails with a `Problem` that says why.

To use your own snapshots, implement the three methods of `Pages`, as [hosts/rust/src/lib.rs](hosts/rust/src/lib.rs) does:

- `element` gives an element's tag, attributes, parent, position and text. Its text is what's written directly in it, and not in its children, with the pieces joined, each run of HTML white space made one space, and the ends trimmed. The library compares spellings exactly, so give one spelling to whatever your matching treats as the same, such as `method="post"` and `method="POST"`.
- `children` lists an element's children in document order.
- `matches` lists the elements that a selector matches. If you have a CSS engine, give it `to_css(&selector)`. With [text](#text) on, it has to handle `Clue::OwnText` and `Clue::ContainedText` for elements of any size, even when one is a selector's only clue.

With text off, an empty text will do, `children` is never called, and you're never asked about a text.

| Option | Default | Meaning |
|-|-|-|
| `unstable.attributes`, `unstable.classes`, `unstable.texts` | none | What you list here is *marked*, and never used. A final `*` stands for any ending. |
| `use_text` | off | This makes [text](#text) a clue. |
| `previous` | none | This selector is [kept while it still works](#keeping-a-selector). |
| `max_backups` | 2 | You get fewer if the page runs out of clues. |
| `max_attempts` | 2,000 | The search for one path tries this many combinations in cost order. Then it's *cut short*: it takes a greedy answer, and sets `was_cut_short`. |

## How it chooses

Each clue has a cost ([src/scoring.stet](src/scoring.stet)). Test hooks such as `data-testid` are cheapest, then ids, names and roles, classes, tags and other attributes. Text, if it's on, comes just after attributes such as `type` and `href`. The search combines an element's clues with its ancestors', cheapest first. When a selector matches something unwanted, the search asks about that element, and then tries only the clues that could exclude it.

It goes through three rounds, and a selector's `stability` says what it needed:

1. `Stable` has nothing that looks likely to change.
2. `Fragile` may have what looks generated (`.css-1x9fq2`, `.gzVnrw`, `#mat-input-1`) or passing (`.active`, `style`, `value`). If you'd rather have position than such a clue, mark it.
3. `Positional` has `:nth-child`. It comes with no backups, and is a sign that the page needs a `data-testid`.

In each round it looks for one path, and then for a list. The best may have any number of paths. A backup of more than 20 is passed over for the next, which may use the same clues.

Two things are no clue in any round, so position may take their place, or there may be no selector:

- The `value` of a *typed-in field* is no clue, and nor is its having one. Such a field is a `textarea`, anything with `type="password"`, or any `input` but a radio button, a checkbox or one of type `submit`, `button` or `reset`.
- A class, an attribute's value or a text of more than 200 bytes is *huge*, and is no clue. That the attribute is present, as in `[src]`, still is one.

### Text

Set `use_text` to pick an element by what it says, or by what its row says. The sample recorder's switch is `--text`, and `--unstable-text 'bob*'` marks a text.

```console
$ cargo run --quiet -- --text pages/customers.html
best    tr:has(:text-is("Bob Fitzgerald")) .del  (stable, uses text)
```

Without the switch, that's `tr:nth-child(2) .del`. There are two clues, and both compare texts exactly:

- An *own text*, as in `:text-is("Save")`, says that the element has this text.
- A *contained text*, as in `:has(:text-is("Bob"))`, says that one of its descendants has. Only an element with at most 50 descendants gives this clue, and its step always has another kind of clue too.

Neither is plain CSS, so a selector can go straight to a browser only if its `uses_text` is false. At most one selector of a result uses text, since a translation changes every text at once. A text with an ASCII digit is fragile, and any other is stable. A text is no clue if it's marked, empty, huge or private, or has a NUL. It's *private* in a `textarea`, a `script` or a `style`, and in anything with a `contenteditable` attribute, however deep inside.

### Keeping a selector

When you record a test again, pass the last result's best as `previous`. It stays the best while it's exact, even if the page has gained a cheaper or more stable clue, and `was_previous_kept` tells you so.

It comes back just as you gave it, and a list is kept whole or not at all. Its backups are searched for afresh. If it isn't kept, the call gives the same selectors, or the same failure, as it would without it.

The rules for every selector come first, so even an exact one isn't kept in these cases:

- It has a clue that's marked or huge.
- It has a text, and text is off.
- It relies on a typed-in field's `value`, or on a private text.
- It has position, and the search now finds a selector without, even a fragile one.

Save `best.selector` as well as its CSS, since the library can't read CSS. If you build a selector yourself, spell its clues as your `element` does, or a backup may repeat one in another spelling. Both `find` and `to_css` reject one that has no path, an empty path, two tags in one step or a NUL.

## Limits

### What's stable is a guess

The guess goes by spelling ([NOTES.md](NOTES.md) has its rules), and it errs both ways. So mark what you know to be unstable, and supply snapshots from more than one build.

- Some generated names pass as stable. A hash with no capital or digit does (`.gzvnrw`, `.Button_save__xkqwe`), which is about 3% of random six-letter classes and 1.5% of CSS Modules names. So can a hash of another length or shape (`.gzVnrwab`, `.Button_root_abCde`), a hash in an id (`#gzVnrw`), and the counter of a framework that isn't listed (`#input-7`). React's ids `«r1»` and `:R1m:` pass too.
- Some passing states count as stable, such as `.isActive`, `.has-error` and `[data-active="true"]`.
- Some handwritten names are fragile, such as `.navBar`, `.card__Title`, `.grid__col-2` and `#react-step2`. They're still used before position, but any stable selector comes first.
- A mark doesn't cover the same words in another attribute. Marking `id` leaves `[for="…"]`, and marking the text `Bob` leaves `[aria-label="Bob"]`.
- A row's first distinguishing text may not be its name. It can be a role or a status that happens to be unique today.
- With text on, a column or a set of rows is picked by listing its texts, even where one position would match them all. Prices give `:text-is("0.50"), :text-is("1.50")` in place of `td:nth-child(2)`, so any new price breaks the selector.

### Private data can reach a selector

A selector ends up in your committed test, so record with made-up data, or mark what must stay out.

- A text may be a customer's name, or typed text that the page repeats in a preview.
- A page may copy what's typed into another attribute, such as `data-value`.
- A custom element such as `ion-input` isn't a typed-in field unless its type is `password`, so its value can reach a selector. So can an `href` inside an editor.
- A row of over 50 descendants isn't read, so it may match a contained text only through a private text. The clue itself comes from a plain text elsewhere, but the selector misses that row once its field is empty.

### A selector can be missed

- Clues come only from an element, its ancestors and the texts inside those. The attributes of siblings aren't used, and nor is `:not()`.
- With several snapshots, a search that's cut short can miss a selector. That typically takes look-alike elements whose wrappers differ between snapshots, as when one card of a grid gains a wrapper. Try again with a higher `max_attempts`, such as 100,000, if `find` fails with `GaveUp`, or if the best is `Positional` and `was_cut_short` is set. That never fails where the default succeeds, but its selector may be no better.
- `GaveUp` means that a search was cut short, and that neither marking `class` nor going back from more attempts to the default would give an answer. There may still be a selector.
- A row of over 50 descendants is found by its text only if it's smaller in some snapshot. If it's too large in one, and a snapshot has several chosen elements, its text can be missed, and the call may even fail with `NoSelector`.
- With more than 20 chosen elements, a backup can be missed if it takes just the right paths to fit in 20.
- A list is built a path at a time, and may not be the cheapest.

### Long lists are slow

A best that's a list takes time that grows with the square of its length. These times include the sample recorder's matching.

| Job | Rough time |
|-|-|
| One button in three snapshots of 100,000 elements | 35 ms |
| One of 10,000 rows, by its text | 10 ms |
| A column of 10,000 links that share a class | under 1 s |
| 2,500 bare rows that each need their own position | 4 s |
| 800 deeply nested cards in three snapshots | 15 s |
| 500 of 2,000 rows, by their texts | 1 s |
| 2,500 of 10,000 rows, by their texts | 1 minute |
| Keeping that list of 2,500 | 6 s |

With `max_attempts` at 100,000, a call can take seconds and gigabytes even on a small page.

### The sample recorder isn't a browser

- It only takes tidy pages, with every element closed and nested as a browser would have it. It doesn't add the elements that a browser implies, such as `<body>`, so save snapshots from the browser's own tree.
- It refuses a `template` inside a `template`, a `param` as a browser saves it, and a value that isn't in double quotes.
- It misreads `&#146;`, `&nbsp` with no semicolon, and the capitals in `<svg CLASS="x">`, so it can then print a wrong selector.
- It knows few named entities. A text with another, such as `&eacute;`, is no clue, and a value with one is refused.

## What's proved

These hold of every result of `find`, with or without a previous selector, so long as your `Pages` tells the truth. That a call succeeds at all is [only tested](#whats-only-tested). `stet prove --thorough` runs the proofs.

- **Exact.** For each selector and each snapshot, your `matches` returned the chosen elements and no others. This is checked on every call, and it's proved that the check can't be skipped. `css` is `to_css` of that same selector.
- **Nothing unstable.** No selector has an attribute, a class or a text that's marked, whether by its name or by a mark such as `data-v-*`, and whatever the case of its ASCII letters.
- **Nothing huge.** No class, attribute value or text in a selector has more than 200 bytes.
- **Position last.** The best selector has position only after a search without position came back with nothing within your `max_attempts`, both for one path and, if a snapshot has several chosen elements, for a list. Backups never have position, which is checked on every call.
- **Position declared.** A selector is labeled `Positional` exactly when it has position.
- **Independent backups.** No clue is in two of the selectors, and at most one of them uses text. Clues are compared by their exact spelling, and `[name]` and `[name="card"]` count as one. This is checked on every call.
- **Short backups.** No backup has more than 20 paths.
- **Text declared.** `uses_text` is set exactly when the selector has a text.
- **Text on request.** With text off, no selector has a text.
- **Kept means the same.** `was_previous_kept` is set exactly when you gave a previous selector and the best is that very selector.
- **A plain selector is kept.** A previous selector with no position, text or `value`, and nothing marked or huge, is replaced only if it's no longer exact.
- **Cut short is passed on.** `was_cut_short` is set exactly when one of the call's searches reported that it ran out of attempts.

## What's only tested

`stet test --thorough --scripts` runs the tests. Most of those below use made-up sites, which have one to four small snapshots of a page that changes, with wildcard marks and names that need escaping. Some are forms, with typed values and long ones, and some have texts and editors.

- **Nothing typed.** Each selector is still exact once the typed-in fields and private texts of a made-up site are emptied, even where a radio button has the same value. A proof covers just one step of this, which is that a field's `value` is left out when its clues are listed.
- **Other previous selectors.** One with position, text or `value` is kept exactly when a slow model says so. One that isn't kept makes no difference to the answer, and none of a kept one's backups is missed.
- **The CSS means the same as the selector.** A reader that was written from the CSS standard reads it back, and that's matched against the pages. The text hasn't been run through a browser. A browser also ignores the case of HTML's tags and of some values, such as `type`'s, so the text is only exact there if your `matches` does too, as the sample recorder's does.
- **The right texts are clues.** Each text that the search uses is one that a chosen element or an ancestor may give, so it's never only a private one, or only in an element of more than 50 descendants. No step of its paths has contained texts alone. With text off, a page's texts make no difference at all.
- **Nothing is missed,** apart from the [limits above](#a-selector-can-be-missed). Position, a fragile clue, a missing backup and `NoSelector` each come only where a slow model finds nothing better. With one snapshot, that holds even if the search is cut short. With several, a search that misses something says that it was cut short. Around the limit of 50 descendants, this is tested with one chosen element in each snapshot. Around the limit of 20 paths, it's tested on items that share classes in groups that don't overlap.
- **No answer is lost** to classes, or to more attempts than the default. Calls are compared on made-up grids of look-alike cards.
- **A clue that your `matches` can't match is as good as absent.** One such is `xlink:href` in a browser.
- **A single path that's found is the cheapest** in its round, unless the search was cut short. It's compared with trying every path. With text, that's tested in the first two rounds, along with the earlier text winning a tie.
- **Each path of a list that's found is needed,** and has position only if one of its elements needs it.
- **The costs and the `Fragile` label** are tested on examples, and the label also on names that are drawn as build tools make them.
- **The sample recorder and large pages** are tested from Rust, by test/hosts.sh.
