# Reviews

## 2027-01-07, at a5c82e2

### What I tried
All of it went through a release build and the sample recorder, from Rust callers that aren't committed. There was no browser, so what a browser would do is from the HTML standard.

- About 595,000 random sites of one to three snapshots, with text off and on. I checked that each selector is exact, also once everything typed is emptied, and that it's kept when passed back. I compared answers after reversing the targets, adding marks and lowering `max_attempts`. Nothing panicked, and every selector was exact on the pages as given. The only differences were the gaps in items 3 to 5 for the owner.
- 400 calls on five pages of Rust's documentation, each of which took under a second. Also tables of up to 10,000 rows, and comment threads 400 elements deep.
- Handwritten previous selectors, names that need escaping, and extreme options.
- Callers that fail, repeat their matches, report cycles or call `find` again, and eight threads at once.

### Bugs, worst first
1. **The sample recorder prints a selector that also matches an unchosen `svg`.**
   - Input: `<div><button x-on:click="close()" data-chosen></button><button></button><svg x-on:click="close()"></svg></div>`. That's how Alpine.js writes a handler.
   - Right answer: `button[x-on\:click]`, which it gives if the `svg` is a `span`. SPEC.md says that every selector matches exactly the intended elements. HTML only puts a fixed list of `xlink:`, `xml:` and `xmlns` attributes in a namespace, so a browser matches this one on the `svg` too.
   - It printed `best    [x-on\:click]  (stable)`, with no warning.
2. **Choosing a whole column of links takes minutes, though one class picks them out.**
   - Input: default options, and a `table` whose `tbody` has this row for each N from 1000 to 10999: `<tr><td><a class="name" href="/u/N" data-chosen>User N</a></td><td><a class="edit" href="/e/N">Edit</a></td></tr>`.
   - Right answer: `.name`, within seconds. With `max_backups` at 0 it takes 37 ms. README.md warns that long lists are slow, but this choice needs no list.
   - It gave `.name` after 70 to 80 s and 30,011 calls of `matches`, with one fragile backup of 10,000 paths (`[href="/u/1000"], …`). Passing `.name` as the previous selector is as slow. It took 154 s with the page in two snapshots, and 250 s with one snapshot and text on.
3. **The sample recorder refuses a page with one `template` inside another.**
   - Input: `<div><template x-for="a in b"><template x-if="a"><p></p></template></template><a data-chosen></a></div>`.
   - Right answer: `a`. Every element is closed and nested as a browser would save it, which is what README.md asks for.
   - It failed with `unexpected </template>`.
4. **The sample recorder misreads `&#146;`, and prints a selector that matches nothing.** This one is minor, since a page saved from the browser's tree has no such entity.
   - Input: `--text`, and `<div><a data-chosen>Don&#146;t</a><a>x</a></div>`.
   - Right answer: `:text-is("Don’t")`, since HTML reads that number as U+2019, or else no clue from that text.
   - It printed a `:text-is` with the control character U+0092 there, as stable.

### For the owner to decide
README.md or NOTES.md names or allows each of these, so I don't count them as bugs. I saw each one happen.

1. **A working positional selector is replaced, even by a fragile one.** This is the open question in NOTES.md, and the ticket as written would keep it. `li:nth-child(2)` becomes `.css-1x9fq2` once the items gain generated classes.
2. **With text on, a column is picked by listing its contents.** `td:nth-child(2)` on a column of prices becomes `:text-is("0.50"), :text-is("1.50"), …`, with 2,000 paths for 2,000 rows. Any new price breaks it.
3. **`NoSelector` can be wrong when a row grows past 50 descendants.** The first snapshot is `<main><p id="x" data-chosen><b>Hi</b></p></main><ul><li><b>Bob</b><a data-chosen></a></li><li><b>Al</b><a></a></li></ul>`. The second has no `main`, the rows swapped, and 50 `<i></i>` in Bob's. The call says that there's no selector, though `#x, li:has(:text-is("Bob")) a` is exact.
4. **A selector can match a large row only through what was typed.** If a row has `<b>Bob</b>` in one snapshot, and `<textarea>Bob</textarea>` and 50 more elements in another, the best is `li:has(:text-is("Bob")) a`, as stable. It misses the second once the field is empty.
5. **Turning text on can turn an answer into `GaveUp`.** That was 4 of the random sites. Each had an answer again with `max_attempts` at 100,000.
6. **Private or marked words can still reach a test.** With every text marked, the best can be `[aria-label="Delete Bob"]`. A link inside a `contenteditable` gives its `href`. A previous `button, [value="hunter2"]` is kept, since its second path matches nothing.
7. **React's generated ids `«r1»` and `:R1m:` pass as stable,** and beat `[name="email"]`.

## 2027-01-07, at 145357c

### What I tried
I looked where the review above didn't, through a release build and Rust callers that aren't committed. Again there was no browser, so what one would do is from the HTML standard.

- 100,000 sites built from a known answer: a random selector's matches were chosen in one to five snapshots. Some had huge element ids, or `matches` in reverse order. Nothing panicked, the known selector was kept when passed back, and `NoSelector` never came.
- About 3,300 pages of nested `div`s with shared utility classes, as Tailwind gives, and a small change between snapshots. I retried with `max_attempts` at 100,000, as README.md advises.
- Up to 200 snapshots in a call, and about 55 handwritten pages for the recorder's HTML reader and for names of passing states.

### Bugs, worst first
1. **The retry that README.md advises can turn an answer into `GaveUp`.** It happened on 8 of about 2,900 such pages.
   - Input: two snapshots of a grid. Each word below is a `div` whose classes are its letters, outermost first, so `b abhi` is `<div class="b"><div class="a b h i">`. The page is `e` around three rows. Each row is `b abhi` around three cards, and each card is `adej cij e bei eg` around a `<button></button>`. The first two buttons of row 1 and the first of row 2 are chosen. In the second snapshot, the very first card is `adej cij e abdf bei eg`.
   - With default options, the best is `div:nth-child(1) > .a div:nth-child(1) .c button, div:nth-child(1) > .h div:nth-child(2) button, div:nth-child(2) div.d:nth-child(1) button`, and `was_cut_short` is set. So README.md says to try again with 100,000.
   - Right answer at 100,000: that selector or a better one. A higher limit is offered as the way to miss less, and as the cure for `GaveUp`.
   - It failed with `no selector was found within max_attempts`.
2. **The sample recorder prints a selector that matches nothing if a value has a Windows line end.**
   - Input: `<div><a title="one\r\ntwo" data-chosen></a><a title="x"></a></div>`, with a real CR and LF, as when a saved snapshot is checked out on Windows.
   - Right answer: `[title="one\a two"]`, which it gives for LF alone. HTML reads CR LF as LF, so the element's value has no CR.
   - It printed `best    [title="one\d \a two"]  (stable)`.
3. **The sample recorder refuses a page with a `param`.** This one is minor, since the element is obsolete.
   - Input: `<div><object><param name="a" value="b"></object><a data-chosen></a></div>`.
   - Right answer: `a`. A browser saves `param` with no end tag.
   - It failed with `unexpected </object>`.
4. **The sample recorder misreads an entity with no semicolon.** This is minor too, since a page saved from the browser's tree has none.
   - Input: `--text`, and `<div><a data-chosen>Save&nbsp</a><a>x</a></div>`.
   - Right answer: the text with a no-break space, as HTML reads it, or else no clue from that text.
   - It printed `:text-is("Save&nbsp")`, as stable, which matches nothing.

### For the owner to decide
README.md or NOTES.md names or allows each of these. I saw each one happen.

1. **A small grid can give `GaveUp` at both 2,000 and 100,000 attempts, though it has a selector.** In the notation of bug 1, the page is `h bfh bgjk`, a row is `a e` and a card is `o ego bh`. The first button of row 1 and the first two of row 2 are chosen, and the very first card becomes `o ego hi bh`. With `class` marked as unstable, the call finds a positional list in 20 ms.
2. **The advised retry is costly, and README.md doesn't say so.** On two snapshots of about 100 elements it took up to 2.3 GB and 11 s, against about 40 MB and 0.1 s by default. Of 300 grids, 221 called for it, and it rid none of them of position.
3. **Common passing states count as stable:** `.isActive`, `.has-error`, `.focus-visible` and `[data-active="true"]`. A test that's recorded with one fails when it's replayed in another state. README.md's limits of the guess speak only of generated names.
4. **A custom element isn't a typed-in field.** `<ion-input value="hunter2">` beside an empty one gives `[value]`, as fragile, which matches nothing before the test has typed.
5. **Marking `id` as unstable leaves the attributes that repeat an id.** A label still gets `[for="abc"]`, as stable.
