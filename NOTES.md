# Notes

[README.md](README.md) explains the terms.

## Rules that must always hold
1. **Exact.** Every selector that I get, backups included, matches the elements that I chose and no others, in every snapshot that I supplied.
2. **Nothing unstable.** An attribute, a class or a text that I marked as unstable is never in a selector.
3. **Nothing huge.** No class, attribute value or text in a selector has more than 200 bytes.
4. **Nothing typed.** No selector takes a clue from the `value` of a typed-in field, or from a private text, whatever the options.
5. **Position last.** Position among siblings is used only after the search for other clues has failed, text included if it's on.
6. **Position declared.** A result says that it uses position exactly when it does.
7. **Independent backups.** No two of my selectors rely on the same clue. All texts count as one clue, so at most one selector uses text.
8. **Short backups.** No backup has more than 20 paths.
9. **Text declared.** A choice says that it uses text exactly when it does.
10. **Text on request.** With text off, which is the default, no selector has text.
11. **Kept means the same.** A result says that my previous selector was kept exactly when I gave one and the best is that very selector.
12. **No answer is lost.** A call never gives up where it would succeed with `class` marked as unstable. With more attempts than the default, it never fails where it would succeed with the default.

## Other rules

### Clues
- The tags, attribute names and types that make a field typed-in, or a text private, are matched whatever the case of their ASCII letters. If `type` is reported twice, either one can make a field typed-in. `contenteditable` counts with any value, and marking it changes nothing.
- The 200 bytes are those of UTF-8, before CSS escapes them. They limit an id too, and each class by itself.
- The search never writes `[id]`, `[class]` or `[class="a b"]`. Marking `id` or `class` rules out `#name` or `.name`.
- These are fragile, besides what the other guesses in src/scoring.stet catch (`css-1x9fq2`, `row-48213`, `active`).
  - A class of five to seven ASCII letters and nothing else, with a capital anywhere after its first letter.
  - A class that ends in `__` and five more ASCII characters, of which at least one is a capital or a digit.
  - A class or an attribute's value that starts with `_r_` or `headlessui-`, or that ends in a digit and starts with `mui-`, `mat-`, `cdk-`, `react-`, `ember` or `jss`, in just that case.
- A tag or an attribute with a NUL in it is no clue, since CSS can't write one.
- Every step has a clue, so the search never writes `*`. A position is written with its tag, unless the chosen elements differ in it or the caller can't match it.

### Costs and ties
- Own text costs 26 plus the usual amount for length, and contained text 28 whatever its length. Like any fragile clue, a fragile text costs 100 in place of those.
- A position's cost includes its tag's, if every chosen element has that pair, on itself or on an ancestor as the step requires. That holds even where the rest of the path keeps the tag from being written.
- Of two equally cheap paths that differ only in one contained text, the one whose text comes first in the page wins, going by the first snapshot with a chosen element. If the row is missing or too large there, the next snapshot counts. A text counts where it is in the row, even if an earlier row has it too. In any other tie, the path with nearer ancestors wins.

### The search
- One element isn't named differently for each snapshot, as by `#old, #new`. Each path of a list has to match in every snapshot that has the most chosen elements. Where nothing else works, position is used, or the call fails.
- A path takes its contained texts from the first chosen element that it's for. If that gives no path, one other chosen element of each snapshot is tried.
- A clue isn't taken as shared by two chosen elements if it's spelled differently on them, or is a text that's private on one. The exception is a contained text in an element of over 50 descendants.
- A backup counts as too long once it has 21 paths of which none is needless. The search then tries a list in which each path matches as many of the remaining elements as it can, whatever its cost, and only then goes on to the next round.
- Before a call fails, it searches again: with the default attempts if it was given more, and then, if a search was cut short, without classes at each limit. A call that has a best, even a positional or a kept one, doesn't. Only the first searches decide between `GaveUp` and `NoSelector`.
- An element that's listed twice counts once. A snapshot that's in two targets is refused.
- Where the caller's matching differs from what its attributes imply, as by ignoring case, its matching decides what's exact.

### A previous selector
- The rules above on a selector's shape only bind the search. A kept selector may be `#old, #new`, or have a needless path, a `*`, or the text of a row that has grown past 50 descendants. A kept list may have a position that one of its elements no longer needs.
- It takes a clue from something typed if a chosen element is only matched through a typed-in field's value or a private text, or if one of its paths only matches through those. That goes for a row of any size. A path that matches nothing takes no clue from anything.
- `[class="a b"]` has the classes `a` and `b`, both for marks and for backups, and `[class]` counts as the same clue as any class.
- The best is the same selector only if its paths and clues are in the same order. One that the search finds again counts as kept, even if its text is private in a large row.
- `was_cut_short` only speaks of the searches that were made, and keeping a selector spares some.

### The sample recorder
- On an SVG or MathML element, it leaves out only the attributes that HTML puts in a namespace, such as `xlink:href`. Any other with a colon counts as on any element, with its name in lower case.
- It reads CR LF, and a CR alone, as one LF. `&#13;` is still a CR.
