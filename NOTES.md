# Notes

## Rules that must always hold
1. **Exact.** Every selector that I get, backups included, matches the elements that I chose and no others, in every snapshot that I supplied.
2. **Nothing unstable.** An attribute, a class or a text that I marked as unstable is never in a selector.
3. **Position last.** Position among siblings is used only after the search for other clues has failed, text included if it's on.
4. **Position declared.** A result that uses position says so, and one that doesn't never says so.
5. **Independent backups.** No two of my selectors rely on the same clue.
6. **Nothing typed.** No selector, best or backup, takes a clue from the `value` of a typed-in field, or from a private text, whatever the options.
7. **Nothing huge.** No class, attribute value or text in a selector has more than 200 bytes.
8. **Text once.** At most one selector of a result uses text.
9. **Text declared.** A choice says that it uses text exactly when it does.
10. **Text on request.** With text off, which is the default, no selector has text.
11. **Kept means the same.** When a result says that my previous selector was kept, the best is that very selector.
12. **Kept on request.** With no previous selector, which is the default, a result never says that one was kept.
13. **Classes lose no answer.** A call never gives up where it would succeed with `class` marked as unstable.
14. **More attempts lose no answer.** With more attempts than the default, a call never fails where it would succeed with the default.
15. **Short backups.** No backup has more than 20 paths.

## Other rules
- A typed-in field is a `textarea`, any element whose `type` is `password`, or an `input` unless its type is `radio`, `checkbox`, `submit`, `button` or `reset`. The case of ASCII letters is ignored in the tag, the attribute names and the type. If `type` is reported twice, either one can make it typed-in.
- A typed-in field gives neither `[value="…"]` nor `[value]`, so position may take their place, or there may be no selector. Any other element's `value` is a fragile clue.
- An attribute's value (an id included) or a single class of more than 200 bytes of UTF-8 is no clue, so there too position may take its place, or there may be no selector. The bytes are counted before CSS escapes them. That the attribute is present is still a clue, except for `id` and `class`, where it never is.
- These are fragile, besides what the other guesses in src/scoring.stet catch (`css-1x9fq2`, `row-48213`, `active`). It's accepted that a handwritten `navBar` is among them.
  - A class of five to seven ASCII letters and nothing else, with a capital anywhere after its first letter.
  - A class that ends in `__` and five more ASCII characters, of which at least one is a capital or a digit.
  - A class or an attribute's value that starts with `_r_` or `headlessui-`, or that ends in a digit and starts with `mui-`, `mat-`, `cdk-`, `react-`, `ember` or `jss`, in just that case.
- A fragile clue comes before position. A caller who'd rather have position marks the clue as unstable.
- A backup never uses position, since a wrong click is worse than a missing backup.
- One element isn't named differently for each snapshot, as by `#old, #new`. Each path of a list has to match in every snapshot that has the most chosen elements. Where nothing else works, position is used, or the call fails.
- The best, whether found or kept, has no limit on its paths. There's no `:not()`.
- A backup of more than 20 paths is passed over, and uses up no clues. A list counts as too long once it has 21 paths of which none is needless. The search then tries a list in which each path matches as many of the remaining elements as it can, whatever its cost, and only then goes on to the next round.
- `max_attempts` is 2,000 by default. A search that's cut short says so, and it's for the caller to try again with more.
- Before a call fails, it searches again: with the default attempts if it was given more, and then, if a search was cut short, without classes at each limit. A call that has a best, even a positional or a kept one, doesn't. Only the first searches decide between `GaveUp` and `NoSelector`.
- A tag counts as a clue, so a backup for `#cart a` can't use `a`. `[name]` and `[name="card"]` count as the same clue.
- Clues come from an element and its ancestors, and with text on, from the texts inside those. The attributes of siblings aren't used.
- A private text is that of a `textarea`, `script` or `style`, of an element with a `contenteditable` attribute of any value, or of anything inside those. The case of ASCII letters is ignored in these names, and marking `contenteditable` changes nothing.
- A text gives no clue if it's private, marked or empty, has a NUL, or has more than 200 bytes.
- Own text costs 26 plus the usual amount for length, and contained text 28 whatever its length. A text with an ASCII digit is fragile, and like any fragile clue costs 100 in place of those. Any other text is stable.
- Only an element with at most 50 descendants gives a contained text, but the clue matches an element of any size. Its step also needs a clue that isn't a contained text.
- So a row only has to be that small in one snapshot. A path takes its contained texts from the first chosen element that it's for. If that gives no path, one other chosen element of each snapshot is tried.
- A text that's private on one chosen element isn't taken as shared with another on which it's plain. The exception is an element of over 50 descendants, which isn't read, so a contained text matches it even where the text is private. The clue itself always comes from a plain text.
- Of two equally cheap paths that differ only in one contained text, the one whose text comes first in the page wins, going by the first snapshot with a chosen element. If the row is missing or too large there, the next snapshot counts. This outranks nearer ancestors. A text counts where it is in the row, even if an earlier row has it too.
- Every step has a clue, so `*` never appears. A position is written with its tag, unless the chosen elements differ in it or the caller can't match it.
- A position's cost includes its tag's, if every chosen element has that pair, on itself or on an ancestor as the step requires. That holds even where the rest of the path keeps the tag from being written.
- Among paths of equal cost, the one with nearer ancestors wins.
- Marks ignore the case of ASCII letters. Marking `id` or `class` rules out `#name` or `.name` too.
- A tag or an attribute with a NUL in it is no clue, since CSS can't write one.
- An element that's listed twice counts once. A snapshot that's in two targets is refused.
- Where the caller's matching differs from what its attributes imply, as by ignoring case, its matching decides what's exact. But a clue that's spelled differently on two chosen elements isn't taken as shared. A clue that it reports and can't match, such as `xlink:href` in a browser, is passed over.
- On an SVG or MathML element, the sample recorder leaves out only the attributes that HTML puts in a namespace, such as `xlink:href`. Any other with a colon counts as on any element, with its name in lower case.
- The sample recorder reads CR LF, and a CR alone, as one LF. `&#13;` is still a CR.

### A previous selector
- It's kept as the best, just as it was given, if it's still exact and breaks none of the rules that must always hold. Otherwise the call answers, or fails, as it would without one.
- So it isn't kept if it has a marked or huge clue, or a text while text is off.
- One with position is kept only if the search finds no selector without position, not even a fragile one. A list is judged whole, so it may keep a position that one of its elements no longer needs.
- It takes a clue from something typed if a chosen element is only matched through a typed-in field's value or a private text, or if one of its paths only matches through those. That goes for a row of any size. A path that matches nothing takes no clue from anything.
- The other rules above on a selector's shape only bind the search. A kept selector may be `#old, #new`, or have a needless path, a `*`, or the text of a row that has grown past 50 descendants.
- `[class="a b"]` has the classes `a` and `b`, both for marks and for backups, and `[class]` counts as the same clue as any class. The search writes neither.
- The result says that it was kept exactly when the best is equal to it, in the order of its paths and clues too. That includes one that the search finds again, though its text is private in a large row.
- `was_cut_short` only speaks of the searches that were made, and keeping a selector spares some.
- A value that's no selector, such as one with no path, is refused as `to_css` refuses it. No result gives one.
