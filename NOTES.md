# Notes

## Open questions
- **May a selector name one element differently in each snapshot?** If a button is `#a` in one snapshot and `#b` in another, `#a, #b` is exact, but the snapshots have just shown that the id changes. Such lists aren't made: each path of a list has to match in every snapshot that has the most chosen elements. Where nothing else works, position is used, or the call fails.
- **Is a class that only looks generated better than position?** SPEC.md puts position after all other clues, so it's used first, and the result is labeled `fragile`. A caller who disagrees marks the class as unstable.
- **May a backup use position?** It never does, since a wrong click is worse than a missing backup.

## Rules that must always hold
1. **Exact.** Every selector that I get, backups included, matches the elements that I chose and no others, in every snapshot that I supplied.
2. **Nothing unstable.** An attribute or a class that I marked as unstable is never in a selector.
3. **Position last.** Position among siblings is used only after the search for other clues has failed.
4. **Position declared.** A result that uses position says so, and one that doesn't never says so.
5. **Independent backups.** No two of my selectors rely on the same clue.
