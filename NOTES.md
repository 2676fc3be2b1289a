# Notes

## Rules that must always hold
1. Every item that I put in is in exactly one group, and no group is empty.
2. Two groupings are equal exactly when they have the same items and put the same ones together. Names and order never matter.
3. The common refinement keeps two items together exactly when both groupings do. The common coarsening keeps together what either does, and joins nothing that it doesn't have to.
4. It doesn't matter in which order I refine several groupings, or in which order I coarsen them.
5. If I'm told that one grouping doesn't subdivide another, I get a pair that really shows it. If I'm told that it does, there's no such pair.
6. Each disputed pair is counted once, and no other pair is.
7. Each group of either grouping is reported exactly once, as unchanged, split, merged or tangled.
8. Carrying out a whole plan gives the second grouping, no item that must stay moves, and no such plan is shorter. The fewest moves that I'm told is the length of a plan in which any item may move.
9. A refusal of a plan or of names gives an item or a pair that really shows it, or the true number of missing names.
10. After a plan, whatever names are wanted, two items have the same name exactly when the second grouping has them together, and an item's name changes exactly when the plan moves it.
11. Each move and each refusal prints as exactly one line, whatever the items and names are, and never shows two different texts as the same characters.

## Other rules that a user would notice
### Groupings
- An empty list given to `of` adds no group. An item that's repeated within one group counts once.
- A grouping may have no items. It then has no groups, and all its distances are 0.
- A grouping holds at most 2^32 - 1 items, as a Set does. A larger product is refused before anything is built, and a product has no other limit.
- Items are listed in the order in which they were first given, and groups in that of their first items. A result that's made from other groupings follows the first one's order, and a product's pairs with the same first half follow the second's. So equal groupings may list and print differently, and may name different pairs as evidence.
- A grouping can't be a Map's key or a Set's item, since its `==` ignores that order.
- `by_key` calls the key in the order of the items.
- `together` is false if either item isn't in the grouping, and `restricted_to` ignores such items.
- A grouping subdivides itself. The answer of `subdivides` doesn't print, so an importer matches it and words it.
- A change is unchanged if no items were parted or joined, split if some were only parted, merged if some were only joined, and tangled if both happened.

### Plans
- No two groups carry on as the same one. An item stays if its group carries on as the one that holds it in the second grouping, and every other item moves once.
- The order and repeats of the items that must stay make no difference to a plan.
- Parts that share no group are searched separately, so they take about as long together as apart.
- A plan's lists follow the first grouping's order, with new groups in the order in which moves first reach them.
- Two plans are equal if their groupings are equal and the same items move.
- A plan is refused first for different items, then for a listed item that the groupings don't have, and then for two listed items that can't both stay.
- In a stage, items that join the same new group are together, and a closing group lasts until its last item leaves. Listed items that have no move, or are unknown, are ignored.

### Names
- A spare name is skipped if it's a repeat, if any new group takes it as its wanted name, or if the rows use it, even for a group that closes. A name that's only in ignored wanted rows isn't skipped.
- Names are refused first for rows that don't describe the first grouping, then for a wanted name whose item the groupings don't have, then for a wanted name that's taken, and then for too few spare names.
- A row that's repeated counts once, and the names afterwards have one row for each item, in the first grouping's order.

### Printed text
- A plan prints nothing but its moves, so one with no moves prints as empty text. A line calls a group that carries on after the first item that stays in it, and a closing or a new one after its first item. The result of `names` prints the same lines with the names, and not its rows.
- Moves and refusals put an item or a name of any type in double quotes, with a grouping's escapes, if its printed text is empty, begins with a double quote, begins or ends with white space, or has a line break or a control character. The values that they hold are as they were given.
- White space and control characters are Unicode's. So a no-break space at either end calls for quotes, and a zero-width space or a mark of text direction doesn't.
- Moves and refusals escape the line breaks U+0085, U+2028 and U+2029, as `\u{85}`, `\u{2028}` and `\u{2029}`. Groupings and changes don't.
