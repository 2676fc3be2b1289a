# Notes

## Rules that must always hold
1. Every item that I put in is in exactly one group, and no group is empty.
2. Two groupings are equal exactly when they have the same items and put the same ones together. Names and order never matter.
3. The common refinement keeps two items together exactly when both groupings do. The common coarsening keeps together what either does, and joins nothing that it doesn't have to.
4. It doesn't matter in which order I refine several groupings, or in which order I coarsen them.
5. If I'm told that one grouping doesn't subdivide another, I get a pair that really shows it. If I'm told that it does, there's no such pair.
6. Each disputed pair is counted once, and no other pair is.
7. Each group of either grouping is reported exactly once, as unchanged, split, merged or tangled.
8. Carrying out a whole plan gives the second grouping, no item that must stay moves, and no such plan is shorter. The fewest moves that I'm told is the length of a plan in which any item may move.
9. A refusal of a plan or of names gives an item or a pair that really shows it, or the true number of missing names.
10. After a plan, whatever names are wanted, two items have the same name exactly when the second grouping has them together, and an item's name changes exactly when the plan moves it.
11. Each move and each refusal prints as exactly one line, whatever the items and names are, and never shows two different texts as the same characters.

## Other rules that a user would notice
- An empty list given to `of` adds no group. An item that's repeated within one group counts once.
- A grouping may have no items. It then has no groups, and all its distances are 0.
- Items are listed in the order in which they were first given, and groups in that of their first items. A result that's made from two groupings follows the first one's order, and a product's pairs with the same first half follow the second's. So equal groupings may list and print differently, and may name different pairs as evidence.
- `by_key` calls the key once for each distinct item, in the order given.
- A grouping can't be a Map's key or a Set's item, since its `==` ignores that order.
- `together` is false if either item isn't in the grouping.
- A grouping subdivides itself. The answer of `subdivides` doesn't print, so an importer matches it and words it.
- `restricted_to` ignores items in its list that the grouping doesn't have.
- A grouping holds at most 2^32 - 1 items, as a Set does. A larger product fails with `ProductTooLarge`, before anything is built. A product has no other limit.
- In a plan, a group of the first carries on as one group of the second, and no two as the same one. It only carries on if some item stays in it. An item stays if its group carries on as the one that holds it in the second, and every other item moves once.
- Where plans tie, any may be given, but the same input always gives the same one. The order and repeats of the items that must stay make no difference to it.
- A plan's lists follow the first grouping's order, with new groups in the order in which moves first reach them.
- A plan prints nothing but its moves, so one with no moves prints as empty text. A line calls a group that carries on after the first item that stays in it, and a closing or a new one after its first item. The result of `names` prints the same lines with the names, and not its rows.
- In deciding what to quote, white space and control characters are Unicode's. So a zero-width space or a mark of text direction doesn't call for quotes.
- Moves and refusals escape the line breaks U+0085, U+2028 and U+2029, as `\u{85}`, `\u{2028}` and `\u{2029}`. Groupings and changes don't.
- Two plans are equal if their groupings are equal and the same items move.
- A plan is refused first for different items, then for a listed item that the groupings don't have, and then for two listed items that can't both stay.
- In a stage, items that join the same new group are together, and a closing group lasts until its last item leaves. Listed items that have no move, or are unknown, are ignored.
- A group that carries on keeps its name. A new group takes the name in the first wanted row that has one of its items. Its later rows, and those for items that end up in a group that carries on, are ignored.
- A wanted name may be that of a group that closes, so partway through a plan both groups may go by it.
- The other new groups take spare names in order, skipping any that a new group takes as its wanted name, that's already taken or that the rows use, even for a group that closes. A name that's only in ignored wanted rows isn't skipped.
- Names are refused first for rows that don't describe the first grouping, then for a wanted name whose item the groupings don't have, then for a wanted name that's taken, and then for too few spare names.
- A row that's repeated counts once, and the names afterwards have one row for each item, in the first grouping's order.
