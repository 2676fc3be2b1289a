# Notes

## Open questions about the spec
- **What is a "product"?** Some books use the word for the common refinement. The spec lists the two separately, so here it's the Cartesian product: a grouping of all pairs `(x, y)`, in which two pairs are together when both of their halves are.
- **Which "distances"?** The spec only names disputed pairs. The package also gives the fewest items that have to move, and the variation of information.
- **What if two groupings don't have the same items?** The spec assumes that they do. Comparing or combining them fails and names an item that only one has, so that a missing customer is never silently dropped. `==` just says false.
- **Should the caller be able to limit a product's size?** It's built in full, which took about 200 bytes a pair with short texts. So memory runs out long before `ProductTooLarge` applies: 20,000 by 20,000 items would need about 80 GB. The alternative is a limit that the caller passes.
- **Should equal groupings also list alike?** They list in the order given, since items needn't have an order of their own. So `==` doesn't show that a saved `group_index` still holds, and a grouping can't be a Map's key or an item of another grouping. The alternative is to sort, and accept only items that can be ordered.
- **Should the answer of `subdivides` print?** An importer can print every other result, but has to match this one and word it. The alternative is a fixed text, such as "no: Ann and Bo".

## Rules that must always hold
1. Every item that I put in is in exactly one group, and no group is empty.
2. Two groupings are equal exactly when they have the same items and put the same ones together. Names and order never matter.
3. The common refinement keeps two items together exactly when both groupings do. The common coarsening keeps together what either does, and joins nothing that it doesn't have to.
4. It doesn't matter in which order I refine several groupings, or in which order I coarsen them.
5. If I'm told that one grouping doesn't subdivide another, I get a pair that really shows it. If I'm told that it does, there's no such pair.
6. Each disputed pair is counted once, and no other pair is.
7. Each group of either grouping is reported exactly once, as unchanged, split, merged or tangled.
8. The number of moves that I'm told is enough to turn one grouping into the other, and no fewer would do.

## Other rules that a user would notice
- An empty list given to `of` adds no group. An item that's repeated within one group counts once.
- A grouping may have no items. It then has no groups, and all its distances are 0.
- Items are listed in the order in which they were first given, and groups in that of their first items. A result that's made from two groupings follows the first one's order, and a product's pairs with the same first half follow the second's. So equal groupings may list and print differently, and may name different pairs as evidence.
- `by_key` calls the key once for each distinct item, in the order given.
- A grouping can't be a Map's key or a Set's item, since its `==` ignores that order.
- `together` is false if either item isn't in the grouping.
- A grouping subdivides itself.
- `restricted_to` ignores items in its list that the grouping doesn't have.
- A grouping holds at most 2^32 - 1 items, as a Set does. A larger product fails with `ProductTooLarge`, before anything is built.
