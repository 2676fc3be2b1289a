# groupings
A Stet package for comparing and reconciling different ways of grouping the same things. A `Grouping<T>` is a partition, held as an immutable value: each item is in exactly one nonempty group, and groups have no names. An item can be any owned value that could be a Map's key.

Add it to your project with `stet add PATH/TO/groupings team/groupings`, and then:

```stet
import team/groupings { Grouping }

fn main() {
  sales = Grouping<Text>.of_labels([("Ann", "north"), ("Bo", "north"), ("Cy", "south")])
  support = Grouping<Text>.of([["Ann"], ["Bo", "Cy"]])

  Console.print("{sales.common_refinement(support)}")  // [["Ann"], ["Bo"], ["Cy"]]
  Console.print("{sales.common_coarsening(support)}")  // [["Ann", "Bo", "Cy"]]
  Console.print("{sales.disputed_pairs(support)}")  // 2
  if sales.subdivides(support) is :no(a, b) {
    Console.print("Support separates {a} and {b}")  // Support separates Ann and Bo
  }

  // tangled: ["Ann", "Bo"] ["Cy"] -> ["Ann"] ["Bo", "Cy"]
  for change in sales.changes_to(support) { Console.print("{change}") }
}
```

demo/main.stet is a longer example, which `stet run demo/main.stet` runs.

| Call | What it gives |
|-|-|
| `Grouping.of(groups)`, `of_labels(rows)` | A grouping from lists of items, or from `(item, name)` rows. They fail with `InTwoGroups` if an item is in two. |
| `Grouping.by_key(items, key)`, `singletons(items)`, `one_group(items)` | The items grouped by a key, each alone, or all together. |
| `size()`, `group_count()`, `items()`, `groups()` | What's in it. |
| `has(x)`, `together(x, y)`, `group_index(x)` | Whether it has an item, whether two share a group, and where an item's group is in `groups()`. |
| `a == b` | Whether they have the same items and put the same ones together. |
| `a.restricted_to(items)` | The same groups, with only those items. |
| `a.product(b)` | A grouping of all pairs `(x, y)`. Two pairs are together when both of their halves are. |

The calls below need two groupings of the same items. Otherwise they fail with `DifferentItems`, which names an item that only one has. To compare just the shared items, use `a.restricted_to(b.items())` and `b.restricted_to(a.items())`.

| Call | What it gives |
|-|-|
| `a.common_refinement(b)` | The groups that both support. |
| `a.common_coarsening(b)` | The groups formed by trusting either. |
| `a.subdivides(b)` | `:yes`, or `:no(x, y)` with a pair that's together in `a` and apart in `b`. |
| `a.changes_to(b)` | Which groups were unchanged, split, merged or tangled, with their items before and after. |
| `a.disputed_pairs(b)` | How many pairs are together in one and apart in the other. |
| `a.pair_counts(b)` | How many pairs are together in both, in only the first, in only the second, and in neither. |
| `a.fewest_moves(b)` | The fewest items that have to change group to turn one into the other. |
| `a.variation_of_information(b)` | A distance in bits, from 0 to log2 of the number of items. |

Lookups take constant time. The rest take time roughly in proportion to the items (for a product, the result's), which was 0.1 to 2 seconds for a million. The exception is `fewest_moves`, which has to search. On a million items it took under half a second when the groupings mostly agreed, and up to 3 seconds on long chains of overlapping groups and on unrelated random groupings.

**A product can take a lot of memory.** It's built in full, at about 200 bytes a pair with short texts. So 2,000 by 2,000 items take about 800 MB, and 20,000 by 20,000 would need about 80 GB. Memory runs out long before a product is refused with `ProductTooLarge`, at 2^32 pairs, so check `a.size() * b.size()` first.

## What's proved
- `of` and `of_labels` keep exactly the items given, together exactly as given, and only refuse an item that's in two groups. `groups()` lists each item once, and no empty group.
- `by_key` keeps exactly the items given, together exactly when their keys are equal. It calls the key once for each distinct item, and only fails if the key does.
- Two groupings are equal exactly when they have the same items and put the same pairs together.
- The common refinement has two items together exactly when both groupings do. The common coarsening has together all that either does, and subdivides every other grouping that does so.
- Refining and coarsening are each commutative and associative.
- A `:no` from `subdivides` names a pair that shows it, and a `:yes` means that there's no such pair.
- `disputed_pairs` and `pair_counts` equal what you'd get by looking at every pair.
- The count from `fewest_moves` is checked on every call, and one that passes is proved right: with that many items left out, the groupings can agree on all the rest, and with fewer they can't. The search itself isn't proved, so a bug in it would panic or hang, and never give a wrong count.
- `changes_to` reports each group of either grouping whole and exactly once. Each change has the same items before and after, and no part of it could be settled alone. It's unchanged if no items were parted or joined, split if some were only parted, merged if some were only joined, and tangled if both happened.
- All eight calls that need the same items fail exactly when the items differ. The item that's named is really in just the grouping that it's said to be in.
- `singletons`, `one_group`, `restricted_to` and `product` have the items and pairs described above. A product is only refused if it's over the limit, and the refusal has both groupings' sizes.
- Items are listed in the order in which they were first given, and groups in that of their first items. A refinement, a coarsening and a restriction keep the first grouping's order. A product lists its pairs by the first grouping's order, and then by the second's.

### Where the proofs stop
- The code is generic, and each proof is checked for Text or Int items.
- `by_key` is proved for a key that reads any table from Text to Int, which may lack some items. A key that gives a new answer each time only has an example test.
- The proofs are about calls that return. Indexes and sums that aren't proved safe are checked at run time.
- They assume the claims of std and of the graph library's union-find.

## What's only tested
- **That `fewest_moves` always finds an answer, and how soon.** It's compared with a search of every pairing (up to 12 groups a side, with overlaps of up to 2,000 items), with an assignment solver (up to 80 groups a side), and with known answers on a million items.
- **The value of `variation_of_information`.** The overlaps between groups that it starts from are proved exact, and its floating-point arithmetic is compared with the model's, and with the entropies of uneven overlaps of up to 70,000 items.
- **The order of what `changes_to` lists,** which is compared with the model's.
- **The printed text, and that a product's limit is 2^32 - 1 items,** which have example tests.

The model is a slow, plain version in tests/. The comparisons and distances are checked against it on every two groupings of up to five items and on generated ones of up to 24, and the order of listings on generated ones. test/large.stet runs the main operations on a million items, and test/shapes.stet limits the times of all but the product on six shapes of that size.
