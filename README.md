# groupings
This Stet package compares and reconciles different ways of grouping the same things. Say that two teams have sorted the same customers into groups. It finds where they agree and where they don't, and plans the fewest moves that take one team to the other's groups.

A `Grouping<T>` is an immutable value in which each item is in exactly one nonempty group. Its groups have no names, so two groupings are equal if they have the same items and put the same ones together. An item can be any owned value that could be a Map's key.

## Reconciling two groupings
Add the package with `stet add PATH/TO/groupings team/groupings`. This program prints the lines that are in its comments.

```stet
import team/groupings { Grouping }

fn main() {
  rows: List<(Text, Text)> = [("Ann", "north"), ("Bo", "north"), ("Cy", "north"), ("Di", "south")]
  sales = Grouping<Text>.of_labels(rows)
  support = Grouping<Text>.of([["Ann"], ["Bo"], ["Cy", "Di"]])

  // [["Ann"], ["Bo"], ["Cy"], ["Di"]]
  Console.print("{sales.common_refinement(support)}")

  // [["Ann", "Bo", "Cy", "Di"]]
  Console.print("{sales.common_coarsening(support)}")

  // Support separates Ann and Bo
  if sales.subdivides(support) is :no(a, b) { Console.print("Support separates {a} and {b}") }

  // tangled: ["Ann", "Bo", "Cy"] ["Di"] -> ["Ann"] ["Bo"] ["Cy", "Di"]
  for change in sales.changes_to(support) { Console.print("{change}") }

  // Ann moves from Bo's group to Ann's new group
  // Cy moves from Bo's group to Di's group
  plan = sales.plan_to(support, must_stay: ["Bo"])
  Console.print("{plan}")

  // Ann moves from north to east
  // Cy moves from north to south
  Console.print("{plan.names(rows, spare_names: ["east"])}")

  // Ann moves from north to online
  // Cy moves from north to south
  Console.print("{plan.names_with_wanted(rows, wanted: [("Ann", "online")])}")
}
```

For a longer example, run `stet run demo/main.stet`.

## The calls
NOTES.md has the finer rules, such as the order of lists and refusals, and when printed text is quoted.

| Call | What it gives |
|-|-|
| `Grouping.of(groups)`, `of_labels(rows)` | A grouping from lists of items, or from `(item, name)` rows. They fail with `InTwoGroups` if an item is in two. |
| `Grouping.by_key(items, key)`, `singletons(items)`, `one_group(items)` | The items grouped by a key, each alone, or all together. |
| `size()`, `group_count()`, `items()`, `groups()` | What's in it. |
| `has(x)`, `together(x, y)`, `group_index(x)` | Whether it has an item, whether two share a group, and where an item's group is in `groups()`. |
| `a.restricted_to(items)` | The same groups, with only those items. |
| `a.product(b)` | A grouping of all pairs `(x, y)`. Two pairs are together when both of their halves are. |

### Comparing
These calls need two groupings of the same items. Otherwise they fail with `DifferentItems`, which names an item that only one has. To compare just the shared items, restrict each grouping to the other's `items()`.

| Call | What it gives |
|-|-|
| `a.common_refinement(b)` | The groups that both support. |
| `a.common_coarsening(b)` | The groups formed by trusting either. |
| `a.subdivides(b)` | `:yes`, or `:no(x, y)` with a pair that's together in `a` and apart in `b`. |
| `a.changes_to(b)` | Which groups were unchanged, split, merged or tangled, with their items before and after. |
| `a.disputed_pairs(b)` | How many pairs are together in one and apart in the other. |
| `a.pair_counts(b)` | How many pairs are together in both, in only the first, in only the second, and in neither. |
| `a.variation_of_information(b)` | A distance in bits, from 0 to log2 of the number of items. |
| `a.fewest_moves(b)` | The fewest items that have to change group to turn one into the other. |
| `a.plan_to(b, must_stay)` | A shortest plan that leaves the listed items, if any, in place. It fails with `CantStay` if one is `:unknown`, or if `b` has two of them `:parted` or `:joined`. |

### Using a plan
A plan refers to a group by its index in `plan.first.groups()` or `plan.second.groups()`.

| Call | What it gives |
|-|-|
| `moves()` | Each `item` that moves, `from` a group of the first `to` a group of the second. |
| `carried_on()` | Each group of the `first` that some item stays in, with the group of the `second` that it carries on as. |
| `closed_groups()`, `new_groups()` | The other groups of the first, and the other groups of the second. |
| `stage(items)` | The grouping once just those items have moved. |
| `names(rows, spare_names)` | Every item's name afterwards, as `rows`, and the `moves` with their old and new names. A group that carries on keeps its name, and new groups take unused spare names in order. |
| `names_with_wanted(rows, wanted, spare_names)` | The same, but a new group takes the name in the first `wanted` row that has one of its items. The other wanted rows are ignored, so you can pass the other team's whole table. |

Both calls for names fail with `WrongRows` if the rows don't describe the first grouping, and with `TooFewNames` if the spare names run out. `names_with_wanted` also fails with `CantName` if a wanted row's item is `:unknown`, or if a new group's name is `:taken` by a group that carries on or by another new group.

## Warnings
**The search for the fewest moves has no fixed time limit, and the order of the items can matter a lot.** Lookups take constant time, and most other calls take time roughly in proportion to the items. But `fewest_moves` and `plan_to` have to search. On a million items they usually took 3 seconds or less, yet one contrived shape took 0.2 seconds in one order and 12 to 18 in the reverse.

**A product can take a lot of memory.** It's built in full, at about 200 bytes a pair with short texts, so 2,000 by 2,000 items take about 800 MB. Memory runs out long before a product is refused with `ProductTooLarge`, at 2^32 pairs, so check `a.size() * b.size()` first.

**Where plans tie, any may be given.** The same input always gives the same plan. But listing an item that was staying anyway, or planning again from a stage, can change who moves. So once you've told people who moves, keep the plan, or list every item that stays in it as `must_stay`.

**Another team's whole table can be refused if it uses your names, and a tie can decide it.** A taken name is refused even if there's a spare one. Say that you have Ann and Bo as north, and they have Ann as east and Bo as north. If the plan keeps Ann, north carries on with her, so Bo's new group can't have it. You can leave out that group's wanted rows, and it then takes a spare name. Or you can list Bo as having to stay, so that his group carries on under his old name, though that way out may take more moves.

**A new group can have the name of one that closes, if you want it.** Partway through the plan, both groups may then go by that name.

## What's proved
- Each way of making a grouping, including a restriction and a product, has exactly the items and groups described above, and is only refused for the reason given or because your key fails. Each item is in one group, and no group is empty. `by_key` calls the key once for each distinct item.
- Equality only depends on the items and on which are together. `items()` and `groups()` keep the order that NOTES.md gives.
- The common refinement has two items together exactly when both groupings do. The common coarsening has together all that either does, and joins no more than it has to. Each is commutative and associative.
- `subdivides` gives the right answer, with a pair that shows a `:no`. The counts of pairs are what you'd get by looking at every pair.
- `changes_to` reports each group of either grouping whole and exactly once, under the right kind. Each change has the same items before and after, and no part of it could be settled alone.
- A comparison fails with `DifferentItems` exactly when the items differ, and names one that shows it. Otherwise a plan is only refused if the listed items can't all stay, and an item or a pair shows that too.
- A plan lists each item that moves once, in order, with the groups that it leaves and joins. It lists each group once, as carrying on, closed or new. A stage has moved just the items that you list.
- After a plan, two items have the same name exactly when the second grouping has them together, and an item's name changes exactly when it moves. The named moves are the plan's, with each item's old and new name. A new group that has a wanted row takes the name in its first one.
- Names are refused exactly when one of the reasons above holds. A refusal gives an item or a pair that shows it, or the exact number of missing names.

**The search itself isn't proved, but its answer is checked on every call.** A bug in it would panic or hang, and never give a wrong answer. A plan that passes is proved to give the second grouping, to move no item that must stay, and to be as short as any that does so. A count from `fewest_moves` is proved to be that length when any item may move.

The proofs are about calls that return, and indexes and sums that aren't proved safe are checked at run time. The code is generic, and is proved for Text or Int items and names, and for any key that's a table from Text to Int. The proofs assume the claims of std and of the graph library. `stet prove` lists some proof steps as "Not proved", but they're all proved, as AGENTS.md explains.

## What's only tested
- It's only tested that the search always finds an answer, and how long any call takes. Scripts time the main calls on up to a million items.
- It's only tested that a new group with no wanted row takes a spare name, and which one. The proofs alone would let it take any name that no other group ends up with.
- It's only tested that a tie is always settled alike, and that listing every item that stays keeps a plan's remaining moves.
- The floating-point arithmetic of `variation_of_information` is only tested.
- The order of changes and of a plan's groups, `==` on plans, the size of a product's limit, and keys that give a new answer each time are only tested.
- All printed text is only tested, including that each move and refusal is one line, and never shows two different texts alike.

Most of those tests compare the package with a slow, plain model, on every two groupings of up to four or five items and on generated ones of up to 24.
