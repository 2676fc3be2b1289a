# groupings
A Stet package for comparing and reconciling different ways of grouping the same things. A `Grouping<T>` is a partition, held as an immutable value: each item is in exactly one nonempty group, and groups have no names. An item can be any owned value that could be a Map's key.

Add it to your project with `stet add PATH/TO/groupings team/groupings`, and then:

```stet
import team/groupings { Grouping }

fn main() {
  sales = Grouping<Text>.of_labels([("Ann", "north"), ("Bo", "north"), ("Cy", "south")])
  support = Grouping<Text>.of([["Ann"], ["Bo", "Cy"]])

  Console.print("{sales.common_refinement(support)}")  // [["Ann"], ["Bo"], ["Cy"]]
  Console.print("{sales.common_coarsening(support)}")  // [["Ann", "Bo", "Cy"]]
  Console.print("{sales.disputed_pairs(support)}")  // 2
  if sales.subdivides(support) is :no(a, b) {
    Console.print("Support separates {a} and {b}")  // Support separates Ann and Bo
  }

  // tangled: ["Ann", "Bo"] ["Cy"] -> ["Ann"] ["Bo", "Cy"]
  for change in sales.changes_to(support) { Console.print("{change}") }
}
```

demo/main.stet is a longer example, which `stet run demo/main.stet` runs.

| Call | What it gives |
|-|-|
| `Grouping.of(groups)`, `of_labels(rows)` | A grouping from lists of items, or from `(item, name)` rows. They fail with `InTwoGroups` if an item is in two. |
| `Grouping.by_key(items, key)`, `singletons(items)`, `one_group(items)` | The items grouped by a key, each alone, or all together. |
| `size()`, `group_count()`, `items()`, `groups()` | What's in it. |
| `has(x)`, `together(x, y)`, `group_index(x)` | Whether it has an item, whether two share a group, and where an item's group is in `groups()`. |
| `a == b` | Whether they have the same items and put the same ones together. |
| `a.restricted_to(items)` | The same groups, with only those items. |
| `a.product(b)` | A grouping of all pairs `(x, y)`. Two pairs are together when both of their halves are. |

The calls below need two groupings of the same items. Otherwise they fail with `DifferentItems`, which names an item that only one has. To compare just the shared items, use `a.restricted_to(b.items())` and `b.restricted_to(a.items())`.

| Call | What it gives |
|-|-|
| `a.common_refinement(b)` | The groups that both support. |
| `a.common_coarsening(b)` | The groups formed by trusting either. |
| `a.subdivides(b)` | `:yes`, or `:no(x, y)` with a pair that's together in `a` and apart in `b`. |
| `a.changes_to(b)` | Which groups were unchanged, split, merged or tangled, with their items before and after. |
| `a.disputed_pairs(b)` | How many pairs are together in one and apart in the other. |
| `a.pair_counts(b)` | How many pairs are together in both, in only the first, in only the second, and in neither. |
| `a.fewest_moves(b)` | The fewest items that have to change group to turn one into the other. |
| `a.plan_to(b)`, `a.plan_to(b, must_stay)` | A plan that says who moves where (see below). |
| `a.variation_of_information(b)` | A distance in bits, from 0 to log2 of the number of items. |

Lookups take constant time. The rest take time roughly in proportion to the items (for a product, the result's), which was 0.1 to 2 seconds for a million. The exceptions are `fewest_moves` and `plan_to`, which have to search. On a million items they took under half a second when the groupings mostly agreed, and up to 3 seconds on long chains of overlapping groups and on unrelated random groupings. Parts that share no group are searched separately, so they take about as long together as apart.

**The search has no fixed time limit, and the order of the items can matter a lot.** A contrived hexagon of overlapping groups, with a million items, took 0.2 seconds in one order and 12 to 18 seconds in the reverse.

**A product can take a lot of memory.** It's built in full, at about 200 bytes a pair with short texts. So 2,000 by 2,000 items take about 800 MB, and 20,000 by 20,000 would need about 80 GB. Memory runs out long before a product is refused with `ProductTooLarge`, at 2^32 pairs, so check `a.size() * b.size()` first.

## Plans
A plan turns one grouping into another in the fewest moves that leave the listed items in place.

```stet
import team/groupings { Grouping }

fn main() {
  rows: List<(Text, Text)> = [("Ann", "north"), ("Bo", "north"), ("Cy", "north"), ("Di", "south")]
  sales = Grouping<Text>.of_labels(rows)
  support = Grouping<Text>.of([["Ann"], ["Bo"], ["Cy", "Di"]])
  plan = sales.plan_to(support, must_stay: ["Bo"])

  // Ann moves from Bo's group to Ann's new group
  // Cy moves from Bo's group to Di's group
  Console.print("{plan}")
  Console.print("{plan.stage(["Cy"])}")  // [["Ann", "Bo"], ["Cy", "Di"]]

  // Ann moves from north to east
  // Cy moves from north to south
  Console.print("{plan.names(rows, spare_names: ["east"])}")
}
```

`plan_to` fails with `CantStay` if a listed item is `:unknown`, or if two can't both stay because the second grouping has them `:parted` or `:joined`.

**Where plans tie, any may be given.** The same input always gives the same plan. But listing an item that was staying anyway, or planning again from a stage, can change who moves. From [a] [b c] [d e f] to [a d] [b c e f], the plan moves a, e and f, and if c must stay, it moves d, e and f. So once you've told people who moves, keep the plan, or list every item that stays in it as `must_stay`.

| Call | What it gives |
|-|-|
| `plan.first`, `plan.second` | The two groupings. The next three rows refer to a group by its index in their `groups()`. |
| `plan.carried_on()` | Each group of the `first` that some item stays in, with the group of the `second` that it carries on as. |
| `plan.closed_groups()`, `plan.new_groups()` | The other groups of the first, and the other groups of the second. |
| `plan.moves()` | Each `item` that moves, `from` a group of the first `to` a group of the second. |
| `plan.stage(items)` | The grouping once just those items have moved. |
| `plan.names(rows, spare_names)` | Every item's name afterwards, as `rows`, and the `moves` with their old and new names. It fails with `WrongRows` if the rows don't describe the first grouping, and otherwise with `TooFewNames` if the new groups need more spare names. |
| `plan.names_with_wanted(rows, wanted, spare_names)` | The same, with the names that you want for the new groups (see below). |

On a million customers, a plan took about as long as `fewest_moves`, and up to 0.4 seconds more when nearly all of them were listed. A stage took about as long as building a grouping, and the names one to three times as long, which was under half a second.

### Choosing a new group's name
`names_with_wanted` also takes rows of an item and what to call the group that it ends up in. They can be the other team's whole table, or just a row or two of it.

```stet
import team/groupings { Grouping }

fn main() {
  ours: List<(Text, Text)> = [("Ann", "north"), ("Bo", "north"), ("Cy", "north"), ("Di", "north")]
  theirs: List<(Text, Text)> = [("Ann", "shop"), ("Bo", "shop"), ("Cy", "online"), ("Di", "export")]
  plan = Grouping<Text>.of_labels(ours).plan_to(Grouping<Text>.of_labels(theirs))

  // Cy moves from north to online
  // Di moves from north to export
  Console.print("{plan.names_with_wanted(ours, theirs)}")

  // Cy moves from north to east
  // Di moves from north to export
  Console.print("{plan.names_with_wanted(ours, [("Di", "export")], spare_names: ["east"])}")
}
```

A new group takes the name in the first wanted row that has one of its items, and its later rows are ignored. So are the rows for a group that carries on, which is why Ann and Bo are still north. The new groups that are left take spare names in order. They skip any that another group takes or that the first grouping's rows use, even for a group that closes. With no wanted rows, it's the same as `names`.

It fails as `names` does, or with `CantName` if a wanted row's item is `:unknown`, or if a new group's name is `:taken`. A name is taken if a group that carries on has it, or if another new group wants it too. The name of a group that closes may be wanted, and partway through the plan both groups may then go by it. `CantName` comes after `WrongRows`, and before `TooFewNames`.

**Another team's whole table can be refused if it uses your names, and a tie can decide it.** A taken name is refused even if there's a spare one, so that no wish is dropped unseen. Say that you have Ann and Bo as north, and they have Ann as east and Bo as north. Either could stay. If the plan keeps Ann, north carries on with her, and it's `:taken` when Bo's new group wants it. There are two ways out:
- Leave out the wanted rows of the group that wants the name, here Bo's. It then takes a spare name.
- List one of that group's items as having to stay, here Bo. The group then carries on under that item's old name. This may take more moves.

With a wanted name for each of a million items, it took 1.2 to about 2 times as long as `names` with both tables in the same order or both shuffled, and up to 4 times with only the wanted rows shuffled.

## How items and names are printed
A plan, or its names, prints one line for each move, and a refusal is one line. In both, an item or a name of any type is put in double quotes, with escapes as in a printed grouping, if its printed text:
- is empty, or begins with a double quote,
- begins or ends with white space, including a no-break space, or
- has a line break, a tab or another control character.

So you'll read `"c/o Cy\nAnn" moves from north to east` and `"Ann " must stay, but isn't in the groupings`, while `O'Brien` and `Jo "JJ" Lee` are shown just so. The values that moves and refusals hold are as you gave them.

## What's proved
- `of` and `of_labels` keep exactly the items given, together exactly as given, and only refuse an item that's in two groups. `groups()` lists each item once, and no empty group.
- `by_key` keeps exactly the items given, together exactly when their keys are equal. It calls the key once for each distinct item, and only fails if the key does.
- Two groupings are equal exactly when they have the same items and put the same pairs together.
- The common refinement has two items together exactly when both groupings do. The common coarsening has together all that either does, and subdivides every other grouping that does so.
- Refining and coarsening are each commutative and associative.
- A `:no` from `subdivides` names a pair that shows it, and a `:yes` means that there's no such pair.
- `disputed_pairs` and `pair_counts` equal what you'd get by looking at every pair.
- The count from `fewest_moves` is checked on every call, and one that passes is proved right: with that many items left out, the groupings can agree on all the rest, and with fewer they can't. The search itself isn't proved, so a bug in it would panic or hang, and never give a wrong count.
- `changes_to` reports each group of either grouping whole and exactly once. Each change has the same items before and after, and no part of it could be settled alone. It's unchanged if no items were parted or joined, split if some were only parted, merged if some were only joined, and tangled if both happened.
- All nine calls that need the same items fail with `DifferentItems` exactly when the items differ. The item that's named is really in just the grouping that it's said to be in.
- `singletons`, `one_group`, `restricted_to` and `product` have the items and pairs described above. A product is only refused if it's over the limit, and the refusal has both groupings' sizes.
- Items are listed in the order in which they were first given, and groups in that of their first items. A refinement, a coarsening and a restriction keep the first grouping's order. A product lists its pairs by the first grouping's order, and then by the second's.

### Of plans
- A plan comes from the same search as `fewest_moves`, and is checked on every call too. One that passes is proved right: carrying out all its moves gives the second grouping, no item that must stay moves, and no such plan is shorter. If none must stay, it has as many moves as `fewest_moves` counts.
- A plan lists each item that moves once, in the first grouping's order, with the groups that it leaves and joins. The groups that carry on are those that some item stays in, paired one to one, and the rest are listed once each as closed or new.
- Between groupings of the same items, a plan is only refused over the items that must stay. The refusal names one that the groupings don't have or, if there's none, two that are together in one grouping and apart in the other.
- A stage has the first grouping's items in its order. The items that you give to `stage` are in the groups that they end up in, and the rest are still in those that they started in.

### Of names
These hold for both `names` and `names_with_wanted`.
- After the whole plan, two items have the same name exactly when the second grouping has them together, and an item's name changes exactly when it moves. So wanted names never change who moves, or the name of a group that carries on.
- The named moves are the plan's, each with its item's old and new name.
- A new group that has a wanted row takes the name in its first one. Any other new group takes a spare name, but that's only tested.
- The rows are refused exactly when they don't describe the first grouping. If they do, the wanted rows are refused exactly when one is for an unknown item, or two groups would end up with the same name. Each refusal names an item or a pair that shows it.
- The only other refusal is for too few spare names, and it says exactly how many more are needed. A repeated spare name counts once. One that the rows use, or that a new group takes as its wanted name, doesn't count.

### Where the proofs stop
- The code is generic, and each proof is checked for Text or Int items and names.
- `by_key` is proved for a key that reads any table from Text to Int, which may lack some items. A key that gives a new answer each time only has an example test.
- The proofs are about calls that return. Indexes and sums that aren't proved safe are checked at run time.
- They assume the claims of std and of the graph library's union-find.

## What's only tested
- **That `fewest_moves` always finds an answer, and how soon.** It's compared with a search of every pairing (up to 12 groups a side, with overlaps of up to 2,000 items), with an assignment solver (up to 80 groups a side), and with known answers on a million items.
- **That `plan_to` always finds an answer, and how soon.** Its length is compared with the model's on every two groupings of up to five items, with every list of items that must stay for up to four, and on generated ones of up to 24.
- **That parts that share no group take about as long together as apart.** test/parts.stet puts a slow hexagon before, after and among four other shapes, and allows twice the time.
- **That a new group with no wanted row takes a spare name, and which one.** The proofs alone would let it take any name that no other group ends up with, even a closing group's. It's checked on those same plans. Spare names beside wanted ones are compared with a model on groupings of up to four items, and on generated ones of up to 24.
- **The order of a plan's groups, that a tie is always settled alike, and `==` on plans.** The first two are checked on the same plans as the length, and the last has example tests. Which of the tied plans is given is recorded for 500 random pairs of groupings.
- **That listing every item that stays keeps a plan's remaining moves.** It's checked from the start and after each move, on the same plans as the length.
- **The value of `variation_of_information`.** The overlaps between groups that it starts from are proved exact, and its floating-point arithmetic is compared with the model's, and with the entropies of uneven overlaps of up to 70,000 items.
- **The order of what `changes_to` lists,** which is compared with the model's.
- **That each move and refusal is one line, and that two different texts are never shown alike.** Generated awkward text is put in every place that shows an item or a name, and read back. Which text is quoted is checked for each character up to U+30FF.
- **The rest of the printed text, and that a product's limit is 2^32 - 1 items,** which have example tests.

The model is a slow, plain version in tests/. The comparisons and distances are checked against it on every two groupings of up to five items and on generated ones of up to 24, and the order of listings on generated ones. test/large.stet runs the main operations on a million items, and test/shapes.stet limits the times of all but the product and plans on six shapes of that size. test/wanted.stet does both for wanted names, and test/plans.stet for plans, stages and names, on four shapes of 400,000 items. slow/plans.stet runs those on a million. That can take a minute, so it's run by hand: `stet build slow/plans.stet -o tmp/plans && tmp/plans`.
