# Reviews

## 2027-01-07, at 0476bed
One small bug, in printed text. No wrong grouping, count, plan or name was found, and no panic.

### What was tried
All of it ran in a separate program that imports the package.
- The README's three examples, which print what they say.
- 53,559 random plans of up to 11 items, with items that must stay, wanted names and spare names, against a separate Python model. The plans' lengths, the names and the refusals all agreed. The moves and the answers of `names` were also the same as before wanted names came in (d7d840f).
- Empty groupings, ties in both orders, and odd text. Records, pairs and optionals as items, and variants, optionals and borrowed text as names.
- `fewest_moves` against the reverse plan on 40 shapes of up to about a million items, in two or three orders each. The counts always agreed. About 140,000 smaller pairs of tilings were timed too, and none was slow.
- Wanted names for a million text items, on seven shapes, with the two tables in the same order and in different ones.

### Bugs
1. **A line break in an item makes one move print as several lines, which can name the wrong item.**
   - Input: the rows are `[("Ann", "north"), ("Bo", "north"), ("c/o Cy\nAnn", "north")]`, and the second grouping is `[["Ann", "Bo"], ["c/o Cy\nAnn"]]`. Print the plan, and `plan.names(rows, ["east"])`. A postal address or a spreadsheet cell can have such a break.
   - Right answer: one line from each. There's one move, and NOTES.md says that a plan "prints one line for each move and nothing else", as does the result of `names`. A grouping prints this item on one line.
   - What it did: the plan printed the first three lines below, and the names the last two. Both read as if Ann moves, though she stays. The values from `moves()` are right.
     ```
     c/o Cy
     Ann moves from Ann's group to c/o Cy
     Ann's new group

     c/o Cy
     Ann moves from north to east
     ```

### For the owner to decide
1. **Wanted names take up to 4 times as long as `names` if the two tables are in different orders.** The ticket asks for about twice at most. Take "customer 0" to "customer 999999", in that order, in 12 groups by remainder. The other team's table differs by putting each multiple of 1,000 in a 13th group. `names` took 41 to 44 ms. With that table wanted, it took 53 ms in the same order, 109 ms sorted by group, and 167 ms shuffled (each the best of seven). test/wanted.stet has the tables either both in order or both shuffled. Is that fast enough, at under 0.4 seconds on every shape tried?
2. **The other team's whole table can be refused if it shares a name with ours, and a tie can decide that.** This is the open question in NOTES.md. Say that we have a and b as north, and they have a as east and b as north. With their table wanted, it's refused as `:taken` if our rows list a first, even with a spare name to hand. If they list b first, it gives just their table. Listing b as having to stay would settle it, but the refusal doesn't say so.
3. **A new group may take a closing group's name, which mixes the two while a plan is carried out in stages.** NOTES.md allows this, though spare names skip such a name. Say that a, b and c are north and d is south, the second grouping is [a b d] [c], and c is wanted as south. The first move is "c moves from north to south". The team's table then has c with d, while `plan.stage(["c"])` has them apart. It comes right once d has moved. Should that name be refused?
4. **The search can be 70 to 150 times slower on the same groupings in another order.** README.md promises no limit, and the shape is contrived, so this isn't listed as a bug. The groups overlap as the cells of a triangular grid do, inside a hexagon. For each x and then each y in `0..2 * m`, with `m <= x + y < 3 * m`, make up to three items, all in the first grouping's group (x, y). In the second they're in (x, y) if `x + y < 3 * m - 1`, in (x - 1, y) if `x > 0`, and in (x, y - 1) if `y > 0`. With m = 333 (a million items), `fewest_moves` took 0.2 seconds in that order, and 13 with the items reversed. With m = 666 (four million), it took 0.9 and 138 seconds. The counts were the same both ways.

## 2027-01-07, second review, at 506c0e1
No new bug. The bug above is still there, and a line break in a wanted name splits a move's line too.

### What was tried
This looked where the first review didn't, mostly from a separate program that imports the package.
- 6,000 random pairs of groupings of up to 300 items, with shuffled and repeated rows, against a separate Python model. It checked refining, coarsening, subdividing, `==`, changes, restrictions, products, every distance, stages, a plan's lists and its printed lines, and the order of each listing. All agreed, and a second run printed the same bytes.
- Planning again from a partly finished plan, over 700,000 times. The new plan always had just as many moves as were left, and never moved an item a second time.
- 14 types of item, including decimals, trees, lists, i128 and the ends of Int. Groupings inside records and lists, a product of a product, and 64 tasks that share two groupings.
- A million items that could defeat a hash, such as multiples of 2^32 and long texts that differ in the middle. None was slow. On 20 million items the answers were the known ones, and no call took over 4 seconds.
- `fewest_moves` in both directions on 84 shapes of about a million items that real data could have, in three or five orders each. They included batches of a noisy sort, territories on a map, very uneven groups, and start date against end date. The counts agreed, and the slowest took 2 seconds.
- A product of 2,000 by 2,000 short texts took 800 to 990 MB, which is about what README.md warns of.
- The demo, `stet release`, `stet prove deps` in the importer, and the tests as JavaScript and as Wasm, which all passed.

### For the owner to decide
1. **A small slow part makes the search slow on all the other items too.** This adds to question 4 above. Take that hexagon with m = 100, reversed (89,700 items). After it put n = 910,300 other items in groups of their own, each at random in one of n / 3 in the first grouping and one of n / 4 in the second. `fewest_moves` took 0.1 seconds on the hexagon and 0.6 on the rest, but 10 on both together, though they share no group. With m = 150 and a million in all it took 15 seconds, a little over the slowest in README.md. With m = 100 and four million in all it took 70, against 4 for the parts and 2 with the groupings swapped. The counts were right. It still takes the contrived hexagon, so it isn't listed as a bug.
2. **Listing an item that was staying anyway can change who else moves.** From [a] [b c] [d e f] to [a d] [b c e f], the plan moves a, e and f. If c must stay, it moves d, e and f, so a's group carries on and d's closes. Planning again from a stage can change the remaining moves too, as it did in 623 of 370,000 small cases. NOTES.md allows any plan where they tie, but a team that has already told its customers would be surprised. Should README.md warn of that?
3. **A refusal doesn't show a blank item or a stray space.** With a blank cell among the second grouping's items, the message is " is only in the second grouping". If "Ann " must stay and the groupings have "Ann", it's "Ann  must stay, but isn't in the groupings", which looks false. The failures hold the right items. Should their messages quote an item, as a printed grouping does?
