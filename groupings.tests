test "a grouping says which items are together" {
  pets = Grouping<Text>.of([["cat", "dog"], ["eel"]])
  expect pets.size() == 3 and pets.group_count() == 2
  expect pets.has("eel") and not pets.has("fox")
  expect pets.together("cat", "dog") and pets.together("eel", "eel")
  expect not pets.together("cat", "eel") and not pets.together("fox", "fox")
  expect pets.group_index("eel") == 1 and pets.group_index("fox") is none
  expect "{pets}" == `[["cat", "dog"], ["eel"]]`
}

test "items and groups are listed in the order that they were first given" {
  grouping = Grouping.of_labels([(7, "z"), (2, "a"), (5, "z"), (7, "z")])
  expect grouping.items() == [7, 2, 5]
  expect grouping.groups() == [[7, 5], [2]]
}

test "an item in two groups is refused" {
  expect Grouping.of([[1, 2], [3, 2]]) fails InTwoGroups { item: 2 }
  expect Grouping.of_labels([(1, "a"), (1, "b")]) fails InTwoGroups { item: 1 }
  expect "{InTwoGroups { item: 2 }}" == "2 is in two groups"
}

test "empty lists and repeats within a group add nothing" {
  expect Grouping<Int>.of([[], [1, 1, 2], []]).groups() == [[1, 2]]
  expect Grouping<Int>.of([]).groups().is_empty()
}

type Account = guest | member(Text)

test "items needn't have an order" {
  accounts = Grouping<Account>.of([[:guest, :member("ann")], [:member("bo")]])
  expect accounts.together(:member("ann"), :guest)
}

test "names and order don't affect equality" {
  sales = Grouping<Text>.of_labels([("ann", "north"), ("bo", "north"), ("cy", "south")])
  expect sales == Grouping<Text>.of_labels([("cy", 1), ("bo", 2), ("ann", 2)])
  expect sales == Grouping<Text>.of([["cy"], ["bo", "ann"]])
  expect sales != Grouping<Text>.of([["ann"], ["bo", "cy"]])
}

test "groupings of different items are unequal, and can't be compared" {
  small = Grouping.of([[1, 2]])
  large = Grouping<Int>.of([[1, 2], [3]])
  expect small != large and large != small and small != Grouping.of([[1, 3]])
  expect small.subdivides(large) fails :only_in_second(3)
  expect large.subdivides(small) fails :only_in_first(3)
  expect small.subdivides(Grouping.of([[1, 3]])) fails :only_in_first(2)
  expect "{DifferentItems.only_in_first(2)}" == "2 is only in the first grouping"
  expect "{DifferentItems.only_in_second(3)}" == "3 is only in the second grouping"
}

test "each call that needs the same items says which grouping has the odd one" {
  small = Grouping<Int>.of([[1, 2]])
  large = Grouping<Int>.of([[2], [3, 1]])
  single = Grouping<Int>.of([[1]])
  (a, b, difference) = each(
    (small, large, DifferentItems.only_in_second(3)),
    (large, small, DifferentItems.only_in_first(3)),
    // Of several odd items, the first is named.
    (single, large, DifferentItems.only_in_second(2)),
    (large, single, DifferentItems.only_in_first(2)),
  )

  expect a.subdivides(b) fails difference
  expect a.common_refinement(b) fails difference
  expect a.common_coarsening(b) fails difference
  expect a.changes_to(b) fails difference
  expect a.disputed_pairs(b) fails difference
  expect a.pair_counts(b) fails difference
  expect a.fewest_moves(b) fails difference
  expect a.variation_of_information(b) fails difference
}

test "a grouping that doesn't subdivide another names a pair that shows it" {
  fine = Grouping<Int>.of([[1], [2, 3], [4]])
  coarse = Grouping<Int>.of([[4], [1, 2, 3]])
  expect fine.subdivides(coarse) == :yes and fine.subdivides(fine) == :yes
  expect coarse.subdivides(fine) == :no(1, 2)
}

test "refining keeps what both support, and coarsening follows chains through either" {
  first = Grouping<Int>.of([[1, 2, 3], [4, 5], [6], [7]])
  second = Grouping<Int>.of([[7], [6, 5], [4, 3], [2, 1]])
  expect first.common_refinement(second).groups() == [[1, 2], [3], [4], [5], [6], [7]]
  expect first.common_coarsening(second).groups() == [[1, 2, 3, 4, 5, 6], [7]]
}

test "items can be grouped by a key, each alone or all together" {
  expect Grouping.by_key([1, 2, 3, 1, 4], n => n % 2).groups() == [[1, 3], [2, 4]]
  expect Grouping.singletons([1, 2, 1]).groups() == [[1], [2]]
  expect Grouping.one_group([1, 2, 1]).groups() == [[1, 2]]
  expect Grouping<Int>.one_group([]).group_count() == 0
}

test "the key is called once for each distinct item, so it may give a new answer each time" {
  var asked = List<Text>()
  dealt = Grouping<Text>.by_key(["cy", "ann", "cy", "bo", "ann"], item => {
    asked.push(item)
    asked.size % 2
  })

  expect asked == ["cy", "ann", "bo"]
  expect dealt.groups() == [["cy", "bo"], ["ann"]]
}

data NoKey { item: Int }

test "a key's failure reaches the caller" {
  expect Grouping.by_key([1, 2], n => if n > 1 { fail NoKey { item: n } } else { n }) fails NoKey {
    item: 2,
  }
}

test "restricting lets two groupings be compared on the items that they share" {
  first = Grouping<Int>.of([[1, 2, 3], [4]])
  second = Grouping<Int>.of([[5, 3, 2], [6]])
  expect first.restricted_to(second.items()).groups() == [[2, 3]]
  expect first.restricted_to(second.items()) == second.restricted_to(first.items())
  expect first.restricted_to([]).group_count() == 0
}

test "a product has a group for each two groups" {
  people = Grouping<Text>.of([["ann", "bo"], ["cy"]])
  days = Grouping<Int>.of([[1], [6, 7]])
  expect people.product(days) == Grouping<(Text, Int)>.of([
    [("ann", 1), ("bo", 1)],
    [("ann", 6), ("ann", 7), ("bo", 6), ("bo", 7)],
    [("cy", 1)],
    [("cy", 6), ("cy", 7)],
  ])
  expect people.product(days).items()[..4] == [("ann", 1), ("ann", 6), ("ann", 7), ("bo", 1)]
  expect people.product(Grouping<Int>.of([])).size() == 0
}

test "a product that can't be held is refused before it's built" {
  wide = Grouping.one_group(List.filled_by(65_536, n => n))
  expect wide.product(wide) fails ProductTooLarge { first_size: 65_536, second_size: 65_536 }
  expect "{ProductTooLarge { first_size: 65_536, second_size: 65_536 }}"
    == "a product of 65536 by 65536 items would have more than 4294967295"
}

test "a refused product says which grouping had which size" {
  short = Grouping.one_group(List.filled_by(50_000, n => n))
  long = Grouping.one_group(List.filled_by(90_000, n => n))
  too_large = ProductTooLarge { first_size: 50_000, second_size: 90_000 }
  expect short.product(long) fails too_large
  expect "{too_large}" == "a product of 50000 by 90000 items would have more than 4294967295"
}

test "each pair is counted once, by which groupings have it together" {
  first = Grouping<Int>.of([[1, 2, 3], [4], [5]])
  second = Grouping<Int>.of([[5], [4, 3], [2, 1]])
  expect first.pair_counts(second)
    == PairCounts { together_in_both: 1, only_in_first: 2, only_in_second: 1, apart_in_both: 6 }
  expect first.disputed_pairs(second) == 3 and first.disputed_pairs(first) == 0
}

test "the variation of information is in bits" {
  whole = Grouping.one_group([1, 2, 3, 4])
  halves = Grouping.of([[1, 2], [3, 4]])
  expect whole.variation_of_information(halves) == 1.0
  expect halves.variation_of_information(Grouping.of([[1, 3], [2, 4]])) == 2.0
}

test "rounding never takes the variation of information past log2 of the number of items" {
  // With 11 items, the sum of the terms is just above it.
  items = List.filled_by(each(1..=64), n => n)
  bits = Grouping.one_group(items).variation_of_information(Grouping.singletons(items))
  most = F64(items.size).log2()
  expect most - 1e-12 < bits <= most
}

test "the fewest moves don't always keep the largest overlap in place" {
  first = Grouping<Int>.of([[1, 2, 3, 4, 5], [6, 7]])
  second = Grouping<Int>.of([[1, 2, 3, 6, 7], [4, 5]])
  expect first.fewest_moves(second) == 3
  expect first.fewest_moves(Grouping.singletons(first.items())) == 5
}

test "each group is reported as unchanged, split, merged or tangled" {
  first = Grouping<Int>.of([[1, 2], [3, 4], [5], [6], [7, 8], [9]])
  second = Grouping<Int>.of([[9, 8], [7], [6, 5], [4], [3], [2, 1]])
  expect first.changes_to(second).map(change => "{change}") == [
    "unchanged: [1, 2]",
    "split: [3, 4] -> [3] [4]",
    "merged: [5] [6] -> [5, 6]",
    "tangled: [7, 8] [9] -> [7] [8, 9]",
  ]
}
