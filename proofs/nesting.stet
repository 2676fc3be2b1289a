// Why the lists that `nest` makes have each group once, and in the right change. A block is a
// group of the common coarsening, and each becomes one change.

part of groupings

// The numbers of `inner`'s groups, up to `end`, that are inside this group of `outer`.
spec fn numbers_inside(inner: Numbering, outer: Numbering, block: Int, end: Int) -> [Int] {
  claim every number in result {
    0 <= number < end and block_of(inner, outer, number) == block
  }

  claim every number in 0..end {
    if block_of(inner, outer, number) == block { result.has(number) }
  }

  claim result.all_distinct(number => number)

  if end <= 0 { return [] }
  earlier = numbers_inside(inner, outer, block, end - 1)
  if block_of(inner, outer, end - 1) == block { earlier + [end - 1] } else { earlier }
}

// The group of `outer` that this group of `inner` is inside.
spec fn block_of(inner: Numbering, outer: Numbering, number: Int) -> Int {
  first = inner.firsts.get(number) else return -1
  outer.group_at.get(first) else -1
}

// Whether `nested` is what `nest` has made after this many of `inner`'s groups.
spec fn is_nested<T: Key + Copy + Owned>(
  nested: [List<List<T>>],
  items: [T],
  inner: Numbering,
  outer: Numbering,
  end: Int,
) -> Bool {
  nested.size == outer.group_count() and every block, groups in nested {
    numbers = numbers_inside(inner, outer, block, end)
    groups.size == numbers.size
      and every at, group in groups { group == inner.values_in(numbers[at], items, items.size) }
  }
}

// A group's list has exactly the items at its positions, once each.
proof fn values_of_a_group<T: Key + Copy + Owned>(
  items: [T],
  inner: Numbering,
  number: Int,
  end: Int,
) {
  require inner.size() == items.size, items.all_distinct(item => item), 0 <= end <= items.size

  spec group = inner.values_in(number, items, end)
  claim every item in group {
    any at in 0..end { items[at] == item }
  }

  claim every at, item in items {
    group.has(item) == (at < end and inner.group_at[at] == number)
  }

  claim group.all_distinct(item => item)

  if end > 0 { values_of_a_group(items, inner, number, end - 1) }
}

// Two entries in the lists hold the same group of `side` only if they're the same entry.
proof fn entries_are_groups<T: Key + Copy + Owned>(
  side: Grouping<T>,
  nested: [List<List<T>>],
  items: [T],
  inner: Numbering,
  outer: Numbering,
  i: Int,
  j: Int,
  m: Int,
  n: Int,
) {
  require is_numbering_of(side, items, inner)
  require is_nested(nested, items, inner, outer, inner.group_count())
  require 0 <= i < nested.size, 0 <= j < nested.size
  require 0 <= m < nested[i].size, 0 <= n < nested[j].size

  claim every a in nested[i][m] {
    every b in nested[j][n] { side.together(a, b) == (i == j and m == n) }
  }

  first = numbers_inside(inner, outer, i, inner.group_count())[m]
  second = numbers_inside(inner, outer, j, inner.group_count())[n]

  // A group's number is in just one block's list, and only once there.
  prove (first == second) == (i == j and m == n)
  values_of_a_group(items, inner, first, items.size)
  values_of_a_group(items, inner, second, items.size)
}

// One side's lists have each of its groups once, and each block has the items that `outer` gives
// it.
proof fn nesting_lists_each_group<T: Key + Copy + Owned>(
  side: Grouping<T>,
  nested: [List<List<T>>],
  items: [T],
  inner: Numbering,
  outer: Numbering,
) {
  require is_numbering_of(side, items, inner), inner.is_within(outer.group_at)
  require is_nested(nested, items, inner, outer, inner.group_count())

  claim side.is_listed_once(nested)
  claim every block, groups in nested {
    every at, item in items { is_in(groups, item) == (outer.group_at[at] == block) }
  }

  claim every block, groups in nested {
    every item: T {
      is_in(groups, item) == (items.find(item) is some(at) and outer.group_at[at] == block)
    }
  }

  claim every groups in nested { not groups.is_empty() }

  prove every i, groups in nested {
    every j, other_groups in nested {
      every m, group in groups {
        every n, other_group in other_groups {
          every a in group {
            every b in other_group { side.together(a, b) == (i == j and m == n) }
          }
        }
      }
    }
  } by {
    entries_are_groups(side, nested, items, inner, outer, i, j, m, n)
  }

  prove every number in 0..inner.group_count() {
    group = inner.values_in(number, items, items.size)
    group.all_distinct(item => item)
      and group.has(items[inner.firsts[number]])
      and every item in group { items.has(item) }
      and every at, item in items { group.has(item) == (inner.group_at[at] == number) }
  } by {
    values_of_a_group(items, inner, number, items.size)
  }

  prove every at, item in items { is_in(nested[outer.group_at[at]], item) }
}

// Whether `joined` puts nothing together that `first` and `second` don't make it.
spec fn joins_no_more(joined: Numbering, first: Numbering, second: Numbering) -> Bool {
  every labels: List<Size> {
    if first.is_within(labels) and second.is_within(labels) { joined.is_within(labels) }
  }
}

// If `b` cuts none of a block's groups, then its own groups there could be settled one by one. The
// block is as small as it can be, so there's only one of them.
proof fn several_groups_take_a_cut<T: Key + Copy + Owned>(
  a: Grouping<T>,
  b: Grouping<T>,
  before: [List<List<T>>],
  after: [List<List<T>>],
  items: [T],
  first: Numbering,
  second: Numbering,
  joined: Numbering,
  block: Int,
) {
  require is_numbering_of(a, items, first), is_numbering_of(b, items, second)
  require first.is_within(joined.group_at), second.is_within(joined.group_at)
  require joins_no_more(joined, first, second)
  require a.is_listed_once(before), b.is_listed_once(after)
  require 0 <= block < before.size, block < after.size
  require every at, item in items { is_in(before[block], item) == (joined.group_at[at] == block) }
  require every at, item in items { is_in(after[block], item) == (joined.group_at[at] == block) }

  claim b.cuts_any(before[block]) == (after[block].size > 1)

  prove every group in before[block] {
    every item in group {
      a.together(item, item) and items.has(item) and is_in(after[block], item)
    }
  }

  if after[block].size > 1 and not b.cuts_any(before[block]) {
    // These labels would keep each side's groups whole, and yet tell two of the block's items
    // apart.
    labels =
      items.map(item => if is_in(before[block], item) { b.group_index(item) else 0 } else { 0 })

    prove every i in 0..items.size {
      every j in 0..items.size {
        if first.together(i, j) and joined.group_at[i] == block { b.together(items[i], items[j]) }
      }
    }

    prove first.is_within(labels)
    prove second.is_within(labels)
    prove joined.is_within(labels)
    (x, y) = (after[block][0][0], after[block][1][0])
    prove b.together(x, x) and b.together(y, y) and not b.together(x, y)
    prove items.has(x) and items.has(y)
  }
}

// A grouping that keeps together all that either side does keeps each block together too.
proof fn blocks_are_smallest<T: Key + Copy + Owned>(
  a: Grouping<T>,
  b: Grouping<T>,
  bound: Grouping<T>,
  items: [T],
  first: Numbering,
  second: Numbering,
  joined: Numbering,
) {
  require is_numbering_of(a, items, first), is_numbering_of(b, items, second)
  require joins_no_more(joined, first, second), a.is_within(bound), b.is_within(bound)

  claim joined.size() == items.size and every i in 0..items.size {
    every j in 0..items.size {
      if joined.together(i, j) { bound.together(items[i], items[j]) }
    }
  }

  labels = items.map(item => bound.group_index(item) else 0)
  prove first.is_within(labels)
  prove second.is_within(labels)
}

// So the two sides' lists for each group of `joined` make a change, as `changes_to` describes one.
proof fn blocks_are_changes<T: Key + Copy + Owned>(
  a: Grouping<T>,
  b: Grouping<T>,
  before: [List<List<T>>],
  after: [List<List<T>>],
  items: [T],
  theirs: Numbering,
  joined: Numbering,
) {
  require is_numbering_of(a, items, a.numbering), is_numbering_of(b, items, theirs)
  require a.numbering.is_within(joined.group_at), theirs.is_within(joined.group_at)
  require joins_no_more(joined, a.numbering, theirs)
  require is_nested(before, items, a.numbering, joined, a.group_count())
  require is_nested(after, items, theirs, joined, theirs.group_count())

  claim a.is_listed_once(before) and b.is_listed_once(after)
  claim every block in 0..before.size { before[block].size > 0 and after[block].size > 0 }
  claim every block in 0..before.size {
    every item: T { is_in(before[block], item) == is_in(after[block], item) }
  }

  claim every block in 0..before.size {
    b.cuts_any(before[block]) == (after[block].size > 1)
      and a.cuts_any(after[block]) == (before[block].size > 1)
  } by {
    several_groups_take_a_cut(a, b, before, after, items, a.numbering, theirs, joined, block)
    several_groups_take_a_cut(b, a, after, before, items, theirs, a.numbering, joined, block)
  }

  claim every bound: Grouping<T> {
    if a.is_within(bound) and b.is_within(bound) {
      every groups in before { bound.has_together(groups) }
    }
  } by {
    blocks_are_smallest(a, b, bound, items, a.numbering, theirs, joined)
  }

  nesting_lists_each_group(a, before, items, a.numbering, joined)
  nesting_lists_each_group(b, after, items, theirs, joined)
}
