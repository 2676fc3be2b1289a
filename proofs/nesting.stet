// Why the lists that `nest` makes have each group once, and in the right change.

part of groupings

// The numbers of `inner`'s groups, up to `end`, that are inside this group of `outer`.
spec fn numbers_inside(inner: Numbering, outer: Numbering, block: Int, end: Int) -> [Int] {
  claim every number in result {
    0 <= number < end and block_of(inner, outer, number) == block
  }

  claim every number in 0..end {
    if block_of(inner, outer, number) == block { result.has(number) }
  }

  claim result.all_distinct(number => number)

  if end <= 0 { return [] }
  earlier = numbers_inside(inner, outer, block, end - 1)
  if block_of(inner, outer, end - 1) == block { earlier + [end - 1] } else { earlier }
}

// The group of `outer` that this group of `inner` is inside.
spec fn block_of(inner: Numbering, outer: Numbering, number: Int) -> Int {
  first = inner.firsts.get(number) else return -1
  outer.group_at.get(first) else -1
}

// Whether `nested` is what `nest` has made after this many of `inner`'s groups.
spec fn is_nested<T: Key + Copy + Owned>(
  nested: [List<List<T>>],
  items: [T],
  inner: Numbering,
  outer: Numbering,
  end: Int,
) -> Bool {
  nested.size == outer.group_count() and every block, groups in nested {
    numbers = numbers_inside(inner, outer, block, end)
    groups.size == numbers.size
      and every at, group in groups { group == inner.values_in(numbers[at], items, items.size) }
  }
}

// `inner` is `side`'s grouping of the positions in `items`.
spec fn is_numbering_of<T: Key + Copy + Owned>(
  side: Grouping<T>,
  items: [T],
  inner: Numbering,
) -> Bool {
  inner.size() == items.size
    and items.all_distinct(item => item)
    and every item: T { side.has(item) == items.has(item) }
    and every i in 0..items.size {
      every j in 0..items.size { inner.together(i, j) == side.together(items[i], items[j]) }
    }
}

proof fn values_of_a_group<T: Key + Copy + Owned>(
  items: [T],
  inner: Numbering,
  number: Int,
  end: Int,
) {
  require inner.size() == items.size, items.all_distinct(item => item), 0 <= end <= items.size

  spec group = inner.values_in(number, items, end)
  claim every item in group {
    any at in 0..end { items[at] == item }
  }

  claim every at, item in items {
    group.has(item) == (at < end and inner.group_at[at] == number)
  }

  claim group.all_distinct(item => item)

  if end > 0 { values_of_a_group(items, inner, number, end - 1) }
}

proof fn nesting_lists_each_group<T: Key + Copy + Owned>(
  side: Grouping<T>,
  nested: [List<List<T>>],
  items: [T],
  inner: Numbering,
  outer: Numbering,
) {
  require is_numbering_of(side, items, inner), inner.is_within(outer.group_at)
  require is_nested(nested, items, inner, outer, inner.group_count())

  claim side.is_listed_once(nested)
  claim every block, groups in nested {
    every at, item in items { is_in(groups, item) == (outer.group_at[at] == block) }
  }

  claim every block, groups in nested {
    every item: T {
      is_in(groups, item) == (items.find(item) is some(at) and outer.group_at[at] == block)
    }
  }

  claim every groups in nested { not groups.is_empty() }

  prove every number in 0..inner.group_count() {
    group = inner.values_in(number, items, items.size)
    group.all_distinct(item => item)
      and group.has(items[inner.firsts[number]])
      and every item in group { items.has(item) }
      and every at, item in items { group.has(item) == (inner.group_at[at] == number) }
  } by {
    values_of_a_group(items, inner, number, items.size)
  }

  prove every at in 0..items.size {
    block_of(inner, outer, inner.group_at[at]) == outer.group_at[at]
  }

  prove every at in 0..items.size {
    numbers_inside(inner, outer, outer.group_at[at], inner.group_count()).has(inner.group_at[at])
  }

  prove every at, item in items { is_in(nested[outer.group_at[at]], item) }
  prove every block, groups in nested { is_in(groups, items[outer.firsts[block]]) }
}
