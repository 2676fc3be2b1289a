// Groupings of the positions 0, 1, 2 and so on. The algorithms work on these, so that they never
// have to hash, compare or copy a caller's items.

// Gives each position the number of its group. Groups are numbered from 0, in the order of their
// first positions.
pub type Numbering { pub readonly group_at: List<Size>, pub readonly firsts: List<Size> }
  // Each position has a group.
  claim every group in @group_at { group < @firsts.size }
  // No group is empty.
  claim every group, first in @firsts { first < @group_at.size and @group_at[first] == group }

// Puts the positions that have equal keys together.
pub fn Numbering.of<K: Key + Copy>(keys: [K]) -> Numbering {
  claim result.group_at.size == keys.size
  claim every i in 0..keys.size {
    every j in 0..keys.size { result.together(i, j) == (keys[i] == keys[j]) }
  }

  var seen = Map<K, ()>(), group_at = List<Size>(), firsts = List<Size>()
  for at, key in keys {
    invariant group_at.size == at and firsts.size == seen.size
    invariant every i in 0..at { seen.position(keys[i]) == group_at[i] }
    invariant every group, first in firsts { first < at and group_at[first] == group }

    group = seen.position_or_insert(key, ())
    if group == firsts.size { firsts.push(at) }
    group_at.push(group)
  }

  Numbering { group_at, firsts }
}

pub fn Numbering.size(self) -> Size { @group_at.size }

pub fn Numbering.group_count(self) -> Size { @firsts.size }

pub fn Numbering.together(self, i: Size, j: Size) -> Bool {
  require i < @size(), j < @size()

  @group_at[i] == @group_at[j]
}

// Sorts a value for each position into that position's group.
pub fn Numbering.gather<T: Equal + Copy>(self, values: [T]) -> List<List<T>> {
  require values.size == @size()
  claim result.size == @group_count()
  claim every group in result { not group.is_empty() }
  claim every at, value in values { result[@group_at[at]].has(value) }
  claim every number, group in result {
    every value in group {
      any at in 0..values.size { values[at] == value and @group_at[at] == number }
    }
  }

  claim result.sum(group => group.size) == values.size

  var groups = List.filled(@group_count(), List<T>())
  for at, value in values {
    invariant groups.size == @group_count() and groups.sum(group => group.size) == at
    invariant every i in 0..at { groups[@group_at[i]].has(values[i]) }
    invariant every number, group in groups {
      every member in group {
        any i in 0..at { values[i] == member and @group_at[i] == number }
      }
    }

    groups[@group_at[at]].push(value)
  }

  groups
}

// Returns two positions that are together here and apart in `other`, if there are any.
pub fn Numbering.pair_split_by(self, other: Numbering) -> (Size, Size)? {
  require other.size() == @size()
  claim if result is some((i, j)) {
    i < @size() and j < @size() and @together(i, j) and not other.together(i, j)
  }

  claim if result is none { @is_within(other) }

  for at, group in @group_at {
    invariant every i in 0..at { other.together(@firsts[@group_at[i]], i) }

    first = @firsts[group]
    if not other.together(first, at) { return (first, at) }
  }

  none
}

// Whether each group here is inside one group of `other`.
pub spec fn Numbering.is_within(self, other: Numbering) -> Bool {
  other.group_at.size == @group_at.size and every i in 0..@group_at.size {
    every j in 0..@group_at.size {
      if @group_at[i] == @group_at[j] { other.group_at[i] == other.group_at[j] }
    }
  }
}
