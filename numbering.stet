// Groupings of the positions 0, 1, 2 and so on. The algorithms work on these, so that they never
// have to hash, compare or copy a caller's items.

import graph { UnionFind }

// Gives each position the number of its group. Groups are numbered from 0, in the order of their
// first positions.
pub type Numbering { pub readonly group_at: List<Size>, pub readonly firsts: List<Size> }
  // Each position has a group.
  claim every group in @group_at { group < @firsts.size }
  // No group is empty.
  claim every group, first in @firsts { first < @group_at.size and @group_at[first] == group }
  // No position comes before its group's first, and the groups are in the order of their firsts.
  claim every at, group in @group_at { group < @firsts.size and @firsts[group] <= at }
  claim every later, first in @firsts {
    every earlier in 0..later { @firsts[earlier] < first }
  }

// Puts the positions that have equal keys together.
pub fn Numbering.of<K: Key + Copy>(keys: [K]) -> Numbering {
  claim result.group_at.size == keys.size
  claim every i in 0..keys.size {
    every j in 0..keys.size { result.together(i, j) == (keys[i] == keys[j]) }
  }

  var seen = Map<K, ()>(), group_at = List<Size>(), firsts = List<Size>()
  for at, key in keys {
    invariant group_at.size == at and firsts.size == seen.size
    invariant every i in 0..at { seen.position(keys[i]) == group_at[i] }

    group = seen.position_or_insert(key, ())
    if group == firsts.size { firsts.push(at) }
    group_at.push(group)
  }

  Numbering { group_at, firsts }
}

pub fn Numbering.size(self) -> Size { @group_at.size }

pub fn Numbering.group_count(self) -> Size { @firsts.size }

pub fn Numbering.together(self, i: Size, j: Size) -> Bool {
  require i < @size(), j < @size()

  @group_at[i] == @group_at[j]
}

// Sorts a value for each position into that position's group.
pub fn Numbering.gather<T: Equal + Copy>(self, values: [T]) -> List<List<T>> {
  require values.size == @size()
  claim result.size == @group_count()
  claim every group in result { not group.is_empty() }
  claim every at, value in values { result[@group_at[at]].has(value) }
  claim every number, group in result {
    every value in group {
      any at in 0..values.size { values[at] == value and @group_at[at] == number }
    }
  }

  claim result.sum(group => group.size) == values.size
  claim every number, group in result { group == @values_in(number, values, values.size) }
  claim every number, group in result { group[0] == values[@firsts[number]] }

  var groups = List.filled(@group_count(), List<T>())
  for at, value in values { groups[@group_at[at]].push(value) }
  groups
}

// Returns two positions that are together here and apart in `other`, if there are any.
pub fn Numbering.pair_split_by(self, other: Numbering) -> (Size, Size)? {
  require other.size() == @size()
  claim if result is some((i, j)) {
    i < @size() and j < @size() and @together(i, j) and not other.together(i, j)
  }

  claim if result is none { @is_within(other.group_at) }

  for at in 0..@size() {
    // If each position stays with the first of its group, then they all stay with each other.
    invariant every i in 0..at { other.together(@first_with(i), i) }

    first = @first_with(at)
    if not other.together(first, at) { return (first, at) }
  }

  none
}

// For each group, the first position in the list that's in it, if any is.
pub fn Numbering.first_among(self, positions: [Size]) -> List<Size?> {
  proved require every at in positions { at < @size() }
  claim result.size == @group_count()
  claim every group, found in result {
    found == positions.first_where(at => @group_at[at] == group)
  }

  var found: List<Size?> = List.filled(@group_count(), none)
  for at in positions {
    if found[@group_at[at]] is none { found[@group_at[at]] = at }
  }

  found
}

// The common refinement.
pub fn Numbering.meet(self, other: Numbering) -> Numbering {
  require other.size() == @size()
  claim result.is_meet_of(self, other)

  Numbering.of(List.filled_by(@size(), at => (@group_at[at], other.group_at[at])))
}

// The common coarsening.
pub fn Numbering.join(self, other: Numbering) -> Numbering {
  require other.size() == @size()
  claim @is_within(result.group_at) and other.is_within(result.group_at)
  claim every labels: List<Size> {
    if @is_within(labels) and other.is_within(labels) { result.is_within(labels) }
  }

  // Each position is linked to the first of its group on either side.
  var linked = UnionFind.new()
  for at in 0..@size() {
    invariant every i in 0..at {
      linked.smallest_in_set(i) == linked.smallest_in_set(@first_with(i))
        and linked.smallest_in_set(i) == linked.smallest_in_set(other.first_with(i))
    }

    invariant every labels: List<Size> {
      if @is_within(labels) and other.is_within(labels) {
        every i in 0..@size() { labels[linked.smallest_in_set(i)] == labels[i] }
      }
    }

    _ = linked.union(at, @first_with(at))
    _ = linked.union(at, other.first_with(at))
  }

  Numbering.of(linked.labels(@size()))
}

// The number of pairs of different positions that are together.
pub fn Numbering.pair_count(self) -> Int {
  claim result == range_list(0, @size()).sum(at => @earlier_partners(at))

  var sizes = List.filled(@group_count(), 0), pairs = 0
  for at, group in @group_at {
    invariant every number, size in sizes {
      size == range_list(0, at).count(i => @group_at[i] == number)
    }

    pairs += sizes[group]
    sizes[group] += 1
  }

  pairs
}

// The number of positions in each group.
pub fn Numbering.group_sizes(self) -> List<Size> {
  claim result.size == @group_count()
  claim every size in result { size > 0 }
  claim every number, size in result {
    size == range_list(0, @size()).count(i => @group_at[i] == number)
  }

  var sizes = List.filled(@group_count(), Size(0))
  for group in @group_at { sizes[group] += 1 }
  sizes
}

// A group from each of two numberings, and how many positions they share.
pub data Overlap { first: Size, second: Size, size: Size }

// Each group here with each of `other`'s that it shares a position with.
pub fn Numbering.overlaps(self, other: Numbering) -> List<Overlap> {
  require other.size() == @size()
  claim result.all_distinct(overlap => (overlap.first, overlap.second))
  claim every at in 0..@size() {
    any overlap in result {
      overlap.first == @group_at[at] and overlap.second == other.group_at[at]
    }
  }

  claim every overlap in result {
    overlap.size > 0
      and overlap.size == range_list(0, @size()).count(at => {
        @group_at[at] == overlap.first and other.group_at[at] == overlap.second
      })
  }

  common = @meet(other)
  sizes = common.group_sizes()
  List.filled_by(common.group_count(), group => {
    at = common.firsts[group]
    Overlap { first: @group_at[at], second: other.group_at[at], size: sizes[group] }
  })
}

// The first position in the same group as this one.
fn Numbering.first_with(self, at: Size) -> Size {
  require at < @size()

  @firsts[@group_at[at]]
}

// Whether the positions of each group all have the same label.
pub spec fn Numbering.is_within(self, labels: [Size]) -> Bool {
  labels.size == @group_at.size and every i in 0..labels.size {
    every j in 0..labels.size {
      if @group_at[i] == @group_at[j] { labels[i] == labels[j] }
    }
  }
}

// Whether this has two positions together exactly when both of the others do.
pub spec fn Numbering.is_meet_of(self, first: Numbering, second: Numbering) -> Bool {
  @size() == first.size() and @size() == second.size() and every i in 0..@size() {
    every j in 0..@size() {
      @together(i, j) == (first.together(i, j) and second.together(i, j))
    }
  }
}

// The values of a group's positions, up to `end`.
pub spec fn Numbering.values_in<T: Exact>(self, number: Int, values: [T], end: Int) -> [T] {
  last = values.get(end - 1) else return []
  earlier = @values_in(number, values, end - 1)
  if @group_at.get(end - 1) == number { earlier + [last] } else { earlier }
}

// How many of the positions before this one are in its group.
pub spec fn Numbering.earlier_partners(self, at: Int) -> Int {
  range_list(0, at).count(i => @group_at.get(i) == @group_at.get(at))
}
