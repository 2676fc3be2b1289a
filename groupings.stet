// Groupings of any items (partitions), as immutable values that can be compared and combined.

pub module

part changes, distances, names, naming, plans, wanted
part proofs/choices, proofs/clashes, proofs/listings, proofs/nesting, proofs/pairs
part proofs/positions, proofs/spares

import math
import ./matching
import ./numbering { Numbering }
import ./places { Places }
import ./printing { shown }

// A Set holds no more than this.
const max_items = (1 << 32) - 1

// Some distinct items, each of which is in exactly one nonempty group. Groups have no names.
pub type Grouping<T: Key + Copy + Owned> { members: Frozen<Set<T>>, numbering: Numbering }
  // The numbering gives a group to each member's position in the set.
  claim @numbering.size() == @members.size

// The input put this item in two different groups.
pub data InTwoGroups<T: Owned> { item: T }

InTwoGroups<T: Shown> is Shown {
  fn text(self) -> Text { "{shown(@item)} is in two groups" }
}

// Makes a grouping from rows of an item and the name of its group. The names aren't kept. An item
// may be repeated if it has the same name each time.
pub fn Grouping.of_labels<T: Key + Copy + Owned, Label: Key + Copy>(
  rows: [(T, Label)],
) -> Grouping<T> fails InTwoGroups<T> {
  claim if succeeds {
    every item: T {
      result.has(item) == any row in rows { row.0 == item }
    }
  }

  claim if succeeds {
    every a in rows {
      every b in rows { result.together(a.0, b.0) == (a.1 == b.1) }
    }
  }

  claim if succeeds { result.is_in_order_of(rows.map(row => row.0)) }
  claim if fails InTwoGroups { item } {
    any a in rows {
      any b in rows { a.0 == item and b.0 == item and a.1 != b.1 }
    }
  }

  var members = Set<T>(), labels = List<Label>()
  for done, (item, label) in rows {
    invariant labels.size == members.size
    invariant every i in 0..done {
      members.position(rows[i].0) is some(at) and labels[at] == rows[i].1
    }

    invariant every at in 0..members.size {
      any i in 0..done { rows[i].0 == members.key_at(at) and rows[i].1 == labels[at] }
    }

    invariant every later in 0..members.size {
      every earlier in 0..later {
        every at in 0..done {
          if rows[at].0 == members.key_at(later) {
            any before in 0..at { rows[before].0 == members.key_at(earlier) }
          }
        }
      }
    }

    if members.add(item) {
      labels.push(label)
    } else if members.position(item) is some(at) and labels[at] != label {
      fail InTwoGroups { item }
    }
  }

  Grouping { members: Frozen.of(members), numbering: Numbering.of(labels) }
}

// Makes a grouping from the items of each group. An empty list adds no group, and an item that's
// repeated within one list counts once.
pub fn Grouping.of(groups: [List<T>]) -> Grouping<T> fails InTwoGroups<T> {
  claim if succeeds {
    every item: T {
      result.has(item) == any group in groups { group.has(item) }
    }
  }

  claim if succeeds {
    every i, first in groups {
      every j, second in groups {
        every a in first {
          every b in second { result.together(a, b) == (i == j) }
        }
      }
    }
  }

  claim if succeeds { result.is_in_order_of(groups.flat_map(group => group)) }
  claim if fails InTwoGroups { item } {
    any i, first in groups {
      any j, second in groups { i != j and first.has(item) and second.has(item) }
    }
  }

  var rows = List<(T, Int)>()
  for label, group in groups {
    invariant rows.map(row => row.0) == groups[..label].flat_map(group => group)
    invariant every row in rows { 0 <= row.1 < label and groups[row.1].has(row.0) }
    invariant every i in 0..label {
      every item in groups[i] { rows.has((item, i)) }
    }

    rows.append(group.map(item => (item, label)))
  }

  Grouping.of_labels(rows)
}

// Groups the items that have equal keys. A repeated item counts once, and `key` is called once for
// each distinct item.
pub fn Grouping.by_key<T: Key + Copy + Owned, Label: Key + Copy, E>(
  items: [T],
  key: fn(T) -> Label fails E,
) -> Grouping<T> fails E {
  claim if succeeds {
    every item: T { result.has(item) == items.has(item) }
  }

  claim if succeeds {
    every a in items {
      every b in items { result.together(a, b) == (key(a) == key(b)) }
    }
  }

  claim if succeeds { result.is_in_order_of(items) }
  claim if succeeds and items.all_distinct(item => item) { result.items() == items }

  members = Set.of(items)
  numbering = Numbering.of(members.map(key))
  Grouping { members: Frozen.of(members), numbering }
}

// Puts each item in a group of its own. Coarsening with this changes nothing.
pub fn Grouping.singletons(items: [T]) -> Grouping<T> {
  claim every item: T { result.has(item) == items.has(item) }
  claim result.is_in_order_of(items)
  claim every a in items {
    every b in items { result.together(a, b) == (a == b) }
  }

  Grouping.by_key(items, item => item)
}

// Puts all the items in one group. Refining with this changes nothing.
pub fn Grouping.one_group(items: [T]) -> Grouping<T> {
  claim every item: T { result.has(item) == items.has(item) }
  claim result.is_in_order_of(items)
  claim every a in items {
    every b in items { result.together(a, b) }
  }

  Grouping.by_key(items, _ => 0)
}

// The number of items.
pub fn Grouping.size(self) -> Size { @members.size }

pub fn Grouping.group_count(self) -> Size { @numbering.group_count() }

pub fn Grouping.has(self, item: read T) -> Bool { @members.has(item) }

// The items, in the order in which they were first given.
pub fn Grouping.items(self) -> List<T> {
  claim every item: T { result.has(item) == @has(item) }
  claim result.all_distinct(item => item) and result.size == @size()

  @members.keys()
}

// Whether some group has both items. It's false if either isn't in the grouping.
pub fn Grouping.together(self, a: read T, b: read T) -> Bool {
  claim if result { @has(a) and @has(b) }
  claim if a == b { result == @has(a) }

  @group_index(a) is some(group) and @group_index(b) == group
}

// Where the item's group is in `groups()`. Equal groupings may list their groups in different
// orders, so an index only has a meaning for the grouping that gave it.
pub fn Grouping.group_index(self, item: read T) -> Size? {
  @numbering.group_at[try @members.position(item)]
}

// The items of each group. Items are in the order of `items()`, and groups in that of their first
// items.
pub fn Grouping.groups(self) -> List<List<T>> {
  claim result.size == @group_count()
  claim every group in result { not group.is_empty() }

  // Each item is listed once, in the group that `group_index` names, and nothing else is listed.
  claim every item: T {
    if @group_index(item) is some(index) { result[index].has(item) }
  }

  claim every index, group in result {
    every item in group { @group_index(item) == index }
  }

  claim result.sum(group => group.size) == @size()

  claim every index, group in result {
    group == @items().filter(item => @group_index(item) == index)
  }

  claim every later in 0..result.size {
    every earlier in 0..later { @comes_before(result[earlier][0], result[later][0]) }
  }

  items = @items()
  prove every index in 0..@group_count() {
    @numbering.values_in(index, items, items.size)
      == items.filter(item => @group_index(item) == index)
  } by {
    lists_a_group(self, items, index, items.size)
  }

  @numbering.gather(items)
}

Grouping<T: Shown> is Shown {
  fn text(self) -> Text { "{@groups()}" }
}

// Two groupings are equal if they have the same items, and put the same ones together.
Grouping<T> is Equal {
  fn equals(self, other: Self) -> Bool {
    claim result == (@has_same_items(other) and @is_within(other) and other.is_within(self))

    theirs = @align(other) catch _ { return false }
    @numbering.pair_split_by(theirs) is none and theirs.pair_split_by(@numbering) is none
  }
}

// Two groupings can only be compared or combined if they have the same items. This names one that
// only one of them has. The first is the one whose method was called.
pub type DifferentItems<T: Owned> = only_in_first(T) | only_in_second(T)

DifferentItems<T: Shown> is Shown {
  fn text(self) -> Text {
    match self {
      :only_in_first(item) => "{shown(item)} is only in the first grouping"
      :only_in_second(item) => "{shown(item)} is only in the second grouping"
    }
  }
}

// A `no` has two items that are together in the first grouping and apart in the second.
pub type Subdivides<T: Owned> = yes | no(T, T)

// Says whether each of these groups is inside one of `other`'s. A grouping subdivides itself.
pub fn Grouping.subdivides(self, other: Grouping<T>) -> Subdivides<T> fails DifferentItems<T> {
  claim succeeds == @has_same_items(other)
  claim if fails difference { @differs_by(other, difference) }
  claim if succeeds and result is :yes { @is_within(other) }
  claim if succeeds and result is :no(a, b) { @together(a, b) and not other.together(a, b) }

  (i, j) = @numbering.pair_split_by(@align(other)) else return :yes
  :no(@members.key_at(i), @members.key_at(j))
}

// The groups that both support: two items are together only if they're together in both.
pub fn Grouping.common_refinement(self, other: Grouping<T>) -> Grouping<T> fails DifferentItems<T> {
  claim succeeds == @has_same_items(other)
  claim if fails difference { @differs_by(other, difference) }
  claim if succeeds { @has_same_items(result) and result.items() == @items() }
  claim if succeeds {
    every a: T {
      every b: T {
        result.together(a, b) == (@together(a, b) and other.together(a, b))
      }
    }
  }

  Grouping { members: @members, numbering: @numbering.meet(@align(other)) }
}

// The groups formed by trusting either: two items are together if a chain of items leads from one
// to the other, in which each neighboring pair is together in one grouping or the other.
pub fn Grouping.common_coarsening(self, other: Grouping<T>) -> Grouping<T> fails DifferentItems<T> {
  claim succeeds == @has_same_items(other)
  claim if fails difference { @differs_by(other, difference) }
  claim if succeeds {
    @has_same_items(result) and @is_within(result) and other.is_within(result)
  }

  claim if succeeds { result.items() == @items() }

  // It joins nothing that it doesn't have to.
  claim if succeeds {
    every bound: Grouping<T> {
      if @is_within(bound) and other.is_within(bound) { result.is_within(bound) }
    }
  }

  theirs = @align(other)
  joined = Grouping { members: @members, numbering: @numbering.join(theirs) }
  prove every bound: Grouping<T> {
    if @is_within(bound) and other.is_within(bound) { joined.is_within(bound) }
  } by {
    spec labels = @members.keys().map(item => bound.group_index(item) else 0)
    prove @numbering.is_within(labels)
    prove theirs.is_within(labels)
    prove joined.numbering.is_within(labels)
  }

  joined
}

// The product of groupings of these sizes would have more items than a grouping can hold.
pub data ProductTooLarge { first_size: Size, second_size: Size }

ProductTooLarge is Shown {
  fn text(self) -> Text {
    "a product of {@first_size} by {@second_size} items would have more than {max_items}"
  }
}

// The Cartesian product. Its items are all the pairs of an item from each grouping, and two pairs
// are together if their first halves are and their second halves are.
pub fn Grouping.product<T: Key + Copy + Owned, U: Key + Copy + Owned>(
  self,
  other: Grouping<U>,
) -> Grouping<(T, U)> fails ProductTooLarge {
  claim fails == (@size() * other.size() > max_items)
  claim if fails ProductTooLarge { first_size, second_size } {
    first_size == @size() and second_size == other.size()
  }

  claim if succeeds {
    every pair: (T, U) { result.has(pair) == (@has(pair.0) and other.has(pair.1)) }
  }

  claim if succeeds {
    every a: (T, U) {
      every b: (T, U) {
        result.together(a, b) == (@together(a.0, b.0) and other.together(a.1, b.1))
      }
    }
  }

  claim if succeeds {
    result.items() == @items().flat_map(first => other.items().map(second => (first, second)))
  }

  if i128(@size()) * i128(other.size()) > max_items {
    fail ProductTooLarge { first_size: @size(), second_size: other.size() }
  }

  seconds = other.items()
  pairs = @items().flat_map(first => seconds.map(second => (first, second)))
  proof each_pair_is_listed_once(@items(), seconds)
  Grouping.by_key(pairs, ((first, second)) => (@group_index(first), other.group_index(second)))
}

// Keeps only the items that are in the list, grouped as they were. To compare two groupings on the
// items that they share, restrict each to the other's `items()`.
pub fn Grouping.restricted_to(self, items: [T]) -> Grouping<T> {
  claim every item: T { result.has(item) == (@has(item) and items.has(item)) }
  claim every a in items {
    every b in items { result.together(a, b) == @together(a, b) }
  }

  claim result.items() == @items().filter(item => items.has(item))

  wanted = Set.of(items)
  Grouping.by_key(@items().filter(item => wanted.has(item)), item => @group_index(item))
}

// Returns `other`'s groups in terms of this grouping's positions.
fn Grouping.align(self, other: Grouping<T>) -> Numbering fails DifferentItems<T> {
  claim succeeds == @has_same_items(other)
  claim if fails difference { @differs_by(other, difference) }
  claim if succeeds { is_numbering_of(other, @items(), result) }

  var labels = List<Size>()
  for at in 0..@size() {
    item = @members.key_at(at)
    labels.push(other.group_index(item) else fail :only_in_first(item))
  }

  // It has all of these items, so it can only have others if it's larger.
  if other.size() > @size() {
    for item in other.members.value {
      if not @has(item) { fail :only_in_second(item) }
    }
  }

  proof pigeonhole(@members.keys(), item => item, other.members.keys())
  prove every at, item in @items() { other.group_index(item) == labels[at] }
  Numbering.of(labels)
}

// The claims are written in terms of these definitions, which are never compiled.

pub spec fn Grouping.has_same_items(self, other: Grouping<T>) -> Bool {
  every item: T { @has(item) == other.has(item) }
}

// Whether the items are listed in the order in which they first appear in `given`.
pub spec fn Grouping.is_in_order_of(self, given: [T]) -> Bool {
  items = @items()
  every later in 0..items.size {
    every earlier in 0..later {
      every at in 0..given.size {
        if given[at] == items[later] {
          any before in 0..at { given[before] == items[earlier] }
        }
      }
    }
  }
}

// Whether `items()` lists `a` before `b`.
pub spec fn Grouping.comes_before(self, a: T, b: T) -> Bool {
  @members.position(a) is some(i) and @members.position(b) is some(j) and i < j
}

// Whether the item that's named is really in just the grouping that it's said to be in.
pub spec fn Grouping.differs_by(self, other: Grouping<T>, difference: DifferentItems<T>) -> Bool {
  match difference {
    :only_in_first(item) => @has(item) and not other.has(item)
    :only_in_second(item) => other.has(item) and not @has(item)
  }
}

// Whether all items that are together here are together in `other` too.
pub spec fn Grouping.is_within(self, other: Grouping<T>) -> Bool {
  every a: T {
    every b: T {
      if @together(a, b) { other.together(a, b) }
    }
  }
}
