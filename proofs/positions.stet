// How a numbering of positions stands for a grouping of items.

part of groupings

// Whether `numbering` is `side`'s view of the positions in `items`, which has each of its items
// once.
spec fn is_numbering_of<T: Key + Copy + Owned>(
  side: Grouping<T>,
  items: [T],
  numbering: Numbering,
) -> Bool {
  numbering.size() == items.size
    and items.all_distinct(item => item)
    and every item: T { side.has(item) == items.has(item) }
    and every i in 0..items.size {
      every j in 0..items.size {
        numbering.together(i, j) == side.together(items[i], items[j])
      }
    }
}

// If two groupings agree on some items, then their numberings agree on those items' positions.
proof fn agreeing_items_can_stay<T: Key + Copy + Owned>(
  a: Grouping<T>,
  b: Grouping<T>,
  theirs: Numbering,
  staying: [T],
  marks: [Bool],
) {
  require a.agrees_on(b, staying), marks == a.items().map(item => staying.has(item))
  require is_numbering_of(b, a.items(), theirs)

  claim matching.can_stay(a.numbering, theirs, marks)
}
