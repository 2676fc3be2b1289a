// Which groups were split, merged or tangled on the way from one grouping to another.

part of groupings

// A split turns one group into several, and a merge turns several into one. A tangle has several on
// both sides, which overlap so that no part of it can be settled alone.
pub type ChangeKind = unchanged | split | merged | tangled

// Some groups of the first grouping, and the groups of the second that have the same items.
pub data Change<T: Owned> { kind: ChangeKind, before: List<List<T>>, after: List<List<T>> }

Change<T: Shown> is Shown {
  fn text(self) -> Text {
    before = @before.map(group => "{group}").join(" ")
    after = @after.map(group => "{group}").join(" ")
    if @kind is :unchanged { "unchanged: {before}" } else { "{@kind}: {before} -> {after}" }
  }
}

table change_kind(groups_before: Size, groups_after: Size) -> ChangeKind {
  1 | 1 => :unchanged
  1 | _ => :split
  _ | 1 => :merged
  _ | _ => :tangled
}

// Says what became of each group. There's one change for each group of the common coarsening, so
// each group of either grouping is in exactly one. All are listed in this grouping's order of
// items.
pub fn Grouping.changes_to(self, other: Grouping<T>) -> List<Change<T>> fails DifferentItems<T> {
  claim succeeds == @has_same_items(other)
  claim if fails difference { @differs_by(other, difference) }

  theirs = @align(other)
  joined = @numbering.join(theirs)
  items = @items()
  var before = nest(items, @numbering, joined), after = nest(items, theirs, joined)
  List.filled_by(joined.group_count(), at => Change {
    kind: change_kind(before[at].size, after[at].size),
    before: replace(edit before[at], []),
    after: replace(edit after[at], []),
  })
}

// Lists the groups of `inner` that are inside each group of `outer`.
fn nest<T: Equal + Copy>(items: [T], inner: Numbering, outer: Numbering) -> List<List<List<T>>> {
  proved require inner.is_within(outer.group_at)

  var nested = List.filled(outer.group_count(), List<List<T>>())
  for number, group in take inner.gather(items) {
    nested[outer.group_at[inner.firsts[number]]].push(group)
  }

  nested
}
