// Which groups were split, merged or tangled on the way from one grouping to another.

part of groupings

// A split turns one group into several, and a merge turns several into one. A tangle has several on
// both sides, which overlap so that no part of it can be settled alone.
pub type ChangeKind = unchanged | split | merged | tangled

// Some groups of the first grouping, and the groups of the second that have the same items.
pub data Change<T: Owned> { kind: ChangeKind, before: List<List<T>>, after: List<List<T>> }

Change<T: Shown> is Shown {
  fn text(self) -> Text {
    before = @before.map(group => "{group}").join(" ")
    after = @after.map(group => "{group}").join(" ")
    if @kind is :unchanged { "unchanged: {before}" } else { "{@kind}: {before} -> {after}" }
  }
}

table change_kind(groups_before: Size, groups_after: Size) -> ChangeKind {
  1 | 1 => :unchanged
  1 | _ => :split
  _ | 1 => :merged
  _ | _ => :tangled
}

// Says what became of each group. There's one change for each group of the common coarsening, so
// each group of either grouping is in exactly one. All are listed in this grouping's order of
// items.
pub fn Grouping.changes_to(self, other: Grouping<T>) -> List<Change<T>> fails DifferentItems<T> {
  claim succeeds == @has_same_items(other)
  claim if fails difference { @differs_by(other, difference) }

  // Each group of either grouping is reported whole and exactly once, and nothing else is.
  claim if succeeds { @is_listed_once(result.map(change => change.before)) }
  claim if succeeds { other.is_listed_once(result.map(change => change.after)) }

  // A change has the same items on both sides.
  claim if succeeds {
    every change in result {
      every item: T { is_in(change.before, item) == is_in(change.after, item) }
    }
  }

  claim if succeeds {
    every change in result {
      (groups_before, groups_after) = (change.before.size, change.after.size)
      match change.kind {
        :unchanged => groups_before == 1 and groups_after == 1
        :split => groups_before == 1 and groups_after > 1
        :merged => groups_before > 1 and groups_after == 1
        :tangled => groups_before > 1 and groups_after > 1
      }
    }
  }

  // The kind tells the truth about the items: whether any were parted, and whether any were joined.
  claim if succeeds {
    every change in result {
      (change.kind is :split | :tangled) == other.cuts_any(change.before)
        and (change.kind is :merged | :tangled) == @cuts_any(change.after)
    }
  }

  // No part of a change could be settled alone.
  claim if succeeds {
    every bound: Grouping<T> {
      if @is_within(bound) and other.is_within(bound) {
        every change in result { bound.has_together(change.before) }
      }
    }
  }

  theirs = @align(other)
  joined = @numbering.join(theirs)
  items = @items()
  var before = nest(items, @numbering, joined), after = nest(items, theirs, joined)
  proof blocks_are_changes(self, other, before, after, items, theirs, joined)

  spec all_before = before
  spec all_after = after
  changes = List.filled_by(joined.group_count(), at => {
    Change {
      kind: change_kind(before[at].size, after[at].size),
      before: replace(edit before[at], []),
      after: replace(edit after[at], []),
    }
  })

  prove changes.map(change => change.before) == all_before
  prove changes.map(change => change.after) == all_after
  changes
}

// Lists the groups of `inner` that are inside each group of `outer`.
fn nest<T: Key + Copy + Owned>(
  items: [T],
  inner: Numbering,
  outer: Numbering,
) -> List<List<List<T>>> {
  proved require inner.is_within(outer.group_at)
  claim is_nested(result, items, inner, outer, inner.group_count())

  var nested = List.filled(outer.group_count(), List<List<T>>())
  for number, group in take inner.gather(items) {
    invariant is_nested(nested, items, inner, outer, number)

    nested[outer.group_at[inner.firsts[number]]].push(group)
  }

  nested
}

// Whether these lists have, between them, each of this grouping's groups once, and nothing else.
pub spec fn Grouping.is_listed_once(self, lists: [List<List<T>>]) -> Bool {
  has_every_item = every item: T {
    if @has(item) {
      any groups in lists { is_in(groups, item) }
    }
  }

  has_no_gaps_or_repeats = every groups in lists {
    every group in groups { not group.is_empty() and group.all_distinct(item => item) }
  }

  // Two items are together exactly when they're in the same entry. An item is only together with
  // itself if the grouping has it, so this rules out strangers too.
  has_whole_groups = every i, groups in lists {
    every j, other_groups in lists {
      every m, group in groups {
        every n, other_group in other_groups {
          every a in group {
            every b in other_group { @together(a, b) == (i == j and m == n) }
          }
        }
      }
    }
  }

  has_every_item and has_no_gaps_or_repeats and has_whole_groups
}

// Whether this grouping has two items apart that are in the same one of these groups.
pub spec fn Grouping.cuts_any(self, groups: [List<T>]) -> Bool {
  any group in groups {
    any a in group {
      any b in group { not @together(a, b) }
    }
  }
}

// Whether one of this grouping's groups has all the items of these.
pub spec fn Grouping.has_together(self, groups: [List<T>]) -> Bool {
  every a: T {
    every b: T {
      if is_in(groups, a) and is_in(groups, b) { @together(a, b) }
    }
  }
}

pub spec fn is_in<T: Key + Copy + Owned>(groups: [List<T>], item: T) -> Bool {
  any group in groups { group.has(item) }
}
