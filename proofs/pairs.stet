// Why counting the pairs inside groups gives the same answers as looking at every pair.

part of groupings

// The counts agree on the pairs of one item and an earlier one.
proof fn earlier_pairs_agree<T: Key + Copy + Owned>(
  a: Grouping<T>,
  b: Grouping<T>,
  theirs: Numbering,
  common: Numbering,
  at: Int,
) {
  require is_numbering_of(b, a.items(), theirs), common.is_meet_of(a.numbering, theirs)
  require 0 <= at < a.size()

  spec both = a.count_earlier(b, at, true, true)
  spec first = a.count_earlier(b, at, true, false)
  spec second = a.count_earlier(b, at, false, true)
  claim common.earlier_partners(at) == both
  claim a.numbering.earlier_partners(at) == both + first
  claim theirs.earlier_partners(at) == both + second
  claim at == both + first + second + a.count_earlier(b, at, false, false)

  items = a.members.keys()
  prove every i in 0..at {
    (a.numbering.group_at.get(i) == a.numbering.group_at.get(at)) == a.together(items[i], items[at])
  }

  // The proof is found without this step, but only by a long search.
  prove every i in 0..at {
    (theirs.group_at.get(i) == theirs.group_at.get(at)) == b.together(items[i], items[at])
  }

  prove every i in 0..at {
    (common.group_at.get(i) == common.group_at.get(at))
      == (a.together(items[i], items[at]) and b.together(items[i], items[at]))
  }
}

// So they agree on all the pairs among the first `size` items.
proof fn totals_agree<T: Key + Copy + Owned>(
  a: Grouping<T>,
  b: Grouping<T>,
  theirs: Numbering,
  common: Numbering,
  size: Int,
) {
  require is_numbering_of(b, a.items(), theirs), common.is_meet_of(a.numbering, theirs)
  require 0 <= size <= a.size()

  spec both = range_list(0, size).sum(at => a.count_earlier(b, at, true, true))
  spec first = range_list(0, size).sum(at => a.count_earlier(b, at, true, false))
  spec second = range_list(0, size).sum(at => a.count_earlier(b, at, false, true))
  spec neither = range_list(0, size).sum(at => a.count_earlier(b, at, false, false))
  claim range_list(0, size).sum(at => common.earlier_partners(at)) == both
  claim range_list(0, size).sum(at => a.numbering.earlier_partners(at)) == both + first
  claim range_list(0, size).sum(at => theirs.earlier_partners(at)) == both + second
  claim size * (size - 1) == 2 * (both + first + second + neither)

  if size > 0 {
    totals_agree(a, b, theirs, common, size - 1)
    earlier_pairs_agree(a, b, theirs, common, size - 1)
  }
}
