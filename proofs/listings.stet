// Why items are listed in the order that the claims say.

part of groupings

// Picking a group's items by their positions is the same as looking each one up.
proof fn lists_a_group<T: Key + Copy + Owned>(
  grouping: Grouping<T>,
  items: [T],
  index: Int,
  end: Int,
) {
  require items == grouping.items(), 0 <= end <= items.size

  claim grouping.numbering.values_in(index, items, end)
    == items[..end].filter(item => grouping.group_index(item) == index)

  if end > 0 { lists_a_group(grouping, items, index, end - 1) }
}

// So building a set from a product's pairs keeps their order.
proof fn each_pair_is_listed_once<T: Exact, U: Exact>(firsts: [T], seconds: [U]) {
  require firsts.all_distinct(item => item), seconds.all_distinct(item => item)

  spec pairs = firsts.flat_map(first => seconds.map(second => (first, second)))
  claim every pair in pairs { firsts.has(pair.0) and seconds.has(pair.1) }
  claim every first in firsts {
    every second in seconds { pairs.has((first, second)) }
  }

  claim pairs.all_distinct(pair => pair)

  if firsts.last() is some(last) {
    earlier = firsts[..firsts.size - 1]
    each_pair_is_listed_once(earlier, seconds)
    prove pairs
      == earlier.flat_map(first => seconds.map(second => (first, second)))
        + seconds.map(second => (last, second))
  }
}

// Picking the items that move by their positions is the same as looking each one up.
proof fn lists_the_moves<T: Key + Copy + Owned>(plan: Plan<T>, positions: [Size], end: Int) {
  require positions.size == plan.first.size(), every i, at in positions { at == i }
  require 0 <= end <= positions.size

  spec items = plan.first.items()
  spec picked = positions[..end].filter(
    at => plan.places.ends_in.get(at) != plan.first.numbering.group_at.get(at)
  )
  spec moving = items[..end].filter(item => not plan.stays(item))
  claim picked.size == moving.size and every i, at in picked { items.get(at) == moving[i] }

  if end > 0 { lists_the_moves(plan, positions, end - 1) }
}
