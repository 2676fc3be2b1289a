// Where plans tie, the model allows any of them. But a team may have told its customers who moves,
// so a change to the search shouldn't pick another by accident.
import groupings { Grouping }
import random

test "where plans tie, the search picks the ones that were recorded" {
  set_time_limit(120s)
  var rng = random.new(1), checksum = 0
  for _ in 0..500 {
    // The items fall into a few parts that share no group, and are mixed together.
    (size, parts, groups) = (1 + rng.below(200), 1 + rng.below(6), 1 + rng.below(20))
    items = List.filled_by(size, item => Int(item))
    part_of = items.map(_ => rng.below(parts))
    first = Grouping.by_key(items, item => (part_of[item], rng.below(groups)))
    second = Grouping.by_key(items, item => (part_of[item], rng.below(groups)))

    for move in first.plan_to(second).moves() + first.plan_to(second, [rng.below(size)]).moves() {
      checksum = (checksum * 211 + move.item + 1) % 1_000_000_007
    }
  }

  expect checksum == 598_289_050  // This was recorded from the search, and not worked out.
}
