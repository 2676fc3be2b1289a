// Pairs the groups of one numbering with those of another, so that they share as much as possible.
import ./numbering { Numbering }
import ./pairing { Pairing }

// The most positions that paired groups can share, when no group is in more than one pair.
pub fn most_shared(first: Numbering, second: Numbering) -> Int {
  require first.size() == second.size()

  overlaps = first.overlaps(second)
  best = Pairing.best(overlaps, first.group_count(), second.group_count())
  overlaps
    .filter(overlap => best.column_of[overlap.first] == overlap.second)
    .sum(overlap => overlap.size)
}
