// Turns the positions that stay into the place where each position ends up.

import ./numbering { Numbering }

// A place is a group that exists at some point on the way from one numbering to another. The
// first's groups are the places with their own numbers, and the new groups follow, in the order of
// their first positions.
pub type Places {
  // The place that each position ends up in.
  pub readonly ends_in: List<Size>,
  // A position that stands for each place: the first that stays in it, or else its first.
  pub readonly anchors: List<Size>,
}

pub fn Places.of(first: Numbering, second: Numbering, stays: [Bool]) -> Places {
  var anchors = copy first.firsts
  var carried_from: List<Size?> = List.filled(second.group_count(), none)
  for at, is_staying in stays {
    (row, column) = (first.group_at[at], second.group_at[at])
    if is_staying and carried_from[column] is none {
      carried_from[column] = row
      anchors[row] = at
    }
  }

  var place_of = List<Size>()
  for column, carried in carried_from {
    place_of.push(carried else anchors.size)
    if carried is none { anchors.push(second.firsts[column]) }
  }

  Places { ends_in: second.group_at.map(column => place_of[column]), anchors }
}

pub fn Places.count(self) -> Size { @anchors.size }

// Whether any position ends up in this place. If none does, it's a group that closes.
pub fn Places.lasts(self, place: Size) -> Bool {
  require place < @count()

  @ends_in[@anchors[place]] == place
}
