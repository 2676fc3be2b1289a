// Turns the positions that stay into the place where each position ends up.

import ./matching
import ./numbering { Numbering }

// A place is a group that exists at some point on the way from one numbering to another. The old
// places are the first's groups, and have the same numbers. The new groups follow, in the order of
// their first positions.
pub type Places {
  old_count: Size,
  // The place that each position ends up in.
  pub readonly ends_in: List<Size>,
  // A position that stands for each place: the first that stays in it, or else its first.
  pub readonly anchors: List<Size>,
}

pub fn Places.of(first: Numbering, second: Numbering, stays: [Bool]) -> Places {
  proved require matching.can_stay(first, second, stays)
  claim result.start_from(first)
  claim if matching.touches_all(first, second, stays) { result.only_branch_from_lasting(first) }
  claim every i in 0..stays.size {
    every j in 0..stays.size {
      (result.ends_in[i] == result.ends_in[j]) == second.together(i, j)
    }
  }

  claim every at, is_staying in stays {
    if is_staying { result.ends_in[at] == first.group_at[at] }
  }

  var anchors = copy first.firsts
  var carried_from: List<Size?> = List.filled(second.group_count(), none)
  for at, is_staying in stays {
    invariant every group, anchor in anchors {
      anchor < stays.size and first.group_at[anchor] == group
    }

    invariant every second_group, carried in carried_from {
      if carried is some(first_group) {
        first_group < anchors.size
          and stays[anchors[first_group]]
          and second.group_at[anchors[first_group]] == second_group
      }
    }

    invariant every i in 0..at {
      if stays[i] { carried_from[second.group_at[i]] == first.group_at[i] }
    }

    (first_group, second_group) = (first.group_at[at], second.group_at[at])
    if is_staying and carried_from[second_group] is none {
      carried_from[second_group] = first_group
      anchors[first_group] = at
    }
  }

  var place_of = List<Size>()
  for second_group, carried in carried_from {
    invariant place_of.size == second_group and anchors.size >= first.group_count()
    invariant every earlier, place in place_of {
      place < anchors.size
        and second.group_at[anchors[place]] == earlier
        and (carried_from[earlier] is none or carried_from[earlier] == place)
    }

    place_of.push(carried else anchors.size)
    if carried is none { anchors.push(second.firsts[second_group]) }
  }

  Places {
    old_count: first.group_count(),
    ends_in: second.group_at.map(group => place_of[group]),
    anchors,
  }
}

pub fn Places.count(self) -> Size { @anchors.size }

pub fn Places.new_count(self) -> Size { @count() - @old_count }

pub fn Places.is_new(self, place: Size) -> Bool { place >= @old_count }

// Which of the new groups this place is, counting from 0, or none if it's an old one.
pub fn Places.new_index(self, place: Size) -> Size? {
  if @is_new(place) { place - @old_count } else { none }
}

// The anchor of each new group.
pub fn Places.new_anchors(self) -> [Size] { @anchors[@old_count..] }

// Whether any position ends up in this place. If none does, it's a group that closes.
pub fn Places.lasts(self, place: Size) -> Bool {
  require place < @count()

  @ends_in[@anchors[place]] == place
}

// Whether there's an old group with this number, and it lasts.
pub fn Places.carries_on(self, number: Size) -> Bool { not @is_new(number) and @lasts(number) }

// Whether the old places are this numbering's groups, and each anchor stands for its place.
pub spec fn Places.start_from(self, first: Numbering) -> Bool {
  @ends_in.size == first.size()
    and @old_count == first.group_count()
    and @anchors.size >= first.group_count()
    and every place, at in @anchors {
      at < first.size()
        and place == if place < first.group_count() { first.group_at[at] } else { @ends_in[at] }
    }
    and every place in @ends_in { place < @anchors.size and @ends_in[@anchors[place]] == place }
}

// Whether each position that ends up in a new place comes from a group that lasts.
pub spec fn Places.only_branch_from_lasting(self, first: Numbering) -> Bool {
  @start_from(first) and every at, group in first.group_at {
    if @ends_in[at] >= first.group_count() { @ends_in[@anchors[group]] == group }
  }
}
