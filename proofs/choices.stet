// Why each new group gets the name that's wanted for it, and no other group has that name.

part of groupings

// The place that an item ends up in, or -1 if the plan doesn't have it.
spec fn Plan.place_of(self, item: T) -> Int {
  at = @first.members.position(item) else return -1
  @places.ends_in.get(at) else -1
}

// Which of the new groups an item ends up in, if it's one of them.
spec fn Plan.new_index_of(self, item: T) -> Size? {
  at = @first.members.position(item) else return none
  place = @places.ends_in.get(at) else return none
  @places.new_index(place)
}

// Whether there's a choice for just the new groups that have a wanted row, and it's their first.
spec fn Plan.are_choices<T: Key + Copy + Owned, Name: Key + Copy>(
  self,
  wanted: [(T, Name)],
  choices: [Choice<Name>?],
) -> Bool {
  choices.size == @places.new_count()
    and every new, choice in choices {
      if choice is some(made) {
        made.row < wanted.size
          and @new_index_of(wanted[made.row].0) == new
          and wanted[made.row].1 == made.name
      }
    }
    and every i, row in wanted {
      if @new_index_of(row.0) is some(new) { choices[new] is some(made) and made.row <= i }
    }
}

// Whether these positions among `size` names all differ, and none is that of a group that carries
// on.
spec fn Plan.are_free(self, given: [Size?], size: Int) -> Bool {
  every j, found in given {
    if found is some(at) {
      at < size
        and (@places.is_new(at) or not @places.lasts(at))
        and every i in 0..j { given[i] != found }
    }
  }
}

// The new places are the second grouping's groups that nobody stays in, and each of its groups is
// one place.
proof fn places_tell_groups<T: Key + Copy + Owned>(plan: Plan<T>) {
  claim every item: T {
    (plan.new_index_of(item) is not none)
      == (plan.second.group_index(item) is some(group) and plan.keeps_nobody_in(plan.second, group))
  }

  claim every a: T {
    every b: T {
      plan.second.together(a, b) == (plan.first.has(a) and plan.place_of(a) == plan.place_of(b))
    }
  }
}

// The choices are just the rows that decide.
proof fn choices_decide<T: Key + Copy + Owned, Name: Key + Copy>(
  plan: Plan<T>,
  wanted: [(T, Name)],
  choices: [Choice<Name>?],
) {
  require plan.are_choices(wanted, choices)

  claim every choice in choices {
    if choice is some(made) { plan.decides(wanted, made.row) }
  }

  claim every i, row in wanted {
    if plan.decides(wanted, i) {
      plan.new_index_of(row.0) is some(new)
        and choices.get(new) is some(some(made))
        and made.row == i
    }
  }
}

// The new groups that `give_wanted` leaves without a name are those with no wanted row.
proof fn counts_the_unnamed<T: Key + Copy + Owned, Name: Key + Copy>(
  plan: Plan<T>,
  wanted: [(T, Name)],
  given: [Size?],
) {
  require given.size == plan.places.new_count()
  require every new, found in given {
    (found is none) == every row in wanted { plan.new_index_of(row.0) != new }
  }

  claim given.count(at => at is none)
    == plan.new_groups().count(group => not plan.has_a_row(wanted, group))

  groups = plan.new_groups()
  prove every new, group in groups {
    (given[new] is none) == not plan.has_a_row(wanted, group)
  } by {
    anchor = plan.first.members.key_at(plan.places.new_anchors()[new])
    prove plan.second.group_index(anchor) == group
  }
}

// If `give_wanted` finds a free position for each wanted name, then none of them was taken.
proof fn given_names_are_free<T: Key + Copy + Owned, Name: Key + Copy>(
  plan: Plan<T>,
  rows: [(T, Name)],
  wanted: [(T, Name)],
  names: Set<Name>,
  given: [Size?],
) {
  require every row in wanted { plan.first.has(row.0) }
  require names.size >= plan.first.group_count(), plan.are_free(given, names.size)
  require every row in rows {
    plan.first.group_index(row.0) is some(group) and names.key_at(group) == row.1
  }

  require every row in plan.deciding_rows(wanted) {
    plan.new_index_of(row.0) is some(new)
      and given.get(new) is some(some(at))
      and names.key_at(at) == row.1
  }

  claim plan.can_grant(rows, wanted)

  // The proof is found without these steps, but only by a long search.
  places_tell_groups(plan)
  deciding = plan.deciding_rows(wanted)

  // A staying item's name is at the position of a group that lasts, and no wanted name is.
  prove every row in rows {
    if plan.stays(row.0) {
      names.position(row.1) is some(at) and not plan.places.is_new(at) and plan.places.lasts(at)
    }
  }

  prove every row in deciding {
    names.position(row.1) is some(at)
      and plan.new_index_of(row.0) is some(new)
      and given[new] == at
      and (plan.places.is_new(at) or not plan.places.lasts(at))
  }

  // Equal names have one position, which is only given to one group.
  prove every a in deciding {
    every b in deciding {
      if a.1 == b.1 { plan.place_of(a.0) == plan.place_of(b.0) }
    }
  }
}
