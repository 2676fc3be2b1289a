// Why the rows that `choices` finds by their places are the ones that decide the new groups' names.

part of groupings

// The place that an item ends up in, or -1 if the plan doesn't have it.
spec fn Plan.place_of(self, item: T) -> Int {
  at = @first.members.position(item) else return -1
  @places.ends_in.get(at) else -1
}

// Which of the new groups an item ends up in, if it's one of them.
spec fn Plan.new_index_of(self, item: T) -> Size? {
  at = @first.members.position(item) else return none
  place = @places.ends_in.get(at) else return none
  @places.new_index(place)
}

// Whether there's a choice for just the new groups that have a wanted row, and it's their first.
spec fn Plan.are_choices<T: Key + Copy + Owned, Name: Key + Copy>(
  self,
  wanted: [(T, Name)],
  choices: [Choice<Name>?],
) -> Bool {
  choices.size == @places.new_count()
    and every new, choice in choices {
      if choice is some(made) {
        made.row < wanted.size
          and @new_index_of(wanted[made.row].0) == new
          and wanted[made.row].1 == made.name
      }
    }
    and every i, row in wanted {
      if @new_index_of(row.0) is some(new) { choices[new] is some(made) and made.row <= i }
    }
}

spec fn is_chosen<Name: Key + Copy>(choices: [Choice<Name>?], name: Name) -> Bool {
  any choice in choices { choice is some(made) and made.name == name }
}

// The new places are the second grouping's groups that nobody stays in, and each of its groups is
// one place.
proof fn places_tell_groups<T: Key + Copy + Owned>(plan: Plan<T>) {
  claim every item: T {
    (plan.new_index_of(item) is not none)
      == (plan.second.group_index(item) is some(group) and plan.keeps_nobody_in(plan.second, group))
  }

  claim every a: T {
    every b: T {
      plan.second.together(a, b) == (plan.first.has(a) and plan.place_of(a) == plan.place_of(b))
    }
  }
}

// The choices are just the rows that decide.
proof fn choices_decide<T: Key + Copy + Owned, Name: Key + Copy>(
  plan: Plan<T>,
  wanted: [(T, Name)],
  choices: [Choice<Name>?],
) {
  require plan.are_choices(wanted, choices)

  claim every choice in choices {
    if choice is some(made) { plan.decides(wanted, made.row) }
  }

  claim every i, row in wanted {
    if plan.decides(wanted, i) {
      plan.new_index_of(row.0) is some(new)
        and choices.get(new) is some(some(made))
        and made.row == i
    }
  }
}
