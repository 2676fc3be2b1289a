// Why each new group gets the name that's wanted for it, and no other group has that name.

part of groupings

// Whether `names` has all of `earlier`, each at the same position.
spec fn begins_with<Name: Key + Copy>(names: Set<Name>, earlier: Set<Name>) -> Bool {
  names.size >= earlier.size
    and every at in 0..earlier.size { names.key_at(at) == earlier.key_at(at) }
}

// Whether each new group has the name that's chosen for it, and those with no choice have none.
spec fn Naming.has_just<Name: Key + Copy>(self, choices: [Choice<Name>?]) -> Bool {
  @given.size == choices.size and every new, found in @given {
    if choices[new] is some(made) {
      found is some(at) and at < @used.size and @used.key_at(at) == made.name
    } else {
      found is none
    }
  }
}

// Whether every group, old or new, has a name.
spec fn Plan.is_named_by<T: Key + Copy + Owned, Name: Key + Copy>(
  self,
  naming: Naming<Name>,
) -> Bool {
  naming.used.size >= @first.group_count()
    and naming.given.size == @places.new_count()
    and every found in naming.given { found is some(at) and at < naming.used.size }
}

// Whether these positions of names all differ, and none is that of a group that carries on.
spec fn Plan.are_free(self, given: [Size?]) -> Bool {
  every j, found in given {
    if found is some(at) {
      not @places.carries_on(at) and every i in 0..j { given[i] != found }
    }
  }
}

// Whether this is the name of the group that the item starts in.
spec fn Plan.had_name<T: Key + Copy + Owned, Name: Key + Copy>(
  self,
  naming: Naming<Name>,
  item: T,
  name: Name,
) -> Bool {
  @first.group_index(item) is some(group)
    and group < naming.used.size
    and naming.used.key_at(group) == name
}

// Whether the item ends up in a new group that has this name.
spec fn Plan.gets_new_name<T: Key + Copy + Owned, Name: Key + Copy>(
  self,
  naming: Naming<Name>,
  item: T,
  name: Name,
) -> Bool {
  @new_index_of(item) is some(new)
    and naming.given.get(new) is some(some(at))
    and at < naming.used.size
    and naming.used.key_at(at) == name
}

// Whether the name that's wanted for a's new group is also that of b's, which is another group.
spec fn Plan.is_clash<T: Key + Copy + Owned, Name: Key + Copy>(
  self,
  naming: Naming<Name>,
  wanted: [(T, Name)],
  a: T,
  b: T,
) -> Bool {
  deciding = @deciding_rows(wanted)
  not @second.together(a, b) and any row in deciding {
    row.0 == a and (deciding.has((b, row.1)) or (@stays(b) and @had_name(naming, b, row.1)))
  }
}

// The new groups that `give_chosen` leaves without a name are those with no wanted row.
proof fn counts_the_unnamed<T: Key + Copy + Owned, Name: Key + Copy>(
  plan: Plan<T>,
  wanted: [(T, Name)],
  choices: [Choice<Name>?],
  naming: Naming<Name>,
) {
  require plan.are_choices(wanted, choices), naming.has_just(choices)

  claim naming.given.count(at => at is none)
    == plan.new_groups().count(group => not plan.has_a_row(wanted, group))

  groups = plan.new_groups()
  prove every new, group in groups {
    (naming.given[new] is none) == not plan.has_a_row(wanted, group)
  }
}

// If `refuse_clashes` finds no clash, then none of the wanted names was taken.
proof fn given_names_are_free<T: Key + Copy + Owned, Name: Key + Copy>(
  plan: Plan<T>,
  rows: [(T, Name)],
  wanted: [(T, Name)],
  naming: Naming<Name>,
) {
  require every row in wanted { plan.first.has(row.0) }
  require every row in rows { plan.had_name(naming, row.0, row.1) }
  require every row in plan.deciding_rows(wanted) { plan.gets_new_name(naming, row.0, row.1) }
  require plan.are_free(naming.given)

  claim plan.can_grant(rows, wanted)

  // The proof is found without these steps, but only by a long search.
  places_tell_groups(plan)
  deciding = plan.deciding_rows(wanted)

  // A staying item's name is at the position of a group that carries on, and no wanted name is.
  prove every row in rows {
    if plan.stays(row.0) {
      naming.used.position(row.1) is some(at) and plan.places.carries_on(at)
    }
  }

  // Equal names have one position, which is only given to one group.
  prove every a in deciding {
    every b in deciding {
      if a.1 == b.1 { plan.place_of(a.0) == plan.place_of(b.0) }
    }
  }
}

// What the result of `give_chosen` means in terms of the caller's rows.
proof fn naming_follows_rows<T: Key + Copy + Owned, Name: Key + Copy>(
  plan: Plan<T>,
  rows: [(T, Name)],
  wanted: [(T, Name)],
  spare_names: [Name],
  choices: [Choice<Name>?],
  naming: Naming<Name>,
) {
  require plan.are_choices(wanted, choices), naming.has_just(choices)
  require every row in wanted { plan.first.has(row.0) }
  require every row in rows { plan.had_name(naming, row.0, row.1) }
  require every name: Name {
    naming.used.has(name) == (rows.any(row => row.1 == name) or is_chosen(choices, name))
  }

  spec deciding = plan.deciding_rows(wanted)
  claim every row in deciding { plan.gets_new_name(naming, row.0, row.1) }
  claim if plan.are_free(naming.given) { plan.can_grant(rows, wanted) }
  claim naming.given.count(at => at is none)
    == plan.new_groups().count(group => not plan.has_a_row(wanted, group))
  claim count_unused(spare_names, naming.used, spare_names.size)
    == count_usable(spare_names, rows + deciding, spare_names.size)

  choices_decide(plan, wanted, choices)
  counts_the_unnamed(plan, wanted, choices, naming)
  if plan.are_free(naming.given) { given_names_are_free(plan, rows, wanted, naming) }

  prove every name: Name {
    is_chosen(choices, name) == deciding.any(row => row.1 == name)
  }
}

// Where a place's name is in `used`, or -1 if it has none.
spec fn Plan.name_position<T: Key + Copy + Owned, Name: Key + Copy>(
  self,
  naming: Naming<Name>,
  place: Size,
) -> Int {
  new = @places.new_index(place) else return place
  if naming.given.get(new) is some(some(at)) { at } else { -1 }
}

// With no clash, the places that last all have different names, and every move changes a name.
proof fn names_tell_places<T: Key + Copy + Owned, Name: Key + Copy>(
  plan: Plan<T>,
  naming: Naming<Name>,
) {
  require plan.is_named_by(naming), plan.are_free(naming.given)

  claim every here in plan.places.ends_in {
    every there in plan.places.ends_in {
      (plan.name_position(naming, here) == plan.name_position(naming, there)) == (here == there)
    }
  }

  claim every at, group in plan.first.numbering.group_at {
    place = plan.places.ends_in[at]
    (plan.name_position(naming, place) == group) == (place == group)
  }
}
