// The steps by which `names_with_wanted` names a plan's new groups, in the order that they run.

part of groupings

// What each group is called so far. All the groups share one set, so that a single lookup both says
// whether a name is free and records it. A set for each kind of name took up to a quarter longer.
type Naming<Name: Key> {
  // Each name that some group has. An old group's name is at that group's own index.
  used: Set<Name>,
  // For each new group, where its name is in `used`, or none if it has no name yet.
  given: List<Size?>,
}

// Gives each new group the name that's chosen for it, if any, even if another group has it too.
fn give_chosen<Name: Key + Copy>(
  take old_names: Set<Name>,
  choices: [Choice<Name>?],
) -> Naming<Name> {
  claim begins_with(result.used, old old_names) and result.has_just(choices)
  claim every name: Name {
    result.used.has(name) == ((old old_names).has(name) or is_chosen(choices, name))
  }

  var used = old_names, given: List<Size?> = List.filled(choices.size, none)
  used.reserve(choices.count(choice => choice is not none))
  for new, choice in choices {
    Choice { name, .. } = choice else continue
    given[new] = if used.add(name) { used.size - 1 } else { used.position(name) }
  }

  Naming { used, given }
}

// Fails at the first new group that has the name of a group that carries on, or of an earlier new
// group. A closing group's name is free.
fn Plan.refuse_clashes<T: Key + Copy + Owned, Name: Key + Copy>(
  self,
  naming: Naming<Name>,
  wanted: [(T, Name)],
  choices: [Choice<Name>?],
) fails CantName<T> {
  proved require @are_choices(wanted, choices) and naming.has_just(choices)
  claim if succeeds { @are_free(naming.given) }
  claim if fails reason { reason is :taken(a, b) and @is_clash(naming, wanted, a, b) }

  proof places_tell_groups(self)
  proof choices_decide(self, wanted, choices)

  var is_seen = List.filled(naming.used.size, false)
  for new, found in naming.given {
    invariant is_seen.size == naming.used.size
      and every at, seen in is_seen { seen == naming.given[..new].has(Size(at)) }
    invariant @are_free(naming.given[..new])

    // If this is an old group's name, then `at` is that group's index too.
    at = found else continue
    if @places.carries_on(at) {
      stayer = @first.members.key_at(@places.anchors[at])
      prove @stays(stayer) and @first.group_index(stayer) == at
      fail :taken(item_of(choices[new], wanted), stayer)
    }

    if is_seen[at] and naming.given.find(at) is some(earlier) {
      prove earlier < new
      fail :taken(item_of(choices[new], wanted), item_of(choices[earlier], wanted))
    }

    is_seen[at] = true
  }
}

// The item in the wanted row that made this choice.
fn item_of<T: Copy + Owned, Name>(choice: Choice<Name>?, wanted: [(T, Name)]) -> T {
  wanted[choice?.row else panic("only a chosen name can clash")].0
}

// Gives each new group that has no name the next spare one that no group has.
fn Naming.give_spares<Name: Key + Copy>(edit self, spare_names: [Name]) fails TooFewNames {
  from spare_names

  spec before = old self
  spec unnamed = before.given.count(at => at is none)
  spec usable = count_unused(spare_names, before.used, spare_names.size)
  claim if succeeds { usable >= unnamed and @completes(before) }
  claim if fails TooFewNames { missing } { missing > 0 and missing == unnamed - usable }

  var missing = @given.count(at => at is none), new = 0
  for done, name in spare_names {
    invariant 0 <= new <= @given.size and every i in 0..new { @given[i] is not none }
    invariant missing == @given.count(at => at is none)
    invariant every other: Name {
      @used.has(other) == (before.used.has(other) or spare_names[..done].has(other))
    }

    if missing == 0 { break }
    if not @used.add(name) { continue }
    while @given[new] is not none { new += 1 }
    @given[new] = @used.size - 1
    missing -= 1
  }

  if missing > 0 { fail TooFewNames { missing } }
}

// Lists each item and each move with its names, once every group has one.
fn Plan.apply_names<T: Key + Copy + Owned, Name: Key + Copy>(
  self,
  naming: Naming<Name>,
) -> Names<T, Name> {
  proved require @is_named_by(naming) and @are_free(naming.given)
  claim result.rows.map(row => row.0) == @first.items()
  claim every a in result.rows {
    every b in result.rows { (a.1 == b.1) == @second.together(a.0, b.0) }
  }

  claim every row in result.rows { @had_name(naming, row.0, row.1) == @stays(row.0) }
  claim every row: (T, Name) {
    if @gets_new_name(naming, row.0, row.1) { result.rows.has(row) }
  }

  claim result.moves.map(move => move.item) == @moves().map(move => move.item)
  claim every move in result.moves {
    @had_name(naming, move.item, move.from) and result.rows.has((move.item, move.to))
  }

  rows = List.filled_by(@first.size(), at => {
    (copy @first.members.key_at(at), copy naming.name_of(@places, @places.ends_in[at]))
  })

  proof names_tell_places(self, naming)
  prove every at, row in rows {
    @first.members.position(row.0) == at
      and naming.used.position(row.1) == @name_position(naming, @places.ends_in[at])
  }

  Names {
    rows,
    moves: @moving_positions().map(at => NamedMove {
      item: @first.members.key_at(at),
      from: naming.name_of(@places, @first.numbering.group_at[at]),
      to: naming.name_of(@places, @places.ends_in[at]),
    }),
  }
}

fn Naming.name_of(self, places: Places, place: Size) -> read Name {
  from self

  new = places.new_index(place) else return @used.key_at(place)
  @used.key_at(@given[new] else panic("every new group has been named"))
}
