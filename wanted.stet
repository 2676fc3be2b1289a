// Lets a team choose what a plan's new groups are called.

part of groupings

// Why the wanted names can't be given. In `taken`, the name that's wanted for the first item's new
// group belongs to another group, which the second item ends up in.
pub type CantName<T: Owned> = unknown(T) | taken(T, T)

CantName<T: Shown> is Shown {
  fn text(self) -> Text {
    match self {
      :unknown(item) => "{item} has a wanted name, but isn't in the groupings"
      :taken(a, b) => "the name wanted for {a} is taken by the group that {b} ends up in"
    }
  }
}

// The wanted row that names a new group.
data Choice<Name> { row: Size, name: Name }

// For each new group, the first wanted row that has one of its items. Each pass here jumps about in
// memory, and keeping them apart lets the waits overlap.
fn Plan.choices<T: Key + Copy + Owned, Name: Key + Copy>(
  self,
  wanted: [(T, Name)],
) -> List<Choice<Name>?> fails CantName<T> {
  var positions = List<Size>()
  for (item, _) in wanted {
    positions.push(@first.members.position(item) else fail :unknown(item))
  }

  ends_in = positions.map(at => @places.ends_in[at])

  var first_rows: List<Size?> = List.filled(@places.count() - @first.group_count(), none)
  for row, place in reverse ends_in {
    if place >= @first.group_count() { first_rows[place - @first.group_count()] = row }
  }

  first_rows.map(found => found.map(row => Choice { row, name: wanted[row].1 }))
}

// Adds the new groups' wanted names to `names`, which starts as those of the first grouping's
// groups. Returns where each new group's name is in it, or none if the group needs a spare name.
fn Plan.give_wanted<T: Key + Copy + Owned, Name: Key + Copy>(
  self,
  edit names: Set<Name>,
  wanted: [(T, Name)],
) -> List<Size?> fails CantName<T> {
  from wanted

  choices = @choices(wanted)
  names.reserve(choices.count(choice => choice is not none))

  var given: List<Size?> = List.filled(choices.size, none)
  var is_reused = List.filled(@first.group_count(), false)
  for new, choice in choices {
    Choice { row, name } = choice else continue
    if names.add(name) {
      given[new] = names.size - 1
      continue
    }

    at = names.position(name) else panic("it was already there")
    is_old = at < @first.group_count()
    if is_old and @places.lasts(at) {
      fail :taken(wanted[row].0, @first.members.key_at(@places.anchors[at]))
    }

    // A closing group's name is free, but only once.
    if is_old and not is_reused[at] {
      is_reused[at] = true
    } else if given.find(at) is some(earlier) and choices[earlier] is some(rival) {
      fail :taken(wanted[row].0, wanted[rival.row].0)
    }

    given[new] = at
  }

  given
}
