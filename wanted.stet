// Lets a team choose what a plan's new groups are called.

part of groupings

// Why the wanted names can't be given. In `taken`, the name that's wanted for the first item's new
// group belongs to another group, which the second item ends up in.
pub type CantName<T: Owned> = unknown(T) | taken(T, T)

CantName<T: Shown> is Shown {
  fn text(self) -> Text {
    match self {
      :unknown(item) => "{item} has a wanted name, but isn't in the groupings"
      :taken(a, b) => "the name wanted for {a} is taken by the group that {b} ends up in"
    }
  }
}

// For each new group, the first wanted row that has one of its items.
fn Plan.first_rows<T: Key + Copy + Owned, Name: Key + Copy>(
  self,
  wanted: [(T, Name)],
) -> List<Size?> fails CantName<T> {
  var first_rows: List<Size?> = List.filled(@places.count() - @first.group_count(), none)
  for row, (item, _) in wanted {
    at = @first.members.position(item) else fail :unknown(item)
    new = @places.ends_in[at] - @first.group_count()
    if new >= 0 and first_rows[new] is none { first_rows[new] = row }
  }

  first_rows
}

// Adds the new groups' wanted names to `names`, which starts as those of the first grouping's
// groups. Returns where each new group's name is in it, or none if the group needs a spare name.
fn Plan.give_wanted<T: Key + Copy + Owned, Name: Key + Copy>(
  self,
  edit names: Set<Name>,
  wanted: [(T, Name)],
) -> List<Size?> fails CantName<T> {
  from wanted

  first_rows = @first_rows(wanted)
  var given: List<Size?> = List.filled(first_rows.size, none)
  var reused = Set<Size>()
  for new, first_row in first_rows {
    row = first_row else continue
    (item, name) = wanted[row]
    if names.add(name) {
      given[new] = names.size - 1
      continue
    }

    at = names.position(name) else panic("it was already there")
    is_old = at < @first.group_count()
    if is_old and @places.lasts(at) {
      fail :taken(item, @first.members.key_at(@places.anchors[at]))
    }

    // A closing group's name is free, but only once.
    is_free = is_old and reused.add(at)
    if not is_free and given.find(at) is some(rival) and first_rows[rival] is some(rival_row) {
      fail :taken(item, wanted[rival_row].0)
    }

    given[new] = at
  }

  given
}
