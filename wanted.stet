// Lets a team choose what a plan's new groups are called.

part of groupings

// Why the wanted names can't be given. In `taken`, the name that's wanted for the first item's new
// group belongs to another group, which the second item ends up in.
pub type CantName<T: Owned> = unknown(T) | taken(T, T)

CantName<T: Shown> is Shown {
  fn text(self) -> Text {
    match self {
      :unknown(item) => "{item} has a wanted name, but isn't in the groupings"
      :taken(a, b) => "the name wanted for {a} is taken by the group that {b} ends up in"
    }
  }
}

// Adds the new groups' wanted names to `names`, which starts as those of the first grouping's
// groups. Returns where each place's name is in it, or none if the place needs a spare name.
fn Plan.give_wanted<T: Key + Copy + Owned, Name: Key + Copy>(
  self,
  edit names: Set<Name>,
  wanted: [(T, Name)],
) -> List<Size?> fails CantName<T> {
  from wanted

  var positions = List<Size>()
  for (item, _) in wanted {
    positions.push(@first.members.position(item) else fail :unknown(item))
  }

  var name_at: List<Size?> =
    List.filled_by(@places.count(), place => if place < names.size { Size(place) } else { none })

  // For each name, the position of an item that ends up with it. A closing group's name is free.
  var holders: List<Size?> = List.filled_by(names.size, place => {
    if @places.lasts(place) { @places.anchors[place] } else { none }
  })

  for row, (item, name) in wanted {
    place = @places.ends_in[positions[row]]
    if name_at[place] is not none { continue }

    at = names.position(name) else names.size
    if names.add(name) { holders.push(none) }
    if holders[at] is some(holder) { fail :taken(item, @first.members.key_at(holder)) }
    holders[at] = positions[row]
    name_at[place] = at
  }

  name_at
}
