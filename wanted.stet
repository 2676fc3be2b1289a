// Lets a team choose what a plan's new groups are called.

part of groupings

// Why the wanted names can't be given. In `taken`, the name that's wanted for the first item's new
// group belongs to another group, which the second item ends up in.
pub type CantName<T: Owned> = unknown(T) | taken(T, T)

CantName<T: Shown> is Shown {
  fn text(self) -> Text {
    match self {
      :unknown(item) => "{shown(item)} has a wanted name, but isn't in the groupings"
      :taken(a, b) =>
        "the name wanted for {shown(a)} is taken by the group that {shown(b)} ends up in"
    }
  }
}

// The wanted row that names a new group.
data Choice<Name> { row: Size, name: Name }

// For each new group, the first wanted row that has one of its items. Each pass here jumps about in
// memory, and keeping them apart lets the waits overlap.
fn Plan.choices<T: Key + Copy + Owned, Name: Key + Copy>(
  self,
  wanted: [(T, Name)],
) -> List<Choice<Name>?> fails CantName<T> {
  claim succeeds == every row in wanted { @first.has(row.0) }
  claim if fails reason {
    reason is :unknown(item) and not @first.has(item) and wanted.any(row => row.0 == item)
  }

  claim if succeeds { @are_choices(wanted, result) }

  var positions = List<Size>()
  for done, (item, _) in wanted {
    invariant positions.size == done
      and every i, at in positions { @first.members.position(wanted[i].0) == at }

    positions.push(@first.members.position(item) else fail :unknown(item))
  }

  ends_in = positions.map(at => @places.ends_in[at])

  // This goes backwards so that a group's first row is the last to be written, which saves
  // reading whether the group already has one.
  var first_rows: List<Size?> = List.filled(@places.new_count(), none)
  for row, place in reverse ends_in {
    invariant every i in row..wanted.size {
      if @places.new_index(ends_in[i]) is some(new) {
        first_rows[new] is some(first) and first <= i
      }
    }

    if @places.new_index(place) is some(new) { first_rows[new] = row }
  }

  first_rows.map(found => found.map(row => Choice { row, name: wanted[row].1 }))
}

// Whether this wanted row is the first that has an item of some new group.
pub spec fn Plan.decides<T: Key + Copy + Owned, Name: Key + Copy>(
  self,
  wanted: [(T, Name)],
  i: Int,
) -> Bool {
  wanted.get(i) is some(row)
    and @second.group_index(row.0) is some(group)
    and @keeps_nobody_in(@second, group)
    and every j in 0..i { not @second.together(wanted[j].0, row.0) }
}

// The wanted rows that aren't ignored.
pub spec fn Plan.deciding_rows<T: Key + Copy + Owned, Name: Key + Copy>(
  self,
  wanted: [(T, Name)],
) -> [(T, Name)] {
  claim every i, row in wanted {
    if @decides(wanted, i) { result.has(row) }
  }

  claim every row in result {
    any i in 0..wanted.size { @decides(wanted, i) and wanted[i] == row }
  }

  range_list(0, wanted.size).filter_map(i => if @decides(wanted, i) { wanted.get(i) } else { none })
}

// Whether some wanted row has an item of this group of the second grouping.
pub spec fn Plan.has_a_row<T: Key + Copy + Owned, Name: Key + Copy>(
  self,
  wanted: [(T, Name)],
  group: Int,
) -> Bool {
  any row in wanted { @second.group_index(row.0) == group }
}

// Whether every wanted item is known, and no two groups would end up with the same name.
pub spec fn Plan.can_grant<T: Key + Copy + Owned, Name: Key + Copy>(
  self,
  rows: [(T, Name)],
  wanted: [(T, Name)],
) -> Bool {
  deciding = @deciding_rows(wanted)
  are_known = every row in wanted { @first.has(row.0) }
  are_known and every a in deciding {
    not rows.any(b => b.1 == a.1 and @stays(b.0))
      and not deciding.any(b => b.1 == a.1 and not @second.together(a.0, b.0))
  }
}

// Whether the reason really shows that the wanted names can't be given. A name that's taken is only
// a reason if no item is unknown.
pub spec fn Plan.cant_grant<T: Key + Copy + Owned, Name: Key + Copy>(
  self,
  rows: [(T, Name)],
  wanted: [(T, Name)],
  reason: CantName<T>,
) -> Bool {
  deciding = @deciding_rows(wanted)
  are_known = every row in wanted { @first.has(row.0) }
  match reason {
    :unknown(item) => not @first.has(item) and wanted.any(row => row.0 == item)
    :taken(a, b) => are_known and not @second.together(a, b) and any row in deciding {
      row.0 == a and (deciding.has((b, row.1)) or (@stays(b) and rows.has((b, row.1))))
    }
  }
}
