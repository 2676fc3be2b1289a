// Carries a team's own group names through a plan. Neither the groupings nor the plan keep them.

part of groupings

// Each item's name after a plan, and the plan's moves. Both are in the first grouping's order.
pub data Names<T: Owned, Name> { rows: List<(T, Name)>, moves: List<NamedMove<T, Name>> }

// Prints a line for each move, as the plan does.
Names<T: Shown, Name: Shown> is Shown {
  fn text(self) -> Text { @moves.map(move => "{move}").join("\n") }
}

// An item that moves, with its old name and its new one.
pub data NamedMove<T: Owned, Name> { item: T, from: Name, to: Name }

NamedMove<T: Shown, Name: Shown> is Shown {
  fn text(self) -> Text { "{shown(@item)} moves from {shown(@from)} to {shown(@to)}" }
}

// Why some rows don't describe a plan's first grouping. Two items that are `parted` are together
// there and have different names, and two that are `joined` are apart there and have the same name.
pub type WrongRows<T: Owned> = unknown(T) | missing(T) | two_names(T) | parted(T, T) | joined(T, T)

WrongRows<T: Shown> is Shown {
  fn text(self) -> Text {
    match self {
      :unknown(item) => "{shown(item)} has a row, but isn't in the first grouping"
      :missing(item) => "{shown(item)} has no row"
      :two_names(item) => "{shown(item)} has two names"
      :parted(a, b) =>
        "{shown(a)} and {shown(b)} have different names, but are together in the first grouping"
      :joined(a, b) =>
        "{shown(a)} and {shown(b)} have the same name, but are apart in the first grouping"
    }
  }
}

// The new groups need this many more spare names.
pub data TooFewNames { missing: Int }

TooFewNames is Shown {
  fn text(self) -> Text {
    "the new groups need {@missing.with_noun("more name", "more names")}"
  }
}

// Names the groups after this plan, given rows of an item and its name in the first grouping, in
// any order. A group that carries on keeps its name. New groups take the spare names in order,
// skipping any that's already taken or that the rows use, even for a group that closes.
pub fn Plan.names<T: Key + Copy + Owned, Name: Key + Copy>(
  self,
  rows: [(T, Name)],
  spare_names: [Name] = [],
) -> Names<T, Name> fails WrongRows<T> | TooFewNames {
  claim if fails WrongRows(reason) { @first.is_contradicted_by(rows, reason) }
  claim fails WrongRows(_) == not @first.is_described_by(rows)

  spec usable = count_usable(spare_names, rows, spare_names.size)
  claim if succeeds { usable >= @new_groups().size }
  claim if fails TooFewNames { missing } { missing > 0 and missing == @new_groups().size - usable }

  claim if succeeds { result.rows.map(row => row.0) == @first.items() }
  claim if succeeds {
    every a in result.rows {
      every b in result.rows { (a.1 == b.1) == @second.together(a.0, b.0) }
    }
  }

  // An item's name changes exactly when it moves.
  claim if succeeds {
    every before in rows {
      every after in result.rows {
        if before.0 == after.0 { (before.1 == after.1) == @stays(after.0) }
      }
    }
  }

  claim if succeeds {
    result.moves.map(move => move.item) == @moves().map(move => move.item)
  }

  claim if succeeds {
    every move in result.moves {
      rows.has((move.item, move.from)) and result.rows.has((move.item, move.to))
    }
  }

  @names_with_wanted(rows, [], spare_names) catch CantName(_) { panic("no name is wanted") }
}

// Like `names`, but a new group takes the name in the first `wanted` row that has one of its items,
// and needs no spare name. The other wanted rows are ignored, so they can be another team's whole
// table. This is a call of its own so that callers of `names` don't have to handle `CantName`.
pub fn Plan.names_with_wanted<T: Key + Copy + Owned, Name: Key + Copy>(
  self,
  rows: [(T, Name)],
  wanted: [(T, Name)],
  spare_names: [Name] = [],
) -> Names<T, Name> fails WrongRows<T> | CantName<T> | TooFewNames {
  claim if fails WrongRows(reason) { @first.is_contradicted_by(rows, reason) }
  claim fails WrongRows(_) == not @first.is_described_by(rows)
  claim if fails CantName(reason) { @cant_grant(rows, wanted, reason) }
  claim if @first.is_described_by(rows) { fails CantName(_) == not @can_grant(rows, wanted) }

  spec usable = count_usable(spare_names, rows + @deciding_rows(wanted), spare_names.size)
  spec unnamed = @new_groups().count(group => not @has_a_row(wanted, group))
  claim if succeeds { usable >= unnamed }
  claim if fails TooFewNames { missing } { missing > 0 and missing == unnamed - usable }

  claim if succeeds {
    every i, row in wanted {
      if @decides(wanted, i) { result.rows.has(row) }
    }
  }

  // Whatever is wanted, the result has all that `names` claims of its own.
  claim if succeeds { result.rows.map(row => row.0) == @first.items() }
  claim if succeeds {
    every a in result.rows {
      every b in result.rows { (a.1 == b.1) == @second.together(a.0, b.0) }
    }
  }

  claim if succeeds {
    every before in rows {
      every after in result.rows {
        if before.0 == after.0 { (before.1 == after.1) == @stays(after.0) }
      }
    }
  }

  claim if succeeds {
    result.moves.map(move => move.item) == @moves().map(move => move.item)
  }

  claim if succeeds {
    every move in result.moves {
      rows.has((move.item, move.from)) and result.rows.has((move.item, move.to))
    }
  }

  old_names = @first.group_names(rows)
  choices = @choices(wanted)
  var naming = give_chosen(old_names, choices)
  proof naming_follows_rows(self, rows, wanted, spare_names, choices, naming)

  @refuse_clashes(naming, wanted, choices)
  naming.give_spares(spare_names)
  @apply_names(naming)
}

// Returns the groups' names in order, if the rows describe this grouping.
fn Grouping.group_names<T: Key + Copy + Owned, Name: Key + Copy>(
  self,
  rows: [(T, Name)],
) -> Set<Name> fails WrongRows<T> {
  claim if fails reason { @is_contradicted_by(rows, reason) }
  claim succeeds == @is_described_by(rows)
  claim if succeeds {
    result.size == @group_count() and every row in rows {
      @group_index(row.0) is some(group) and result.key_at(group) == row.1
    }
  }

  claim if succeeds {
    every name: Name { result.has(name) == rows.any(row => row.1 == name) }
  }

  var row_at: List<Size?> = List.filled(@size(), none)
  for row, (item, name) in rows {
    invariant row_at.size == @size() and every at, found in row_at {
      if found is some(i) { i < row and rows[i].0 == @members.key_at(at) }
    }

    invariant every i in 0..row {
      @members.position(rows[i].0) is some(at) and row_at[at] is some(j) and rows[j].1 == rows[i].1
    }

    at = @members.position(item) else fail :unknown(item)
    if row_at[at] is some(earlier) and rows[earlier].1 != name { fail :two_names(item) }
    row_at[at] = row
  }

  // Each group is named by its first item, and the rest have to agree.
  var names = Set<Name>()
  for at, group in @numbering.group_at {
    invariant names.size <= @group_count()
      and every number, first in @numbering.firsts { (number < names.size) == (first < at) }
    invariant every i in 0..at {
      row_at[i] is some(row)
        and @numbering.group_at[i] < names.size
        and names.key_at(@numbering.group_at[i]) == rows[row].1
    }

    row = row_at[at] else fail :missing(@members.key_at(at))
    name = rows[row].1
    if group < names.size {
      if names.key_at(group) != name { fail :parted(@first_item_of(group), @members.key_at(at)) }
    } else if not names.add(name) and names.position(name) is some(earlier) {
      fail :joined(@first_item_of(earlier), @members.key_at(at))
    }
  }

  names
}

fn Grouping.first_item_of(self, group: Size) -> T { @members.key_at(@numbering.firsts[group]) }

// Whether the rows have just this grouping's items, with the same name exactly when together.
pub spec fn Grouping.is_described_by<T: Key + Copy + Owned, Name: Key + Copy>(
  self,
  rows: [(T, Name)],
) -> Bool {
  has_same_items = every item: T { @has(item) == rows.any(row => row.0 == item) }
  has_same_items and every a in rows {
    every b in rows { @together(a.0, b.0) == (a.1 == b.1) }
  }
}

// Whether the reason really shows that the rows don't describe this grouping.
pub spec fn Grouping.is_contradicted_by<T: Key + Copy + Owned, Name: Key + Copy>(
  self,
  rows: [(T, Name)],
  reason: WrongRows<T>,
) -> Bool {
  match reason {
    :unknown(item) => not @has(item) and rows.any(row => row.0 == item)
    :missing(item) => @has(item) and not rows.any(row => row.0 == item)
    :two_names(item) => are_named(rows, item, item, false)
    :parted(a, b) => @together(a, b) and are_named(rows, a, b, false)
    :joined(a, b) => @has(a) and @has(b) and not @together(a, b) and are_named(rows, a, b, true)
  }
}

// Whether there's a row for each of these items, with names that are alike or not as asked.
pub spec fn are_named<T: Key + Copy + Owned, Name: Key + Copy>(
  rows: [(T, Name)],
  a: T,
  b: T,
  alike: Bool,
) -> Bool {
  any first in rows {
    any second in rows {
      first.0 == a and second.0 == b and (first.1 == second.1) == alike
    }
  }
}

// How many different names there are among the first `end` spare ones that no row uses.
pub spec fn count_usable<T: Key + Copy + Owned, Name: Key + Copy>(
  spare_names: [Name],
  rows: [(T, Name)],
  end: Int,
) -> Int {
  claim result >= 0

  name = spare_names.get(end - 1) else return 0
  is_usable = not spare_names[..end - 1].has(name) and not rows.any(row => row.1 == name)
  count_usable(spare_names, rows, end - 1) + Int(is_usable)
}
