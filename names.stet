// Carries a team's own group names through a plan. Neither the groupings nor the plan keep them.

part of groupings

// Each item's name after a plan, and the plan's moves. Both are in the first grouping's order.
pub data Names<T: Owned, Name> { rows: List<(T, Name)>, moves: List<NamedMove<T, Name>> }

// An item that moves, with its old name and its new one.
pub data NamedMove<T: Owned, Name> { item: T, from: Name, to: Name }

NamedMove<T: Shown, Name: Shown> is Shown {
  fn text(self) -> Text { "{@item} moves from {@from} to {@to}" }
}

// Why some rows don't describe a plan's first grouping. Two items that are `parted` are together
// there and have different names, and two that are `joined` are apart there and have the same name.
pub type WrongRows<T: Owned> = unknown(T) | missing(T) | two_names(T) | parted(T, T) | joined(T, T)

WrongRows<T: Shown> is Shown {
  fn text(self) -> Text {
    match self {
      :unknown(item) => "{item} has a row, but isn't in the first grouping"
      :missing(item) => "{item} has no row"
      :two_names(item) => "{item} has two names"
      :parted(a, b) => "{a} and {b} have different names, but are together in the first grouping"
      :joined(a, b) => "{a} and {b} have the same name, but are apart in the first grouping"
    }
  }
}

// The new groups need this many more spare names.
pub data TooFewNames { missing: Int }

TooFewNames is Shown {
  fn text(self) -> Text {
    "the new groups need {@missing.with_noun("more name", "more names")}"
  }
}

// Names the groups after this plan, given rows of an item and its name in the first grouping, in
// any order. A group that carries on keeps its name. New groups take the spare names in order,
// skipping any that's already taken or that the rows use, even for a group that closes.
pub fn Plan.names<T: Key + Copy + Owned, Name: Key + Copy>(
  self,
  rows: [(T, Name)],
  spare_names: [Name] = [],
) -> Names<T, Name> fails WrongRows<T> | TooFewNames {
  // A place's name is at its position here, since the first grouping's groups come first.
  var names = @first.group_names(rows)
  for name in spare_names {
    if names.size == @places.count() { break }
    names.add(name)
  }

  if names.size < @places.count() { fail TooFewNames { missing: @places.count() - names.size } }

  Names {
    rows: List.filled_by(@first.size(), at => {
      (copy @first.members.key_at(at), copy names.key_at(@places.ends_in[at]))
    }),
    moves: @moving_positions().map(at => NamedMove {
      item: @first.members.key_at(at),
      from: names.key_at(@first.numbering.group_at[at]),
      to: names.key_at(@places.ends_in[at]),
    }),
  }
}

// Returns the groups' names in order, if the rows describe this grouping.
fn Grouping.group_names<T: Key + Copy + Owned, Name: Key + Copy>(
  self,
  rows: [(T, Name)],
) -> Set<Name> fails WrongRows<T> {
  var row_at: List<Size?> = List.filled(@size(), none)
  for row, (item, name) in rows {
    at = @members.position(item) else fail :unknown(item)
    if row_at[at] is some(earlier) and rows[earlier].1 != name { fail :two_names(item) }
    row_at[at] = row
  }

  // Each group is named by its first item, and the rest have to agree.
  var names = Set<Name>()
  for at, group in @numbering.group_at {
    row = row_at[at] else fail :missing(@members.key_at(at))
    name = rows[row].1
    if group < names.size {
      if names.key_at(group) != name { fail :parted(@first_item_of(group), @members.key_at(at)) }
    } else if not names.add(name) and names.position(name) is some(earlier) {
      fail :joined(@first_item_of(earlier), @members.key_at(at))
    }
  }

  names
}

fn Grouping.first_item_of(self, group: Size) -> T { @members.key_at(@numbering.firsts[group]) }
