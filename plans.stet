// Who has to move where, to turn one grouping into another.

part of groupings

// A shortest way to turn the first grouping into the second. It refers to a group by its index in
// `first.groups()` or `second.groups()`, and its lists follow the first's order.
pub type Plan<T: Key + Copy + Owned> {
  pub readonly first: Grouping<T>,
  pub readonly second: Grouping<T>,
  places: Places,
}

// A group of the first grouping, and the group of the second that it carries on as.
pub data CarriedOn { first: Size, second: Size }

// An item leaves a group of the first grouping, and joins a group of the second.
pub data Move<T: Owned> { item: T, from: Size, to: Size }

// Why no plan leaves all the listed items in place. Two that are `parted` are together in the first
// grouping and apart in the second, and two that are `joined` are the other way around.
pub type CantStay<T: Owned> = unknown(T) | parted(T, T) | joined(T, T)

CantStay<T: Shown> is Shown {
  fn text(self) -> Text {
    match self {
      :unknown(item) => "{item} must stay, but isn't in the groupings"
      :parted(a, b) => "{a} and {b} can't both stay, as only the first grouping has them together"
      :joined(a, b) => "{a} and {b} can't both stay, as only the second grouping has them together"
    }
  }
}

// Plans the fewest moves that turn this grouping into `other`, without moving any item that's in
// `must_stay`. A repeat in that list counts once.
pub fn Grouping.plan_to(self, other: Grouping<T>, must_stay: [T] = []) -> Plan<T>
    fails DifferentItems<T> | CantStay<T> {
  theirs = @align(other)

  var pinned = List<Size>()
  for item in must_stay {
    pinned.push(@members.position(item) else fail CantStay.unknown(item))
  }

  if matching.disputed_pins(@numbering, theirs, pinned) is some((i, j)) {
    (a, b) = (copy @members.key_at(i), copy @members.key_at(j))
    fail if @numbering.together(i, j) { CantStay.parted(a, b) } else { CantStay.joined(a, b) }
  }

  stays = matching.most_staying(@numbering, theirs, pinned)
  Plan { first: self, second: other, places: Places.of(@numbering, theirs, stays) }
}

// The groups that some item stays in. No two carry on as the same group.
pub fn Plan.carried_on(self) -> List<CarriedOn> {
  numbers_below(@first.group_count())
    .filter(place => @places.lasts(place))
    .map(place => CarriedOn { first: place, second: @second_group_at(@places.anchors[place]) })
}

// The groups of the first grouping that every item leaves.
pub fn Plan.closed_groups(self) -> List<Size> {
  numbers_below(@first.group_count()).filter(place => not @places.lasts(place))
}

// The groups of the second grouping that none carries on as, in the order in which moves first
// reach them.
pub fn Plan.new_groups(self) -> List<Size> {
  @places.anchors[@first.group_count()..].map(at => @second_group_at(at))
}

// One move for each item that doesn't stay.
pub fn Plan.moves(self) -> List<Move<T>> {
  @moving_positions().map(at => Move {
    item: @first.members.key_at(at),
    from: @first.numbering.group_at[at],
    to: @second_group_at(at),
  })
}

// The grouping as it stands once just these items have moved, in the first grouping's order. A
// listed item that has no move, or that the groupings don't have, is ignored.
pub fn Plan.stage(self, moved: [T]) -> Grouping<T> {
  var place_at = copy @first.numbering.group_at
  for item in moved {
    if @first.members.position(item) is some(at) { place_at[at] = @places.ends_in[at] }
  }

  Grouping { members: @first.members, numbering: Numbering.of(place_at) }
}

// Prints a line for each move, such as "Cy moves from Ann's group to Di's group".
Plan<T: Shown> is Shown {
  fn text(self) -> Text {
    lines = @moving_positions().map(at => {
      (from, to) = (@first.numbering.group_at[at], @places.ends_in[at])
      "{@first.members.key_at(at)} moves from {@describe(from)} to {@describe(to)}"
    })

    lines.join("\n")
  }
}

// Two plans are equal if their groupings are, and the same items move.
Plan<T> is Equal {
  fn equals(self, other: Self) -> Bool {
    @first == other.first
      and @second == other.second
      and Set.of(@moves().map(move => move.item)) == Set.of(other.moves().map(move => move.item))
  }
}

// Groups have no names, so each is called after one item. In a group that carries on, that's an
// item that stays, so the words are true at every stage.
fn Plan.describe<T: Key + Copy + Owned + Shown>(self, place: Size) -> Text {
  item = @first.members.key_at(@places.anchors[place])
  if place >= @first.group_count() { return "{item}'s new group" }
  if @places.lasts(place) { "{item}'s group" } else { "{item}'s old group" }
}

// The positions in the first grouping of the items that move.
fn Plan.moving_positions(self) -> List<Size> {
  numbers_below(@first.size()).filter(at => @places.ends_in[at] != @first.numbering.group_at[at])
}

// The second grouping's group for the item at this position in the first.
fn Plan.second_group_at(self, at: Size) -> Size {
  @second.group_index(@first.members.key_at(at)) else panic("both groupings have the same items")
}

fn numbers_below(end: Size) -> List<Size> { List.filled_by(end, number => Size(number)) }
