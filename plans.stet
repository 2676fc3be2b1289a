// Who has to move where, to turn one grouping into another.

part of groupings

// A shortest way to turn the first grouping into the second. It refers to a group by its index in
// `first.groups()` or `second.groups()`, and its lists follow the first's order.
pub type Plan<T: Key + Copy + Owned> {
  pub readonly first: Grouping<T>,
  pub readonly second: Grouping<T>,
  places: Places,
}
  claim @first.has_same_items(@second) and @places.start_from(@first.numbering)
  // Two items end up in the same place exactly when the second grouping has them together.
  claim every i, here in @places.ends_in {
    every j, there in @places.ends_in {
      (here == there) == @second.together(@first.members.key_at(i), @first.members.key_at(j))
    }
  }
  // Nobody moves from a closing group to a new one, so a new group can take a closing one's name.
  claim @places.only_branch_from_lasting(@first.numbering)

// A group of the first grouping, and the group of the second that it carries on as.
pub data CarriedOn { first: Size, second: Size }

// An item leaves a group of the first grouping, and joins a group of the second.
pub data Move<T: Owned> { item: T, from: Size, to: Size }

Move<T: Shown> is Shown {
  fn text(self) -> Text {
    "{shown(@item)} moves from the first's group {@from} to the second's group {@to}"
  }
}

// Why no plan leaves all the listed items in place. Two that are `parted` are together in the first
// grouping and apart in the second, and two that are `joined` are the other way around.
pub type CantStay<T: Owned> = unknown(T) | parted(T, T) | joined(T, T)

CantStay<T: Shown> is Shown {
  fn text(self) -> Text {
    match self {
      :unknown(item) => "{shown(item)} must stay, but isn't in the groupings"
      :parted(a, b) =>
        "{shown(a)} and {shown(b)} can't both stay, as only the first grouping has them together"
      :joined(a, b) =>
        "{shown(a)} and {shown(b)} can't both stay, as only the second grouping has them together"
    }
  }
}

// Plans the fewest moves that turn this grouping into `other`, without moving any item that's in
// `must_stay`. A repeat in that list counts once.
pub fn Grouping.plan_to(self, other: Grouping<T>, must_stay: [T] = []) -> Plan<T>
    fails DifferentItems<T> | CantStay<T> {
  claim fails DifferentItems(_) == not @has_same_items(other)
  claim if fails DifferentItems(difference) { @differs_by(other, difference) }
  claim if fails CantStay(reason) { @cant_keep(other, must_stay, reason) }
  claim if succeeds {
    identical(result.first, self) and identical(result.second, other)
  }

  claim if succeeds {
    every item in must_stay { result.stays(item) }
  }

  // No plan that leaves those items in place is shorter.
  claim if succeeds {
    every staying: List<T> {
      if @agrees_on(other, staying) and every item in must_stay { staying.has(item) } {
        @count_outside(staying) >= result.move_count()
      }
    }
  }

  theirs = @align(other)

  var pinned = List<Size>()
  for done, item in must_stay {
    invariant pinned.size == done
      and every i, at in pinned { @members.position(must_stay[i]) == at }

    pinned.push(@members.position(item) else fail CantStay.unknown(item))
  }

  if matching.disputed_pins(@numbering, theirs, pinned) is some((i, j)) {
    (a, b) = (copy @members.key_at(i), copy @members.key_at(j))
    fail if @numbering.together(i, j) { CantStay.parted(a, b) } else { CantStay.joined(a, b) }
  }

  stays = matching.most_staying(@numbering, theirs, pinned)
  plan = Plan { first: self, second: other, places: Places.of(@numbering, theirs, stays) }

  spec items = @items()
  spec kept = items.map(item => plan.stays(item))
  prove every at, mark in stays {
    if mark { kept[at] }
  }

  prove plan.move_count() == @size() - kept.count(mark => mark)
  prove stays.count(mark => mark) <= kept.count(mark => mark)
  prove every staying: List<T> {
    if @agrees_on(other, staying) and every item in must_stay { staying.has(item) } {
      @count_outside(staying) >= @size() - stays.count(mark => mark)
    }
  } by {
    spec marks = items.map(item => staying.has(item))
    agreeing_items_can_stay(self, other, theirs, staying, marks)
    prove matching.has_marked(marks, pinned)
    prove @count_outside(staying) == @size() - marks.count(mark => mark)
  }

  plan
}

// The groups that some item stays in. No two carry on as the same group.
pub fn Plan.carried_on(self) -> List<CarriedOn> {
  claim result.all_distinct(group => group.first) and result.all_distinct(group => group.second)
  claim every item: T {
    @stays(item) == any group in result {
      @first.group_index(item) == group.first and @second.group_index(item) == group.second
    }
  }

  claim every group in result {
    any item: T {
      @first.group_index(item) == group.first and @second.group_index(item) == group.second
    }
  }

  lasting = numbers_below(@first.group_count()).filter(place => @places.lasts(place))
  groups = lasting.map(place => CarriedOn {
    first: place,
    second: @second_group_at(@places.anchors[place]),
  })

  prove every item: T {
    if @stays(item) and @first.group_index(item) is some(place) {
      lasting.has(place)
        and @second.group_index(item)
          == @second.group_index(@first.members.key_at(@places.anchors[place]))
    }
  }

  groups
}

// The groups of the first grouping that every item leaves.
pub fn Plan.closed_groups(self) -> List<Size> {
  claim result.all_distinct(group => group)
  claim every group: Size { result.has(group) == @keeps_nobody_in(@first, group) }

  numbers_below(@first.group_count()).filter(place => not @places.lasts(place))
}

// The groups of the second grouping that none carries on as, in the order in which moves first
// reach them.
pub fn Plan.new_groups(self) -> List<Size> {
  claim result.all_distinct(group => group)
  claim every group: Size { result.has(group) == @keeps_nobody_in(@second, group) }

  groups = @places.new_anchors().map(at => @second_group_at(at))
  prove every group: Size {
    if @keeps_nobody_in(@second, group) { groups.has(group) }
  } by {
    spec item = @second.members.key_at(@second.numbering.firsts[group])
    prove @second.group_index(item) == group and @first.has(item)
    spec place = @places.ends_in[@first.members.position(item) else 0]
    prove @second.group_index(@first.members.key_at(@places.anchors[place])) == group
    prove not @stays(@first.members.key_at(@places.anchors[place]))
    prove @places.new_index(place) is some(new) and groups[new] == group
  }

  groups
}

// One move for each item that doesn't stay.
pub fn Plan.moves(self) -> List<Move<T>> {
  claim result.map(move => move.item) == @first.items().filter(item => not @stays(item))
  claim result.size == @move_count()
  claim every move in result {
    @first.group_index(move.item) == move.from and @second.group_index(move.item) == move.to
  }

  @moving_positions().map(at => Move {
    item: @first.members.key_at(at),
    from: @first.numbering.group_at[at],
    to: @second_group_at(at),
  })
}

// The grouping as it stands once just these items have moved, in the first grouping's order. A
// listed item that has no move, or that the groupings don't have, is ignored.
pub fn Plan.stage(self, moved: [T]) -> Grouping<T> {
  claim result.has_same_items(@first) and result.items() == @first.items()
  claim every a: T {
    every b: T {
      result.together(a, b) == match (moved.has(a), moved.has(b)) {
        (false, false) => @first.together(a, b)
        (true, true) => @second.together(a, b)
        (true, false) => @joins_group_of(a, b)
        (false, true) => @joins_group_of(b, a)
      }
    }
  }

  // Once every item that has a move has made it, this is the second grouping.
  claim if every item: T { not @first.has(item) or @stays(item) or moved.has(item) } {
    result.is_within(@second) and @second.is_within(result)
  }

  var place_at = copy @first.numbering.group_at
  for done, item in moved {
    invariant place_at.size == @first.size() and every at, place in place_at {
      place
        == if moved[..done].has(@first.members.key_at(at)) {
          @places.ends_in[at]
        } else {
          @first.numbering.group_at[at]
        }
    }

    if @first.members.position(item) is some(at) { place_at[at] = @places.ends_in[at] }
  }

  Grouping { members: @first.members, numbering: Numbering.of(place_at) }
}

// Prints a line for each move, such as "Cy moves from Ann's group to Di's group".
Plan<T: Shown> is Shown {
  fn text(self) -> Text {
    var lines = ""
    for at in @moving_positions() {
      if not lines.is_empty() { lines.add("\n") }
      (from, to) = (@first.numbering.group_at[at], @places.ends_in[at])
      item = shown(@first.members.key_at(at))
      lines.add("{item} moves from {@describe(from)} to {@describe(to)}")
    }

    lines
  }
}

// Two plans are equal if their groupings are, and the same items move.
Plan<T> is Equal {
  fn equals(self, other: Self) -> Bool {
    @first == other.first
      and @second == other.second
      and Set.of(@moves().map(move => move.item)) == Set.of(other.moves().map(move => move.item))
  }
}

// Groups have no names, so each is called after one item. In a group that carries on, that's an
// item that stays, so the words are true at every stage.
fn Plan.describe<T: Key + Copy + Owned + Shown>(self, place: Size) -> Text {
  item = shown(@first.members.key_at(@places.anchors[place]))
  if @places.is_new(place) { return "{item}'s new group" }
  if @places.lasts(place) { "{item}'s group" } else { "{item}'s old group" }
}

// The positions in the first grouping of the items that move.
fn Plan.moving_positions(self) -> List<Size> {
  spec moving = @first.items().filter(item => not @stays(item))
  claim result.size == moving.size and every i, at in result {
    at < @first.size() and @first.members.key_at(at) == moving[i]
  }

  proof lists_the_moves(self, numbers_below(@first.size()), @first.size())
  numbers_below(@first.size()).filter(at => @places.ends_in[at] != @first.numbering.group_at[at])
}

// The second grouping's group for the item at this position in the first.
fn Plan.second_group_at(self, at: Size) -> Size {
  @second.group_index(@first.members.key_at(at)) else panic("both groupings have the same items")
}

fn numbers_below(end: Size) -> List<Size> {
  claim result.size == end
    and every number in 0..end { result[number] == number and result.has(number) }

  List.filled_by(end, number => Size(number))
}

// Whether the plan has this item, and leaves it where it is.
pub spec fn Plan.stays(self, item: T) -> Bool {
  @first.members.position(item) is some(at)
    and @places.ends_in.get(at) == @first.numbering.group_at.get(at)
}

pub spec fn Plan.move_count(self) -> Int { @first.items().count(item => not @stays(item)) }

// Whether `side` has a group with this index, and none of its items stays.
pub spec fn Plan.keeps_nobody_in(self, side: Grouping<T>, group: Int) -> Bool {
  0 <= group < side.group_count() and every item: T {
    if side.group_index(item) == group { not @stays(item) }
  }
}

// Whether `item` ends up in the group that `host` starts in, as some item that stays there shows.
pub spec fn Plan.joins_group_of(self, item: T, host: T) -> Bool {
  any stayer: T {
    @stays(stayer) and @second.together(item, stayer) and @first.together(host, stayer)
  }
}

// Whether the reason really shows that these items can't all stay. A pair is only a reason if no
// item is unknown.
pub spec fn Grouping.cant_keep(self, other: Grouping<T>, items: [T], reason: CantStay<T>) -> Bool {
  are_known = every item in items { @has(item) }
  match reason {
    :unknown(item) => items.has(item) and not @has(item)
    :parted(a, b) =>
      are_known and items.has(a) and items.has(b) and @together(a, b) and not other.together(a, b)
    :joined(a, b) =>
      are_known and items.has(a) and items.has(b) and other.together(a, b) and not @together(a, b)
  }
}
