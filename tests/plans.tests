// Examples of plans, as a user sees them.
import groupings { CantStay, CarriedOn, Grouping, Move, Plan }
import ./helpers { letters }

fn carried_on(plan: Plan<Text>) -> List<(Size, Size)> {
  plan.carried_on().map(group => (group.first, group.second))
}

fn moves(plan: Plan<Text>) -> List<(Text, Size, Size)> {
  plan.moves().map(move => (move.item, move.from, move.to))
}

test "a plan says who moves where, by each grouping's own indexes" {
  first = Grouping<Text>.of([["Ann", "Bo", "Cy"], ["Di", "Ed"]])
  plan = first.plan_to(Grouping.of([["Ed", "Di", "Cy"], ["Bo", "Ann"]]))
  expect plan.carried_on() == [CarriedOn { first: 0, second: 1 }, CarriedOn { first: 1, second: 0 }]
  expect plan.closed_groups().is_empty() and plan.new_groups().is_empty()
  expect plan.moves() == [Move { item: "Cy", from: 0, to: 0 }]
  expect "{plan}" == "Cy moves from Ann's group to Di's group"
}

test "a plan doesn't always keep the largest overlap in place" {
  plan = letters("abcde fg").plan_to(letters("abcfg de"))
  expect moves(plan) == [("a", 0, 0), ("b", 0, 0), ("c", 0, 0)]
  expect carried_on(plan) == [(0, 1), (1, 0)]
  expect plan.closed_groups().is_empty() and plan.new_groups().is_empty()
  expect "{plan}".lines() == [
    "a moves from d's group to f's group",
    "b moves from d's group to f's group",
    "c moves from d's group to f's group",
  ]
}

test "a split makes a new group, and a merge closes one" {
  split = letters("ab").plan_to(letters("a b"))
  expect split.moves().size == 1 and split.new_groups() == [split.moves()[0].to]

  plan = letters("abcdefg hij kl").plan_to(letters("e gd abcf hijkl"))
  expect carried_on(plan) == [(0, 2), (1, 3)]
  expect plan.closed_groups() == [2] and plan.new_groups() == [1, 0]
  expect "{plan}".lines() == [
    "d moves from a's group to d's new group",
    "e moves from a's group to e's new group",
    "g moves from a's group to d's new group",
    "k moves from k's old group to h's group",
    "l moves from k's old group to h's group",
  ]
}

test "nobody moves between equal groupings" {
  plan = letters("ab c").plan_to(letters("c ba"))
  expect plan.moves().is_empty() and carried_on(plan) == [(0, 1), (1, 0)]

  empty = letters("").plan_to(letters(""))
  expect empty.moves().is_empty() and empty.carried_on().is_empty() and "{empty}" == ""
  expect empty.closed_groups().is_empty() and empty.new_groups().is_empty()
}

test "there's no plan between groupings of different items" {
  expect letters("ab").plan_to(letters("a")) fails :only_in_first("b")
  expect letters("a").plan_to(letters("ab")) fails :only_in_second("b")
}

test "plans are equal if their groupings are, and the same items move" {
  plan = letters("abc").plan_to(letters("ab c"))
  expect plan == letters("cba").plan_to(letters("c ba"))
  expect plan != letters("abc").plan_to(letters("ac b"))
  expect letters("ab cd e").plan_to(letters("abe cd"))
    != letters("ab cd e").plan_to(letters("ab cde"))
  expect letters("abe cd").plan_to(letters("ab cd e"))
    != letters("ab cde").plan_to(letters("ab cd e"))
}

test "an item that must stay can make a plan longer" {
  plan = letters("abcde fg").plan_to(letters("abcfg de"), must_stay: ["a"])
  expect moves(plan) == [("d", 0, 1), ("e", 0, 1), ("f", 1, 0), ("g", 1, 0)]
  expect "{plan.moves()[0]}" == "d moves from the first's group 0 to the second's group 1"
  expect carried_on(plan) == [(0, 0)]
  expect plan.closed_groups() == [1] and plan.new_groups() == [1]
}

test "with no tie, listing items that stay anyway changes nothing, and a repeat counts once" {
  (first, second) = (letters("abcde fg"), letters("abcfg de"))
  expect first.plan_to(second, ["d", "f", "d"]) == first.plan_to(second)
}

test "an item that must stay settles a tie" {
  (first, second) = (letters("ab"), letters("a b"))
  expect moves(first.plan_to(second, ["b"])) == [("a", 0, 0)]
  expect moves(first.plan_to(second, ["a"])) == [("b", 0, 1)]
  expect first.plan_to(second, ["b"]) != first.plan_to(second, ["a"])
}

test "with a tie, listing an item that stays anyway can change who moves" {
  (first, second) = (letters("a bc def"), letters("ad bcef"))
  expect first.plan_to(second).moves().map(move => move.item) == ["a", "e", "f"]
  expect first.plan_to(second, ["c"]).moves().map(move => move.item) == ["d", "e", "f"]
  expect first.plan_to(second, ["b", "c", "d"]) == first.plan_to(second)
}

test "two items that can't both stay are named" {
  (first, second) = (letters("abcde fg"), letters("abcfg de"))
  expect first.plan_to(second, ["a", "d"]) fails CantStay.parted("a", "d")
  expect first.plan_to(second, ["a", "f"]) fails CantStay.joined("a", "f")
  expect "{CantStay.parted(1, 2)}"
    == "1 and 2 can't both stay, as only the first grouping has them together"
  expect "{CantStay.joined(1, 2)}"
    == "1 and 2 can't both stay, as only the second grouping has them together"
}

test "an unknown item that must stay is refused before a pair, and after different items" {
  (first, second) = (letters("abcde fg"), letters("abcfg de"))
  expect first.plan_to(second, ["a", "d", "z"]) fails CantStay.unknown("z")
  expect letters("ab").plan_to(letters("a"), ["z"]) fails :only_in_first("b")
  expect "{CantStay.unknown(9)}" == "9 must stay, but isn't in the groupings"
}

test "a stage has just the listed items moved" {
  second = letters("abcfg de")
  stage = letters("abcde fg").plan_to(second).stage(["a"])
  expect stage.groups() == letters("afg bcde").groups() and stage.fewest_moves(second) == 2
}

test "a new group starts with its first item, and a closing one lasts until its last leaves" {
  (first, second) = (letters("abcde fg"), letters("abcfg de"))
  (moved, expected) = each(
    ("", "abcde fg"),
    ("d", "abce d fg"),
    ("edf", "abcf de g"),
    ("fgbz", "abcdefg"),
    ("abcdefg", "abcfg de"),
  )

  stage = first.plan_to(second, ["a"]).stage(letters(moved).items())
  expect stage.groups() == letters(expected).groups() and stage.items() == first.items()
}
