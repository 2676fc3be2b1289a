// Examples that take one call's result into the next, or ask several things of the same groupings.
import groupings { Grouping }
import ./helpers { letters, named, refusal }

test "refining or coarsening three groupings follows the order of the one that it starts from" {
  (x, y, z) = (letters("abc de f"), letters("f edc ba"), letters("ef dc ab"))
  expect x.common_refinement(y).common_refinement(z).groups() == letters("ab c d e f").groups()
  expect z.common_refinement(y).common_refinement(x).groups() == letters("e f d c ab").groups()
  expect x.common_coarsening(y).groups() == letters("abcde f").groups()
  expect x.common_coarsening(y).common_coarsening(z).groups() == letters("abcdef").groups()
}

test "a product of a product prints and compares as any grouping does" {
  first = letters("a b").product(Grouping<Int>.of([[1, 2]])).product(letters("x"))
  second = letters("ba").product(Grouping<Int>.of([[2], [1]])).product(letters("x"))
  expect "{first}" == `[[(("a", 1), "x"), (("a", 2), "x")], [(("b", 1), "x"), (("b", 2), "x")]]`
  expect first.disputed_pairs(second) == 4 and first.fewest_moves(second) == 2
  expect first.variation_of_information(second) == 2.0
}

test "a name that one plan closes is free in the next" {
  merged = letters("ab c").plan_to(letters("abc")).names(named("ab", "north") + named("c", "south"))
  expect "{merged}" == "c moves from south to north"

  next = letters("abc").plan_to(letters("ac b"), must_stay: ["a"])
  expect "{next.names(merged.rows, ["north", "south", "east"])}" == "b moves from north to south"
}

test "when nobody moves, a wanted name is ignored, but an unknown item is still refused" {
  plan = letters("ab c").plan_to(letters("c ba"))
  rows = named("c", "south") + named("ba", "north") + named("c", "south")
  names = plan.names_with_wanted(rows, named("c", "north"))
  expect plan.moves().is_empty() and "{names}" == ""
  expect names.rows == named("ab", "north") + named("c", "south")
  expect refusal(() => plan.names_with_wanted(rows, named("z", "north")))
    == "z has a wanted name, but isn't in the groupings"
}

test "two new groups can take two closing groups' names if they're wanted, but not as spares" {
  plan = letters("abcd e f").plan_to(letters("abef c d"), must_stay: ["a"])
  rows = named("abcd", "north") + named("e", "south") + named("f", "west")
  expect "{plan.names_with_wanted(rows, named("d", "south") + named("c", "west"))}".lines() == [
    "c moves from north to west",
    "d moves from north to south",
    "e moves from south to north",
    "f moves from west to north",
  ]

  expect plan.stage(["c"]).groups() == letters("abd c e f").groups()
  expect refusal(() => plan.names_with_wanted(rows, [], ["south", "west"]))
    == "the new groups need 2 more names"
}

test "a change and a plan both show a blank item and a stray space" {
  whole = Grouping<Text>.of([["Ann", "Ann ", ""]])
  split = Grouping<Text>.of([[""], ["Ann ", "Ann"]])
  expect whole.changes_to(split).map(change => "{change}")
    == [`split: ["Ann", "Ann ", ""] -> ["Ann", "Ann "] [""]`]
  expect "{whole.plan_to(split)}" == `"" moves from Ann's group to ""'s new group`
  expect "{split.plan_to(whole)}" == `"" moves from ""'s old group to "Ann "'s group`
}
