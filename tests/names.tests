// Examples of names that are carried through a plan.
import groupings { Grouping, NamedMove, Plan, TooFewNames, WrongRows }
import ./helpers { letters, named }

fn tangle_plan(must_stay: [Text] = []) -> Plan<Text> {
  letters("abcde fg").plan_to(letters("abcfg de"), must_stay)
}

fn north_and_south() -> List<(Text, Text)> { named("gf", "south") + named("ebadc", "north") }

test "a move has its old name and its new one" {
  first = Grouping<Text>.of([["Ann", "Bo", "Cy"], ["Di", "Ed"]])
  plan = first.plan_to(Grouping.of([["Ed", "Di", "Cy"], ["Bo", "Ann"]]))
  names = plan.names([
    ("Ed", "south"),
    ("Ann", "north"),
    ("Bo", "north"),
    ("Cy", "north"),
    ("Di", "south"),
  ])

  expect names.moves == [NamedMove { item: "Cy", from: "north", to: "south" }]
  expect "{names.moves[0]}" == "Cy moves from north to south"
}

test "a group that carries on keeps its name, even if most of its items leave" {
  expect tangle_plan().names(north_and_south()).rows
    == named("abc", "south") + named("de", "north") + named("fg", "south")
}

test "a new group doesn't take the name of one that closes" {
  plan = tangle_plan(must_stay: ["a"])
  names = plan.names(north_and_south(), ["south", "east", "west"])
  expect names.rows == named("abc", "north") + named("de", "east") + named("fg", "north")
  expect "{names}".lines() == [
    "d moves from north to east",
    "e moves from north to east",
    "f moves from south to north",
    "g moves from south to north",
  ]

  expect plan.names(north_and_south(), ["south", "north"]) fails TooFewNames { missing: 1 }
}

test "a spare name that's repeated is only taken once" {
  plan = letters("abcd").plan_to(letters("d c b a"), ["a"])
  rows = named("abcd", "w")
  expect plan.names(rows, ["x", "x", "w", "y", "x", "z"]).rows.map(row => row.1)
    == ["w", "x", "y", "z"]
  expect plan.names(rows, ["x", "x", "x"]) fails TooFewNames { missing: 2 }
  expect "{TooFewNames { missing: 1 }}" == "the new groups need 1 more name"
  expect "{TooFewNames { missing: 2 }}" == "the new groups need 2 more names"
}

test "rows that don't describe the first grouping are refused, before too few names are" {
  plan = tangle_plan(must_stay: each([], ["a"]))
  rows = north_and_south()
  expect plan.names(rows[1..]) fails WrongRows.missing("g")
  expect plan.names(rows + named("g", "north")) fails WrongRows.two_names("g")
  expect plan.names(rows + named("z", "north")) fails WrongRows.unknown("z")
  expect plan.names(named("abcdefg", "north")) fails WrongRows.joined("a", "f")
  expect plan.names(rows[1..] + named("g", "east")) fails WrongRows.parted("f", "g")
}

test "a refusal of rows says what's wrong" {
  expect "{WrongRows.unknown(9)}" == "9 has a row, but isn't in the first grouping"
  expect "{WrongRows.missing(1)}" == "1 has no row"
  expect "{WrongRows.two_names(1)}" == "1 has two names"
  expect "{WrongRows.parted(1, 2)}"
    == "1 and 2 have different names, but are together in the first grouping"
  expect "{WrongRows.joined(1, 2)}"
    == "1 and 2 have the same name, but are apart in the first grouping"
}

type Region = home | abroad(Text)

test "names may be borrowed, optional or without an order, as in of_labels" {
  plan = Grouping.one_group([1, 2]).plan_to(Grouping.singletons([1, 2]), [1])

  line = "north,east"
  borrowed: List<(Int, Str)> = [(1, line[..5]), (2, line[..5])]
  expect plan.names(borrowed, [line[6..]]).moves.map(move => move.to) == ["east"]

  optional: List<(Int, Int?)> = [(1, 7), (2, 7)]
  expect plan.names(optional, [none]).rows == [(1, 7), (2, none)]

  regions: List<(Int, Region)> = [(1, :home), (2, :home)]
  expect plan.names(regions, [:home, :abroad("Peru")]).rows == [(1, :home), (2, :abroad("Peru"))]
}
