// Examples of new groups that take the names wanted for them.
import groupings { CantName, Grouping, Names, Plan, TooFewNames, WrongRows }
import ./helpers { letters, named }

fn split_plan(must_stay: [Text] = []) -> Plan<Text> {
  letters("abcdef gh").plan_to(letters("abc de f gh"), must_stay)
}

fn our_table() -> List<(Text, Text)> { named("abcdef", "north") + named("gh", "south") }

fn their_table() -> List<(Text, Text)> {
  named("abc", "retail") + named("de", "online") + named("f", "export") + named("gh", "trade")
}

fn wanting(wanted: [(Text, Text)], spare_names: [Text] = []) -> Names<Text, Text> {
  split_plan().names_with_wanted(our_table(), wanted, spare_names)
}

// The rows afterwards, if the two new groups take these names.
fn new_groups_named(de: Str, f: Str) -> List<(Text, Text)> {
  named("abc", "north") + named("de", de) + named("f", f) + named("gh", "south")
}

test "a new group takes the name that's wanted for any of its items" {
  names = wanting([("f", "export"), ("e", "online")])
  expect names.rows == new_groups_named("online", "export")
  expect "{names}".lines() == [
    "d moves from north to online",
    "e moves from north to online",
    "f moves from north to export",
  ]
}

test "the other team's whole table only names the new groups" {
  expect wanting(their_table()) == wanting([("f", "export"), ("e", "online")])
}

test "only the new groups that are left take spare names" {
  expect wanting([("f", "export")], ["east", "west"]).rows == new_groups_named("east", "export")
  expect wanting([("d", "online")], ["east", "west"]).rows == new_groups_named("online", "east")
}

test "only the new groups that are left count as missing a name" {
  expect wanting([("f", "export")]) fails TooFewNames { missing: 1 }
  expect wanting([("a", "retail")]) fails TooFewNames { missing: 2 }
}

test "a group's first wanted row wins" {
  expect wanting([("e", "web"), ("d", "online"), ("e", "shop"), ("f", "export")]).rows
    == new_groups_named("web", "export")
}

test "an unknown item is refused after wrong rows, and before too few names" {
  expect wanting([("z", "online")]) fails CantName.unknown("z")
  expect wanting(their_table() + named("z", "online")) fails CantName.unknown("z")
  expect split_plan()
    .names_with_wanted(our_table()[..7], [("z", "online")]) fails WrongRows.missing("h")
}

test "the items that must stay decide which groups are new" {
  names = split_plan(must_stay: ["d"]).names_with_wanted(our_table(), their_table())
  expect names.moves.map(move => move.item) == ["a", "b", "c", "f"]
  expect names.rows
    == named("abc", "retail") + named("de", "north") + named("f", "export") + named("gh", "south")
}

test "a new group can't have the name of one that carries on" {
  spare_names: List<Text> = each([], ["east", "west"])
  expect wanting([("e", "north")], spare_names) fails CantName.taken("e", "a")
  expect wanting([("f", "south")], spare_names) fails CantName.taken("f", "g")

  // Renaming a group that carries on is ignored, so it doesn't free the name.
  expect wanting([("g", "trade"), ("f", "south")], spare_names) fails CantName.taken("f", "g")
}

test "a tie can get a whole table refused, and there are two ways out" {
  (ours, theirs) = (named("ab", "north"), named("a", "east") + named("b", "north"))
  plan = letters("ab").plan_to(letters("a b"))
  expect plan.names_with_wanted(ours, theirs, ["west"]) fails CantName.taken("b", "a")
  expect letters("ba").plan_to(letters("a b")).names_with_wanted(ours, theirs).rows
    == theirs.reversed()

  expect plan.names_with_wanted(ours, named("a", "east"), ["west"]).rows
    == named("a", "north") + named("b", "west")
  expect letters("ab").plan_to(letters("a b"), ["b"]).names_with_wanted(ours, theirs).rows == theirs
}

test "two new groups can't have the same name" {
  expect wanting([("e", "online"), ("f", "online")], ["east"]) fails CantName.taken("f", "e")
}

test "an unknown item is refused before a name that's taken" {
  expect wanting([("e", "north"), ("z", "online")]) fails CantName.unknown("z")
}

test "a row that's ignored neither takes a name nor clashes with one" {
  wanted: List<(Text, Text)> = [("a", "online"), ("d", "online"), ("e", "south"), ("e", "east")]
  expect wanting(wanted, ["east"]).rows == new_groups_named("online", "east")
}

test "a spare name is skipped if a group takes it as its wanted name, even a later group" {
  expect wanting([("f", "east")], ["east", "west"]).rows == new_groups_named("west", "east")
  expect wanting([("f", "east")], ["east"]) fails TooFewNames { missing: 1 }
}

test "one new group can have the name of a group that closes" {
  plan = letters("abcde f").plan_to(letters("abcf d e"))
  rows = named("abcde", "north") + named("f", "south")
  expect "{plan.names_with_wanted(rows, [("e", "south")], ["south", "east"])}".lines()
    == ["d moves from north to east", "e moves from north to south", "f moves from south to north"]

  expect plan.names_with_wanted(rows, named("de", "south")) fails CantName.taken("e", "d")
}

test "a refusal of wanted names says what's wrong" {
  expect "{CantName.unknown(9)}" == "9 has a wanted name, but isn't in the groupings"
  expect "{CantName.taken(1, 2)}" == "the name wanted for 1 is taken by the group that 2 ends up in"
}

test "a wanted name may be borrowed, or be none" {
  plan = Grouping.one_group([1, 2]).plan_to(Grouping.singletons([1, 2]), [1])

  line = "north,east"
  borrowed: List<(Int, Str)> = [(1, line[..5]), (2, line[..5])]
  expect plan.names_with_wanted(borrowed, [(2, line[6..])]).moves.map(move => move.to) == ["east"]

  optional: List<(Int, Int?)> = [(1, 7), (2, 7)]
  expect plan.names_with_wanted(optional, [(2, none), (2, 8)], [9]).rows == [(1, 7), (2, none)]
}

// This wouldn't compile if `names` could fail in a new way.
test "a caller of names still has just two failures to handle" {
  plan = split_plan()
  _ = plan.names(our_table()) catch e {
    expect match e {
      WrongRows(_) => false
      TooFewNames { missing } => missing == 2
    }

    return
  }

  panic("two names are missing")
}
