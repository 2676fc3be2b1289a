// Examples of how moves and refusals show an item or a name.
import groupings { CantStay, Grouping, NamedMove, Plan }
import ./helpers { refusal }

const care_of = "c/o Cy\nAnn"

// Ann, Bo and this customer are all north, and the second grouping has this one alone.
fn plan_moving(customer: Str, must_stay: [Text] = []) -> Plan<Text> {
  first = Grouping<Text>.of_labels(all_north(customer))
  first.plan_to(Grouping.of([["Ann", "Bo"], ["{customer}"]]), must_stay)
}

fn all_north(customer: Str) -> List<(Text, Text)> {
  [("Ann", "north"), ("Bo", "north"), ("{customer}", "north")]
}

fn moving_cy_to(name: Str) -> Text {
  "{plan_moving("Cy").names_with_wanted(all_north("Cy"), [("Cy", "{name}")])}"
}

test "a line break in an item doesn't split its move" {
  plan = plan_moving(care_of)
  expect "{plan}" == `"c/o Cy\nAnn" moves from Ann's group to "c/o Cy\nAnn"'s new group`
  expect plan.moves().map(move => move.item) == [care_of]

  names = plan.names(all_north(care_of), ["east"])
  expect "{names}" == `"c/o Cy\nAnn" moves from north to east`
  expect names.moves == [NamedMove<Text, Text> { item: care_of, from: "north", to: "east" }]
}

test "a line break in an item doesn't split a refusal" {
  expect refusal(() => plan_moving(care_of, must_stay: ["Bo", care_of]))
    == `Bo and "c/o Cy\nAnn" can't both stay, as only the first grouping has them together`
  expect plan_moving(care_of, must_stay: ["Bo", care_of]) fails :parted("Bo", care_of)
}

test "a line break in a name doesn't split a move" {
  expect moving_cy_to("east\nwing") == `Cy moves from north to "east\nwing"`
  expect moving_cy_to("east wing") == "Cy moves from north to east wing"
}

data Address { street: Text, town: Text }

Address is Shown {
  fn text(self) -> Text { "{@street}\n{@town}" }
}

test "an item of any type is judged by its printed text" {
  ely = Address { street: "1 High St", town: "Ely" }
  rye = Address { street: "2 Low St", town: "Rye" }
  expect "{first_stays(ely, rye)}"
    == `"2 Low St\nRye" moves from "1 High St\nEly"'s group to "2 Low St\nRye"'s new group`

  expect "{first_stays(6, 7)}" == "7 moves from 6's group to 7's new group"
  expect "{first_stays<(Text, Int)>(("c", 0), ("a\nb", 1))}"
    == `("a\nb", 1) moves from ("c", 0)'s group to ("a\nb", 1)'s new group`
}

fn first_stays<T: Key + Copy + Owned>(first: T, second: T) -> Plan<T> {
  items: List<T> = [first, second]
  Grouping.one_group(items).plan_to(Grouping.singletons(items), items[..1])
}

test "a line break that a grouping leaves as it is gets an escape too" {
  expect moving_cy_to("a\u{85}b\u{2028}c\u{2029}d")
    == `Cy moves from north to "a\u{85}b\u{2028}c\u{2029}d"`
}

test "a name can't pass for the quoted form of another" {
  expect moving_cy_to(`"east\nwing"`) == `Cy moves from north to "\"east\\nwing\""`
  expect moving_cy_to(`east\nwing`) == `Cy moves from north to east\nwing`
}

test "a refusal shows a blank item" {
  (ours, theirs) = (Grouping<Text>.of([["Ann", "Bo"]]), Grouping<Text>.of([["Ann", "Bo", ""]]))
  expect refusal(() => ours.subdivides(theirs)) == `"" is only in the second grouping`
  expect refusal(() => Grouping<Text>.of([[""], ["Ann", ""]])) == `"" is in two groups`
}

test "a move shows a blank name" { expect moving_cy_to("") == `Cy moves from north to ""` }

test "a refusal shows a stray space" {
  expect refusal(() => empty_plan(must_stay: "Ann "))
    == `"Ann " must stay, but isn't in the groupings`
  expect empty_plan(must_stay: "Ann ") fails CantStay.unknown("Ann ")
  expect refusal(() => plan_moving("Cy").names_with_wanted(all_north("Cy"), [("Cy ", "east")]))
    == `"Cy " has a wanted name, but isn't in the groupings`
}

test "an item's own quotes are only escaped if it begins with one" {
  expect refusal(() => empty_plan(must_stay: `"Ann "`))
    == `"\"Ann \"" must stay, but isn't in the groupings`

  item = each("O'Brien", "Zoë", `Jo "JJ" Lee`)
  expect refusal(() => empty_plan(must_stay: item))
    == "{item} must stay, but isn't in the groupings"
}

// A plan from [Ann Bo] to itself.
fn empty_plan(must_stay: Str) -> Plan<Text> {
  grouping = Grouping<Text>.of([["Ann", "Bo"]])
  grouping.plan_to(grouping, ["{must_stay}"])
}
