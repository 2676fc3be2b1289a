test "a grouping says which items are together" {
  pets = Grouping<Text>.of([["cat", "dog"], ["eel"]])
  expect pets.size() == 3 and pets.group_count() == 2
  expect pets.has("eel") and not pets.has("fox")
  expect pets.together("cat", "dog") and pets.together("eel", "eel")
  expect not pets.together("cat", "eel") and not pets.together("fox", "fox")
  expect pets.group_index("eel") == 1 and pets.group_index("fox") is none
  expect "{pets}" == `[["cat", "dog"], ["eel"]]`
}

test "items and groups are listed in the order that they were first given" {
  grouping = Grouping.of_labels([(7, "z"), (2, "a"), (5, "z"), (7, "z")])
  expect grouping.items() == [7, 2, 5]
  expect grouping.groups() == [[7, 5], [2]]
}

test "an item in two groups is refused" {
  expect Grouping.of([[1, 2], [3, 2]]) fails InTwoGroups { item: 2 }
  expect Grouping.of_labels([(1, "a"), (1, "b")]) fails InTwoGroups { item: 1 }
  expect "{InTwoGroups { item: 2 }}" == "2 is in two groups"
}

test "empty lists and repeats within a group add nothing" {
  expect Grouping<Int>.of([[], [1, 1, 2], []]).groups() == [[1, 2]]
  expect Grouping<Int>.of([]).groups().is_empty()
}

type Account = guest | member(Text)

test "items needn't have an order" {
  accounts = Grouping<Account>.of([[:guest, :member("ann")], [:member("bo")]])
  expect accounts.together(:member("ann"), :guest)
}
