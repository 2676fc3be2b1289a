// Checks plans against the model, and against the rules that they have to follow.
import groupings { CantStay, Grouping, Plan, TooFewNames, WrongRows }
import ./model { Model, Rows, all_models, fewest_moves_keeping, models_of, real }

test "the plans between every two groupings of up to five items follow the rules" {
  set_time_limit(120s)
  for size in 0..=5 {
    models = all_models(size)
    for i, first in models {
      for j, second in models { check_all(first, second, [], i * models.size + j) }
    }
  }
}

test "the plans between groupings of up to four items follow the rules, whichever must stay" {
  set_time_limit(120s)
  for size in 1..=4 {
    (models, items) = (all_models(size), List.filled_by(size, item => Int(item)))
    for i, first in models {
      for j, second in models {
        for bits in 1..(1 << size) {
          check_all(first, second, items.filter(item => (bits >> item) % 2 == 1), i + j + bits)
        }
      }
    }
  }
}

test "the plans between larger groupings follow the rules" (rows: Rows, seed: u16) {
  (first, second, _) = models_of(rows)
  check_all(first, second, [], seed)

  // Most long lists are refused, so this one only keeps the items that could stay.
  var must_stay = List<Int>()
  for item, row in rows {
    if row.third < 2 and check_all(first, second, must_stay + [item], seed) { must_stay.push(item) }
  }
}

test "rows are refused exactly when they don't describe the first grouping" {
  set_time_limit(120s)
  first = all_models(3)[each(0..5)]
  plan = real(first, 1).plan_to(real(first, 2))

  // Every list of up to four rows, from three names, the three items and a stranger.
  var lists: List<List<(Int, Int)>> = [[]]
  for _ in 0..=4 {
    for rows in lists { check_rows(plan, first, rows) }
    lists = lists.flat_map(rows => List.filled_by(12, n => rows + [(n / 3, n % 3)]))
  }
}

fn check_rows(plan: Plan<Int>, first: Model, rows: [(Int, Int)]) {
  names = plan.names(rows) catch WrongRows(reason) {
    names_of = List.filled_by(
      first.size + 1,
      item => Set.of(rows.filter(row => row.0 == item).map(row => row.1)),
    )
    expect match reason {
      :unknown(item) => item == first.size and names_of[item].size > 0
      :missing(item) => item < first.size and names_of[item].size == 0
      :two_names(item) => names_of[item].size > 1
      :parted(x, y) => first[x] == first[y] and names_of[x] != names_of[y]
      :joined(x, y) => first[x] != first[y] and names_of[x].has_any(names_of[y])
    }

    return
  }

  expect Grouping.of_labels(rows) == plan.first and Set.of(names.rows) == Set.of(rows)
}

// Returns whether there's a plan.
fn check_all(first: Model, second: Model, must_stay: [Int], seed: Int) -> ignorable Bool {
  (a, b) = (real(first, seed), real(second, seed + 1))
  fewest = fewest_moves_keeping(first, second, must_stay)
  plan = a.plan_to(b, must_stay) catch CantStay(reason) {
    expect fewest is none
    (x, y, together) = match reason {
      :parted(x, y) => (x, y, (true, false))
      :joined(x, y) => (x, y, (false, true))
      :unknown(_) => panic("every listed item is in the groupings")
    }

    expect must_stay.has(x) and must_stay.has(y)
    expect (first[x] == first[y], second[x] == second[y]) == together
    return false
  }

  check_lists(plan, a, b)
  check_stages(plan, a, b)
  check_names(plan, a, b, first)
  check_planning_again(plan, a, b)
  expect plan.moves().size == fewest
  expect not plan.moves().any(move => must_stay.has(move.item))
  expect plan.moves() == a.plan_to(b, must_stay.reversed() + must_stay).moves()
  true
}

// The groups that carry on decide all the rest of a plan.
fn check_lists(plan: Plan<Int>, a: Grouping<Int>, b: Grouping<Int>) {
  pairs = plan.carried_on().map(group => (group.first, group.second))
  expect pairs.is_sorted()
  expect Set.of(pairs.map(pair => pair.0)).size == pairs.size
  expect Set.of(pairs.map(pair => pair.1)).size == pairs.size

  routes = a.items().map(item => (item, index_in(a, item), index_in(b, item)))
  expect pairs.all(pair => routes.any(((_, from, to)) => (from, to) == pair))

  moves = routes.filter(((_, from, to)) => not pairs.has((from, to)))
  expect plan.moves().map(move => (move.item, move.from, move.to)) == moves
  expect "{plan}".lines().map(line => line.cut(' ').0.to_int()) == moves.map(move => some(move.0))

  groups = List.filled_by(a.group_count(), group => Size(group))
  expect plan.closed_groups() == groups.filter(group => not pairs.any(pair => pair.0 == group))

  reached = Set.of(moves.map(move => move.2)).keys()
  expect plan.new_groups() == reached.filter(group => not pairs.any(pair => pair.1 == group))
  expect pairs.size + plan.new_groups().size == b.group_count()
}

// Carries out the moves one at a time, in another order than the plan's.
fn check_stages(plan: Plan<Int>, a: Grouping<Int>, b: Grouping<Int>) {
  var group_of = Map.of(a.items(), item => (item, index_in(a, item)))
  var moved: List<Int> = [-1]
  expect plan.stage(moved).groups() == a.groups()
  for item in b.items() {
    moved.push(item)
    if plan.moves().first_where(move => move.item == item) is some(move) {
      carried = plan.carried_on().first_where(group => group.second == move.to)?.first
      group_of[item] = carried else a.group_count() + move.to
    }

    stage = plan.stage(moved + [item])
    expect stage.groups() == Grouping.by_key(a.items(), other => group_of[other]).groups()
    expect stage.items() == a.items()
  }

  expect plan.stage(plan.moves().map(move => move.item)) == b
}

// With every item that stays listed, a tie can't change the moves that are left.
fn check_planning_again(plan: Plan<Int>, a: Grouping<Int>, b: Grouping<Int>) {
  moving = plan.moves().map(move => move.item)
  staying = a.items().filter(item => not moving.has(item))
  for done in 0..=moving.size {
    again = plan.stage(moving[..done]).plan_to(b, staying)
    expect again.moves().map(move => move.item) == moving[done..]
  }
}

fn check_names(plan: Plan<Int>, a: Grouping<Int>, b: Grouping<Int>, first: Model) {
  rows = b.items().map(item => (item, first[item]))
  spare_names = [3, 9, 0, 9, 7, 1, 3, 8, 6, 11, 10]

  var name_of = Map<Size, Int>(), used = Set.of(first)
  for group in plan.carried_on() { name_of[group.second] = first[a.groups()[group.first][0]] }
  for group in plan.new_groups() {
    name = spare_names.first_where(name => not used.has(name)) else panic("there are enough")
    name_of[group] = name
    used.add(name)
  }

  names = plan.names(rows + rows, spare_names)
  expect names.rows == a.items().map(item => (item, name_of[index_in(b, item)]))
  expect names.moves.map(move => (move.item, move.from, move.to))
    == plan.moves().map(move => (move.item, first[move.item], name_of[move.to]))

  expect Grouping.of_labels(names.rows) == b
  expect names.rows.filter(((item, name)) => name != first[item]).map(row => row.0)
    == plan.moves().map(move => move.item)

  // Only one of these can be used.
  missing = plan.new_groups().size - 1
  if missing > 0 {
    expect plan.names(rows, [9, 9] + first) fails TooFewNames { missing }
  }
}

fn index_in(grouping: Grouping<Int>, item: Int) -> Size {
  grouping.groups().find_where(group => group.has(item)) else panic("it has every item")
}
