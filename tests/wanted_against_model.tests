// Checks wanted names against a plain reading of their rules.
import groupings { CantName, Grouping, Plan, TooFewNames }
import ./model { Model, Rows, all_models, models_of, real }

// Each item's name afterwards, or why there are none.
type Answer = named(Model) | unknown | taken | too_few(Int)

// There are few enough names that wanted ones meet the first grouping's and the spare ones.
type Small = Int where 0 <= it < 12

test "every two wanted rows follow the rules, between groupings of up to four items" {
  set_time_limit(120s)
  size = each(1..=4)

  // The last item is a stranger, and the last name isn't in the first grouping.
  rows = List.filled_by((size + 1) * 3, n => (n / 3, [0, 1, 7][n % 3]))
  for i, first in all_models(size) {
    for j, second in all_models(size) {
      plan = real(first, i).plan_to(real(second, j + 1), [j % size])
      for a in rows {
        for b in rows { check(plan, first, second, [a, b], [7, 0, 8]) }
      }
    }
  }
}

test "wanted rows follow the rules between larger groupings" (
  rows: Rows,
  wishes: List<(u8, Small)>,
  spare_names: List<Small>,
  seed: u16,
) {
  (first, second, _) = models_of(rows)
  plan = real(first, seed).plan_to(real(second, seed + 1))
  spares = spare_names.map(name => Int(name))

  // Most long lists are refused, so this one only keeps the rows that aren't.
  var wanted = List<(Int, Int)>()
  for (number, name) in wishes.first_items(24) {
    row = (Int(number) % (rows.size + 1), Int(name))
    if check(plan, first, second, wanted + [row], spares) is :named(_) | :too_few(_) {
      wanted.push(row)
    }
  }

  check(plan, first, second, wanted, spares + [20, 21, 22, 23, 24, 25])
}

fn expected(
  first: Model,
  second: Model,
  moving: [Int],
  wanted: [(Int, Int)],
  spare_names: [Int],
) -> Answer {
  if wanted.any(row => row.0 >= first.size) { return :unknown }

  var name_of = Map<Int, Int>()
  for item, group in second {
    if not moving.has(item) { name_of[group] = first[item] }
  }

  for (item, name) in wanted {
    if name_of.has(second[item]) { continue }
    if name_of.values().has(name) { return :taken }
    name_of[second[item]] = name
  }

  left = Set.of(moving.map(item => second[item])).keys().filter(group => not name_of.has(group))
  usable = Set.of(spare_names).keys().filter(name => not (first + name_of.values()).has(name))
  if usable.size < left.size { return :too_few(left.size - usable.size) }

  for i, group in left { name_of[group] = usable[i] }
  :named(second.map(group => name_of[group]))
}

fn check(
  plan: Plan<Int>,
  first: Model,
  second: Model,
  wanted: [(Int, Int)],
  spare_names: [Int],
) -> ignorable Answer {
  moving = plan.moves().map(move => move.item)
  answer = expected(first, second, moving, wanted, spare_names)
  rows = plan.second.items().map(item => (item, first[item]))
  names = plan.names_with_wanted(rows, wanted, spare_names) catch e {
    match e {
      TooFewNames { missing } => expect answer == :too_few(missing)
      CantName(:unknown(item)) => { expect answer == :unknown and item == first.size }

      CantName(:taken(a, b)) => {
        (of_a, of_b) = (first_wish(second, wanted, a), first_wish(second, wanted, b))
        expect answer == :taken and second[a] != second[b]
        expect of_a == if moving.has(b) { of_b } else { first[b] }
      }

      else => panic("the rows describe the first grouping")
    }

    return answer
  }

  :named(after) = answer else panic("it should have been refused as {answer}")
  expect names.rows == plan.first.items().map(item => (item, after[item]))
  expect names.moves.map(move => (move.item, move.from, move.to))
    == moving.map(item => (item, first[item], after[item]))

  // These don't depend on how the model reads the rules.
  expect Grouping.of_labels(names.rows) == plan.second
  expect names.rows.filter(((item, name)) => name != first[item]).map(row => row.0) == moving
  answer
}

fn first_wish(second: Model, wanted: [(Int, Int)], item: Int) -> Int? {
  wanted.first_where(row => second[row.0] == second[item])?.1
}
