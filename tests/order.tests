// Checks the order of every listing, which `==` and so the rest of the model's tests ignore.
import groupings { Grouping }
import ./model { Model, Rows, coarsened, models_of, real, refined, shuffled_items }

test "items are listed as they were first given" (given: List<u8>) {
  // The lists have repeats, and their items aren't in rising order.
  items = given.map(n => Int(n) % 16)
  order = without_repeats(items)
  names = List.filled_by(16, item => item % 3)
  expect_listed(Grouping.of_labels(items.map(item => (item, names[item]))), order, names)
  expect_listed(Grouping.by_key(items, item => names[item]), order, names)
  expect_listed(Grouping.singletons(items), order, List.filled_by(16, item => Int(item)))
  expect_listed(Grouping.one_group(items), order, List.filled(16, 0))

  groups = [2, 0, 1].map(name => items.filter(item => names[item] == name))
  expect_listed(Grouping.of(groups), without_repeats(groups.flatten()), names)
}

test "a result follows the first grouping's order" (rows: Rows, seed: u16) {
  (first, second, _) = models_of(rows)
  (a, b) = (real(first, seed), real(second, Int(seed) + 1))
  order = shuffled_items(first, seed)
  expect_listed(a.common_refinement(b), order, refined(first, second))
  expect_listed(a.common_coarsening(b), order, coarsened(first, second))

  // The list is in another order, and has repeats and items that the grouping doesn't.
  wanted = b.items().filter(item => rows[item].third < 4)
  kept = a.restricted_to([-1] + wanted + wanted + [99])
  expect_listed(kept, order.filter(item => rows[item].third < 4), first)

  expect a.changes_to(b).map(change => (change.before, change.after))
    == listing(order, coarsened(first, second))
      .map(block => { (listing(block, first), listing(block, second)) })
}

test "a product follows the first grouping's order, and then the second's" (rows: Rows, seed: u16) {
  (first, _, _) = models_of(rows)
  (_, second, _) = models_of(rows.first_items(5))
  var pairs = List<(Int, Int)>()
  for x in shuffled_items(first, seed) {
    for y in shuffled_items(second, Int(seed) + 1) { pairs.push((x, y)) }
  }

  product = real(first, seed).product(real(second, Int(seed) + 1))
  expect product.items() == pairs
  expect product.groups() == listing_by(pairs, ((x, y)) => (first[x], second[y]))
}

fn expect_listed(grouping: Grouping<Int>, order: [Int], model: Model) {
  groups = listing(order, model)
  expect grouping.items() == order and grouping.size() == order.size
  expect grouping.groups() == groups and grouping.group_count() == groups.size
  for item in order {
    expect grouping.group_index(item) == groups.find_where(group => group.has(item))
  }
}

fn listing(order: [Int], model: Model) -> List<List<Int>> { listing_by(order, item => model[item]) }

// Each group's items in this order, and the groups in that of their first items.
fn listing_by<T: Copy, Name: Equal + Copy>(order: [T], name_of: fn(T) -> Name) -> List<List<T>> {
  without_repeats(order.map(name_of)).map(name => order.filter(item => name_of(item) == name))
}

fn without_repeats<T: Equal + Copy>(values: [T]) -> List<T> {
  var kept = List<T>()
  for value in values { kept.push_unique(value) }
  kept
}
