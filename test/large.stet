// Runs each operation on a million items, checks its answer, and prints how long it took. The
// shapes are those that would show work that's quadratic in the items or the groups.
import groupings { Grouping }
import ./harness { check, timed }

const size = 1_000_000

fn check_and_time<E>(name: Str, call: fn() -> Bool fails E) {
  (is_right, taken) = timed(call)
  check(name, is_right)
  Console.print("{name}: {taken.ms()} ms")
}

// Tangles of two groups on each side, with up to 80,000 items in an overlap, and then one group of
// all the rest. In each tangle, one of the two ways to pair the groups is better by a single item.
fn has_right_moves_when_uneven(customers: [Text]) -> Bool {
  var labels = List<(Int, Int)>(), expected = 0
  for tangle, n in [2, 3, 100, 101, 300, 301, 5000, 5001, 39_999, 40_000] {
    (left, right) = (2 * tangle, 2 * tangle + 1)
    last = if n % 2 == 0 { 0 } else { 2 }
    labels.grow_by(2 * n - 1, (left, left))
    labels.grow_by(n, (left, right))
    labels.grow_by(n, (right, left))
    labels.grow_by(last, (right, right))
    expected += min(2 * n - 1 + last, 2 * n)
  }

  labels.grow_to(size, (-1, -1))
  first = Grouping<Text>.of_labels(List.filled_by(size, n => (copy customers[n], labels[n].0)))
  second = Grouping<Text>.of_labels(List.filled_by(size, n => (copy customers[n], labels[n].1)))
  first.fewest_moves(second) == expected
}

fn main() {
  customers = List.filled_by(size, n => "customer {n}")
  rows = List.filled_by(size, n => (copy customers[n], n / 2))
  check_and_time("of_labels", () => Grouping<Text>.of_labels(rows).group_count() == size / 2)

  // Two sets of pairs that are offset by one, so that they form a single chain.
  first = Grouping<Text>.of_labels(rows)
  offset_rows = List.filled_by(size, n => (copy customers[n], (n + 1) / 2))
  second = Grouping<Text>.of_labels(offset_rows.reversed())
  whole = Grouping.one_group(customers)
  alone = Grouping.singletons(customers)

  check_and_time("groups", () => first.groups().size == size / 2)
  check_and_time(
    "==",
    () => first == Grouping<Text>.of(first.groups().reversed()) and first != second,
  )
  check_and_time("subdivides", () => second.subdivides(whole) is :yes)
  check_and_time("common_refinement", () => first.common_refinement(second).group_count() == size)
  check_and_time("common_coarsening", () => first.common_coarsening(second).group_count() == 1)
  check_and_time("restricted_to", () => first.restricted_to(customers[1..]).size() == size - 1)
  check_and_time("disputed_pairs, chain", () => first.disputed_pairs(second) == size - 1)
  check_and_time("disputed_pairs, all", () => whole.disputed_pairs(alone) == size * (size - 1) / 2)
  check_and_time("fewest_moves, chain", () => first.fewest_moves(second) == size / 2)
  check_and_time("fewest_moves, all", () => whole.fewest_moves(alone) == size - 1)
  check_and_time("fewest_moves, uneven", () => has_right_moves_when_uneven(customers))
  check_and_time("variation_of_information", () => {
    (whole.variation_of_information(alone) - F64(size).log2()).abs() < 1e-9
  })

  // An item's group on one side leaves a bit to say about the other, except at the chain's ends.
  check_and_time("variation_of_information, chain", () => {
    (first.variation_of_information(second) - (2.0 - 2.0 / F64(size))).abs() < 1e-9
  })

  check_and_time(
    "changes_to, one tangle",
    () => first.changes_to(second).map(change => change.kind) == [:tangled],
  )
  check_and_time("changes_to, many splits", () => {
    first.changes_to(alone).count(change => change.kind is :split) == size / 2
  })

  side = first.restricted_to(customers[..size.isqrt()])
  check_and_time("product", () => side.product(side).group_count() == size / 4)
}
