// Compares the package with the model, as a user sees it.
import groupings { Grouping, PairCounts }
import ./model {
  Model, Rows, all_models, coarsened, count_pairs, entropy, fewest_moves, groups_of, models_of,
  real, refined, split_pairs,
}

test "every two groupings of up to five items agree with the model" {
  for size in 0..=5 {
    models = all_models(size)
    for i, first in models {
      for j, second in models { check_all(first, second, i * models.size + j) }
    }
  }
}

test "larger groupings agree with the model" (rows: Rows, seed: u16) {
  (first, second, _) = models_of(rows)
  check_all(first, second, seed)
}

test "refining and coarsening can be done in any order" (rows: Rows, seed: u16) {
  (first, second, third) = models_of(rows)
  (a, b, c) = (real(first, seed), real(second, Int(seed) + 1), real(third, Int(seed) + 2))
  expect a.common_refinement(b).common_refinement(c) == c.common_refinement(b).common_refinement(a)
  expect a.common_coarsening(b).common_coarsening(c) == c.common_coarsening(b).common_coarsening(a)
}

fn check_all(first: Model, second: Model, seed: Int) {
  a = real(first, seed)
  b = real(second, seed + 1)
  expect a == real(first.map(name => 100 - name), seed + 2)
  expect a == Grouping.by_key(b.items() + a.items(), item => first[item])
  expect (a == b) == (split_pairs(first, second) == 0 and split_pairs(second, first) == 0)
  expect a.common_refinement(b) == real(refined(first, second), seed)
  expect a.common_coarsening(b) == real(coarsened(first, second), seed)
  match a.subdivides(b) {
    :yes => expect split_pairs(first, second) == 0
    :no(x, y) => expect first[x] == first[y] and second[x] != second[y]
  }

  check_distances(a, b, first, second)
  check_changes(a, b, first, second)
}

fn check_distances(a: Grouping<Int>, b: Grouping<Int>, first: Model, second: Model) {
  expect a.disputed_pairs(b) == split_pairs(first, second) + split_pairs(second, first)
  expect a.pair_counts(b) == PairCounts {
    together_in_both: count_pairs(first, second, (true, true)),
    only_in_first: count_pairs(first, second, (true, false)),
    only_in_second: count_pairs(first, second, (false, true)),
    apart_in_both: count_pairs(first, second, (false, false)),
  }

  expect a.fewest_moves(b) == fewest_moves(first, second)

  bits = a.variation_of_information(b)
  expected_bits = 2.0 * entropy(refined(first, second)) - entropy(first) - entropy(second)
  expect (bits - expected_bits).abs() < 1e-12
  expect (bits == 0.0) == (a == b)
  expect 0.0 <= bits <= F64(max(first.size, 1)).log2()
  expect bits == b.variation_of_information(a)
}

fn check_changes(a: Grouping<Int>, b: Grouping<Int>, first: Model, second: Model) {
  changes = a.changes_to(b)
  expect in_order(changes.flat_map(change => change.before)) == groups_of(first)
  expect in_order(changes.flat_map(change => change.after)) == groups_of(second)

  // Each side's changes have the items of the smallest sets that neither grouping's groups cross.
  blocks = groups_of(coarsened(first, second))
  expect in_order(changes.map(change => change.before.join([]))) == blocks
  for change in changes {
    items = change.before.join([]).sorted()
    expect change.after.join([]).sorted() == items

    was_cut = change.before.any(group => group.any(item => second[item] != second[group[0]]))
    was_joined = change.after.any(group => group.any(item => first[item] != first[group[0]]))
    expect (was_cut, was_joined) == match change.kind {
      :unchanged => (false, false)
      :split => (true, false)
      :merged => (false, true)
      :tangled => (true, true)
    }
  }
}

fn in_order(groups: [List<Int>]) -> List<List<Int>> { groups.map(group => group.sorted()).sorted() }
