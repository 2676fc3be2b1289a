// Checks `fewest_moves` and `variation_of_information` where groups share many items. The model in
// model.tests lists each item, so it only reaches overlaps of a few, and can't show that large ones
// are weighed exactly.
import graph
import groupings { Grouping }
import random

// How many items each of the first's groups (a row) shares with each of the second's (a column).
type Overlaps = List<List<Int>>

test "one item decides between two large ways to pair the groups" {
  expect moves([[3000, 2000], [2000, 999]]) == 3999
  expect moves([[3000, 2000], [2000, 1001]]) == 4000
}

test "a large group doesn't hide the best way to pair small ones" {
  expect moves([[70_000, 0, 0], [0, 3, 2], [0, 2, 0]]) == 3
  expect moves([[70_000, 0, 0], [0, 5, 2], [0, 2, 0]]) == 4
}

test "overlaps of up to 2,000 items agree with a search of every pairing" (seed: u64) {
  set_time_limit(120s)
  var rng = random.new(seed)
  (rows, columns) = (1 + rng.below(12), 1 + rng.below(12))
  overlaps = draw(edit rng, rows, columns, 24, 2000)
  expect moves(overlaps) == total(overlaps) - most_staying(overlaps)
}

test "tangles of up to 80 groups agree with an assignment solver" (seed: u64) {
  set_time_limit(120s)
  var rng = random.new(seed)
  (rows, columns) = (1 + rng.below(80), 1 + rng.below(80))
  overlaps = draw(edit rng, rows, columns, 3 * max(rows, columns), 40)

  // This is another algorithm than the package's search, and it works on the whole table.
  costs = overlaps.flatten().map(size => u32(40 - size))
  var staying = 0
  for row, partner in graph.min_cost_assignment(rows, columns, costs) {
    if partner is some(column) { staying += overlaps[row][column] }
  }

  expect moves(overlaps) == total(overlaps) - staying
}

test "the variation of information agrees with the entropies of uneven overlaps" (seed: u64) {
  set_time_limit(120s)
  var rng = random.new(seed)
  (rows, columns) = (1 + rng.below(12), 1 + rng.below(12))
  expect_right_bits(draw(edit rng, rows, columns, 24, 2000))
}

test "a large group doesn't hide what small ones add to the variation of information" {
  expect_right_bits([[70_000, 1, 0], [0, 3, 2], [66_000, 2, 0]])
}

// Fills some cells of a table. Half are nearly as large as they can be, so that there are near
// ties, which a search that rounded its costs would get wrong.
fn draw(edit rng: random.Rng, rows: Int, columns: Int, cells: Int, largest: Int) -> Overlaps {
  var overlaps = List.filled(rows, List.filled(columns, 0))
  for _ in 0..cells {
    size = largest - rng.below(if rng.below(2) == 0 { 4 } else { largest })
    (row, column) = (rng.below(rows), rng.below(columns))
    overlaps[row][column] = size
  }

  overlaps
}

// Two groupings that overlap like this.
fn groupings_with(overlaps: Overlaps) -> (Grouping<Int>, Grouping<Int>) {
  var cell_of = List<(Int, Int)>()
  for row, sizes in overlaps {
    for column, size in sizes { cell_of.grow_by(size, (row, column)) }
  }

  items = List.filled_by(cell_of.size, item => Int(item))
  first = Grouping.by_key(items, item => cell_of[item].0)
  second = Grouping.by_key(items.reversed(), item => cell_of[item].1)
  (first, second)
}

// The package's answer, which has to be the same both ways.
fn moves(overlaps: Overlaps) -> Int {
  (first, second) = groupings_with(overlaps)
  count = first.fewest_moves(second)
  expect second.fewest_moves(first) == count
  count
}

fn expect_right_bits(overlaps: Overlaps) {
  row_sizes = overlaps.map(row => row.sum())
  column_sizes = List.filled_by(overlaps[0].size, column => overlaps.sum(row => row[column]))
  expected = 2.0 * entropy(overlaps.flatten()) - entropy(row_sizes) - entropy(column_sizes)

  (first, second) = groupings_with(overlaps)
  bits = first.variation_of_information(second)
  expect (bits - expected).abs() < 1e-12
  expect second.variation_of_information(first) == bits
}

// The mean number of bits that it takes to name an item's group, among groups of these sizes.
fn entropy(sizes: [Int]) -> F64 {
  var bits = 0.0
  for size in sizes.filter(size => size > 0) {
    share = F64(size) / F64(sizes.sum())
    bits -= share * share.log2()
  }

  bits
}

fn total(overlaps: Overlaps) -> Int { overlaps.sum(row => row.sum()) }

// The most items that can stay where they are, if each row takes its own column or none.
fn most_staying(overlaps: Overlaps) -> Int {
  // The best that the rows so far can do with each set of columns, which is held as bits.
  var best = List.filled(1 << overlaps[0].size, 0)
  for row in overlaps {
    var next = copy best
    for column, size in row {
      if size == 0 { continue }
      for taken in 0..best.size {
        with_column = taken | (1 << column)
        if with_column != taken {
          next[with_column] = max(next[with_column], best[taken] + size)
        }
      }
    }

    best = next
  }

  best[best.size - 1]
}

expect most_staying([[3, 2], [2, 0]]) == 4 and most_staying([[1], [5], [2]]) == 5
