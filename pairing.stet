// Searches for the way to pair the groups of two numberings that shares the most positions. The
// first's groups are called rows, and the second's columns.
//
// This is the Hungarian method. Each row and column has a price, and no overlap is ever larger than
// its row's and column's prices together. Only a tight overlap, which equals them, can make a pair.
// The price of the unpaired rows falls by one at a time, so an overlap is only looked at for as
// many prices as it has positions, however many different sizes the groups have.
import graph { UnionFind }
import ./numbering { Overlap }

// No row or column is in more than one pair.
pub type Pairing {
  pub readonly column_of: List<Size?>,
  pub readonly row_of: List<Size?>,
  pub readonly row_prices: List<Size>,
  pub readonly column_prices: List<Size>,
}

// Each row's overlaps, with the largest first. They're in one list, since a list for each row would
// take longer to make than most searches do.
type Rows { overlaps: List<Overlap>, starts: List<Size> }

fn Rows.new(overlaps: [Overlap], row_count: Size) -> Rows {
  var starts: List<Size> = List.filled(row_count + 1, 0)
  for overlap in overlaps { starts[overlap.first + 1] += 1 }
  for row in 0..row_count { starts[row + 1] += starts[row] }

  var by_row = copy overlaps, next = copy starts
  for overlap in overlaps {
    by_row[next[overlap.first]] = overlap
    next[overlap.first] += 1
  }

  for row in 0..row_count {
    by_row[starts[row]..starts[row + 1]].sort_by(overlap => -overlap.size)
  }

  Rows { overlaps: by_row, starts }
}

fn Rows.of(self, row: Size) -> [Overlap] { @overlaps[@starts[row]..@starts[row + 1]] }

// A row on a path, and how many of its overlaps have been tried.
data Step { row: Size, tried: Size = 0 }

pub fn Pairing.best(overlaps: [Overlap], row_count: Size, column_count: Size) -> Pairing {
  rows = Rows(overlaps, row_count)
  var pairing = Pairing {
    column_of: List.filled(row_count, none),
    row_of: List.filled(column_count, none),
    row_prices: List.filled_by(row_count, row => rows.of(row).first()?.size else 0),
    column_prices: List.filled(column_count, 0),
  }

  // Each pass of the search goes over all of its unpaired rows. So each part is searched by itself,
  // or one that takes many passes would have them made over all the others too.
  part_of = parts(overlaps, row_count, column_count)
  var by_part = List.filled_by(row_count, row => Size(row))
  by_part.sort_by_int(row => part_of[row])

  var depths: List<Size?> = List.filled(row_count, none)
  for part in by_part.chunks_by(row => part_of[row]) {
    pairing.settle_part(rows, part, edit depths)
  }

  pairing
}

// Labels each row with its part. Two rows that overlap the same column are in the same part.
fn parts(overlaps: [Overlap], row_count: Size, column_count: Size) -> List<Size> {
  var linked = UnionFind.new(), first_rows: List<Size?> = List.filled(column_count, none)
  for overlap in overlaps {
    if first_rows[overlap.second] is some(row) {
      _ = linked.union(row, overlap.first)
    } else {
      first_rows[overlap.second] = overlap.first
    }
  }

  linked.labels(row_count)
}

// Pairs the rows of one part.
fn Pairing.settle_part(edit self, rows: Rows, part: [Size], edit depths: List<Size?>) {
  // Where the groupings mostly agree, most parts are one row, which has no rival for any column.
  if part is [row] {
    if rows.of(row).first() is some(largest) { @pair(largest) }
    return
  }

  // A row joins the search when the price falls to that of its largest overlap.
  var waiting = copy part, unpaired = List<Size>()
  waiting.sort_by_int(row => @row_prices[row])
  highest = @row_prices[waiting[waiting.size - 1]]
  for price in reverse 1..=highest {
    if waiting.last() is some(last) and @row_prices[last] == price {
      still_waiting = waiting.partition_point(row => @row_prices[row] < price)
      unpaired.append(waiting.split_off(still_waiting))
    }

    @settle_price(rows, edit unpaired, edit depths)
  }
}

// Pairs as many of these rows as their price allows, and then lowers the price of the rest.
// `depths` is only kept between calls to save clearing it, and is all none before and after.
fn Pairing.settle_price(
  edit self,
  rows: Rows,
  edit unpaired: List<Size>,
  edit depths: List<Size?>,
) {
  while not unpaired.is_empty() {
    decreases unpaired.size

    reached = @reach(rows, unpaired, edit depths)
    count_before = unpaired.size
    unpaired.retain(row => not @try_to_pair(rows, row, edit depths))
    for row in reached { depths[row] = none }

    if unpaired.size == count_before {
      // The pairs stay tight, and each overlap that leads out of these rows gets closer to it.
      for row in reached {
        @row_prices[row] -= 1
        if @column_of[row] is some(column) { @column_prices[column] += 1 }
      }

      return
    }
  }
}

// Lists these rows, and all that they could displace through tight overlaps. A row's depth is the
// fewest steps that it takes to reach it.
//
// This doesn't stop at the nearest free column. If it did, a long chain of groups would take a
// search for each length of path.
fn Pairing.reach(self, rows: Rows, starts: [Size], edit depths: List<Size?>) -> List<Size> {
  var reached = copy starts, at = 0
  for row in starts { depths[row] = 0 }
  while reached.get(at) is some(row) {
    at += 1
    depth = depths[row] else panic("a row that was reached has a depth")
    for overlap in rows.of(row) {
      if overlap.size < @row_prices[row] { break }
      if @is_tight(overlap) and @row_of[overlap.second] is some(next) and depths[next] is none {
        depths[next] = depth + 1
        reached.push(next)
      }
    }
  }

  reached
}

// Looks for a path of ever deeper rows that ends at a free column, and moves each row on it to the
// next one's column. It clears the depth of each row that it visits, so that none is tried twice.
fn Pairing.try_to_pair(edit self, rows: Rows, start: Size, edit depths: List<Size?>) -> Bool {
  var path: List<Step> = [Step { row: start }]
  while path.pop() is some(Step { row, tried }) {
    overlap = rows.of(row).get(tried) else continue
    if overlap.size < @row_prices[row] { continue }

    path.push(Step { row, tried: tried + 1 })
    if not @is_tight(overlap) { continue }
    next = @row_of[overlap.second] else {
      for step in path { @pair(rows.of(step.row)[step.tried - 1]) }
      return true
    }

    if depths[next] == path.size {
      depths[next] = none
      path.push(Step { row: next })
    }
  }

  false
}

fn Pairing.is_tight(self, overlap: Overlap) -> Bool {
  overlap.size == @row_prices[overlap.first] + @column_prices[overlap.second]
}

fn Pairing.pair(edit self, overlap: Overlap) {
  @column_of[overlap.first] = overlap.second
  @row_of[overlap.second] = overlap.first
}
