// Why no more positions can stay than the total of any prices that cover every overlap. As in
// pairing.stet, a row is one of the first numbering's groups, and a column is one of the second's.

part of matching

// How many of the positions before `end` are in this row and this column.
spec fn shared_before(first: Numbering, second: Numbering, row: Int, column: Int, end: Int) -> Int {
  range_list(0, end)
    .count(at => first.group_at.get(at) == row and second.group_at.get(at) == column)
}

// Each marked position takes one from its row's price, or else from its column's. Any other that's
// marked has both the same row and the same column, or neither, so what's left still covers it.
proof fn prices_are_a_limit(
  first: Numbering,
  second: Numbering,
  marks: [Bool],
  row_prices: [Size],
  column_prices: [Size],
  end: Int,
) {
  require can_stay(first, second, marks), 0 <= end <= marks.size
  require every at in 0..end {
    (row, column) = (first.group_at[at], second.group_at[at])
    row < row_prices.size
      and column < column_prices.size
      and if marks[at] {
        shared_before(first, second, row, column, end) <= row_prices[row] + column_prices[column]
      }
  }

  claim marks[..end].count(mark => mark) <= row_prices.sum() + column_prices.sum()
  decreases end

  if end > 0 {
    last = end - 1
    (row, column) = (first.group_at[last], second.group_at[last])
    if not marks[last] {
      prices_are_a_limit(first, second, marks, row_prices, column_prices, last)
    } else if row_prices[row] > 0 {
      lowered = row_prices.with_item_at(row, row_prices[row] - 1)
      prices_are_a_limit(first, second, marks, lowered, column_prices, last)
    } else {
      lowered = column_prices.with_item_at(column, column_prices[column] - 1)
      prices_are_a_limit(first, second, marks, row_prices, lowered, last)
    }
  }
}
