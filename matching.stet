// Finds the most positions that two numberings agree on. The search in pairing.stet isn't proved,
// so its answer is checked here on every call.
//
// That search sees the overlaps as a matrix. So where its answer is read, a row is one of the first
// numbering's groups, and a column is one of the second's.

part proofs/prices

import ./numbering { Numbering }
import ./pairing { Pairing }

// Marks as many positions as can stay where they are while one numbering is turned into the other.
// They include those that are pinned, which the numberings have to agree on.
pub fn most_staying(first: Numbering, second: Numbering, pinned: [Size]) -> List<Bool> {
  require first.size() == second.size()
  proved require every at in pinned { at < first.size() }
  proved require agree_on(first, second, pinned)
  claim can_stay(first, second, result) and has_marked(result, pinned)
  claim every marks: List<Bool> {
    if can_stay(first, second, marks) and has_marked(marks, pinned) {
      marks.count(mark => mark) <= result.count(mark => mark)
    }
  }

  claim touches_all(first, second, result)

  // A group with a pinned position can only pair with that position's other group. That leaves
  // their overlap with no rival, so the best pairing has it.
  (first_pins, second_pins) = (first.first_among(pinned), second.first_among(pinned))
  var overlaps = first.overlaps(second)
  overlaps.retain(overlap => first_pins[overlap.first] == second_pins[overlap.second])

  best = Pairing.best(overlaps, first.group_count(), second.group_count())
  stays = List.filled_by(first.size(), at => {
    (row, column) = (first.group_at[at], second.group_at[at])
    best.column_of[row] == column and best.row_of[column] == row
  })

  // Prices that cover every overlap are a limit on what can stay, so a pairing that reaches their
  // total is the best.
  (row_prices, column_prices) = (best.row_prices, best.column_prices)
  is_covered = overlaps.all(overlap => {
    overlap.size <= row_prices[overlap.first] + column_prices[overlap.second]
  })

  if not is_covered or stays.count(mark => mark) != row_prices.sum() + column_prices.sum() {
    panic("the search's prices don't show that its pairing is the best")
  }

  if not pinned.all(at => stays[at]) { panic("the search's pairing moves a pinned position") }

  prove every marks: List<Bool> {
    if can_stay(first, second, marks) and has_marked(marks, pinned) {
      marks.count(mark => mark) <= row_prices.sum() + column_prices.sum()
    }
  } by {
    // A position that can stay along with the pinned ones is in an overlap that wasn't left out.
    prove every at, mark in marks {
      if mark {
        first_pins[first.group_at[at]] == second_pins[second.group_at[at]]
      }
    }

    prove every overlap in overlaps {
      overlap.size == shared_before(first, second, overlap.first, overlap.second, marks.size)
    }

    prices_are_a_limit(first, second, marks, row_prices, column_prices, marks.size)
  }

  // A position that shares no group with one that stays could stay too.
  prove every at in 0..stays.size { is_touched(first, second, stays, at) } by {
    spec marks = range_list(0, stays.size).map(i => stays[i] or i == at)
    prove if not is_touched(first, second, stays, at) {
      can_stay(first, second, marks)
        and has_marked(marks, pinned)
        and marks.count(mark => mark) > stays.count(mark => mark)
    }
  }

  stays
}

// Returns two pinned positions that one numbering has together and the other has apart, if there
// are any.
pub fn disputed_pins(first: Numbering, second: Numbering, pinned: [Size]) -> (Size, Size)? {
  require first.size() == second.size()
  proved require every at in pinned { at < first.size() }
  claim if result is some((i, j)) {
    pinned.has(i) and pinned.has(j) and first.together(i, j) != second.together(i, j)
  }

  claim if result is none { agree_on(first, second, pinned) }

  (first_pins, second_pins) = (first.first_among(pinned), second.first_among(pinned))
  for at in pinned {
    if first_pins[first.group_at[at]] is some(pin) and not second.together(pin, at) {
      return (pin, at)
    }

    if second_pins[second.group_at[at]] is some(pin) and not first.together(pin, at) {
      return (pin, at)
    }
  }

  none
}

pub spec fn agree_on(first: Numbering, second: Numbering, positions: [Size]) -> Bool {
  every i in positions {
    every j in positions {
      (first.group_at.get(i) == first.group_at.get(j))
        == (second.group_at.get(i) == second.group_at.get(j))
    }
  }
}

pub spec fn has_marked(marks: [Bool], positions: [Size]) -> Bool {
  every at in positions { at < marks.size and marks[at] }
}

// Whether the numberings agree on every pair of marked positions.
pub spec fn can_stay(first: Numbering, second: Numbering, marks: [Bool]) -> Bool {
  marks.size == first.size() and marks.size == second.size() and every i in 0..marks.size {
    every j in 0..marks.size {
      if marks[i] and marks[j] { first.together(i, j) == second.together(i, j) }
    }
  }
}

// Whether every position shares a group with a marked one, in one numbering or the other.
pub spec fn touches_all(first: Numbering, second: Numbering, marks: [Bool]) -> Bool {
  every at in 0..marks.size { is_touched(first, second, marks, at) }
}

spec fn is_touched(first: Numbering, second: Numbering, marks: [Bool], at: Int) -> Bool {
  any i, mark in marks {
    mark
      and (first.group_at.get(i) == first.group_at.get(at)
        or second.group_at.get(i) == second.group_at.get(at))
  }
}
