// Measures of how far apart two groupings of the same items are.

part of groupings

// All the unordered pairs of different items, by which groupings have them together.
pub data PairCounts {
  together_in_both: Int,
  only_in_first: Int,
  only_in_second: Int,
  apart_in_both: Int,
}

// The number of pairs of items that are together in one grouping and apart in the other.
pub fn Grouping.disputed_pairs(self, other: Grouping<T>) -> Int fails DifferentItems<T> {
  claim succeeds == @has_same_items(other)
  claim if fails difference { @differs_by(other, difference) }
  claim if succeeds {
    result == @count_pairs(other, true, false) + @count_pairs(other, false, true)
  }

  counts = @pair_counts(other)
  counts.only_in_first + counts.only_in_second
}

// Counts the pairs that two groupings agree and disagree on, without visiting each pair. Scores
// such as the Rand index, or pairwise precision and recall, are ratios of these.
pub fn Grouping.pair_counts(self, other: Grouping<T>) -> PairCounts fails DifferentItems<T> {
  claim succeeds == @has_same_items(other)
  claim if fails difference { @differs_by(other, difference) }
  claim if succeeds { result.together_in_both == @count_pairs(other, true, true) }
  claim if succeeds { result.only_in_first == @count_pairs(other, true, false) }
  claim if succeeds { result.only_in_second == @count_pairs(other, false, true) }
  claim if succeeds { result.apart_in_both == @count_pairs(other, false, false) }

  theirs = @align(other)
  common = @numbering.meet(theirs)
  proof totals_agree(self, other, theirs, common, @size())

  together_in_both = common.pair_count()
  only_in_first = @numbering.pair_count() - together_in_both
  only_in_second = theirs.pair_count() - together_in_both

  // The product can be too large for an Int, though half of it can't.
  all_pairs = Int(i128(@size()) * i128(@size() - 1) / 2)
  apart_in_both = all_pairs - together_in_both - only_in_first - only_in_second
  PairCounts { together_in_both, only_in_first, only_in_second, apart_in_both }
}

// The fewest items that have to move, each to another group or a new one, to turn one grouping into
// the other. This is also called the transfer distance. It has to search for the best way to pair
// the groups, so it can take several times as long as the other distances.
pub fn Grouping.fewest_moves(self, other: Grouping<T>) -> Int fails DifferentItems<T> {
  claim succeeds == @has_same_items(other)
  claim if fails difference { @differs_by(other, difference) }

  // That many moves are enough.
  claim if succeeds {
    any staying: List<T> {
      @agrees_on(other, staying) and @count_outside(staying) == result
    }
  }

  // No fewer would do.
  claim if succeeds {
    every staying: List<T> {
      if @agrees_on(other, staying) { @count_outside(staying) >= result }
    }
  }

  theirs = @align(other)
  stays = matching.most_staying(@numbering, theirs, [])

  spec items = @items()
  spec kept = items.filter(item => @members.position(item) is some(at) and stays[at])
  prove items.map(item => kept.has(item)) == stays
  prove @agrees_on(other, kept) and @count_outside(kept) == @size() - stays.count(mark => mark)
  prove every staying: List<T> {
    if @agrees_on(other, staying) {
      @count_outside(staying) >= @size() - stays.count(mark => mark)
    }
  } by {
    spec marks = items.map(item => staying.has(item))
    agreeing_items_can_stay(self, other, theirs, staying, marks)
    prove @count_outside(staying) == @size() - marks.count(mark => mark)
  }

  @size() - stays.count(mark => mark)
}

// The variation of information, in bits: what each grouping says about a random item that the other
// doesn't. It's 0 for equal groupings, and at most log2 of the number of items.
pub fn Grouping.variation_of_information(self, other: Grouping<T>) -> F64 fails DifferentItems<T> {
  claim succeeds == @has_same_items(other)
  claim if fails difference { @differs_by(other, difference) }

  theirs = @align(other)
  if @size() == 0 { return 0.0 }

  (first_sizes, second_sizes) = (@numbering.group_sizes(), theirs.group_sizes())
  var terms = @numbering.overlaps(theirs).map(overlap => {
    shared = F64(overlap.size)
    first_bits = (F64(first_sizes[overlap.first]) / shared).log2()
    second_bits = (F64(second_sizes[overlap.second]) / shared).log2()
    shared / F64(@size()) * (first_bits + second_bits)
  })

  // Sorting keeps the order of the items from changing how the sum is rounded.
  terms.sort()

  // Rounding can take the sum just past its limit, which callers divide by to get a share.
  min(math.sum(terms), F64(@size()).log2())
}

// Whether each pair of these items is together in both groupings or apart in both. If so, they can
// all stay where they are while the rest move, and otherwise they can't.
pub spec fn Grouping.agrees_on(self, other: Grouping<T>, items: [T]) -> Bool {
  every a in items {
    every b in items { @together(a, b) == other.together(a, b) }
  }
}

// How many of this grouping's items aren't in the list.
pub spec fn Grouping.count_outside(self, items: [T]) -> Int {
  @items().count(item => not items.has(item))
}

// Looks at each pair of items once, and counts those that are together or apart as asked.
pub spec fn Grouping.count_pairs(self, other: Grouping<T>, here: Bool, there: Bool) -> Int {
  range_list(0, @size()).sum(at => @count_earlier(other, at, here, there))
}

// The same, for the pairs of the item at this position and an earlier one.
spec fn Grouping.count_earlier(self, other: Grouping<T>, at: Int, here: Bool, there: Bool) -> Int {
  items = @members.keys()
  last = items.get(at) else return 0
  range_list(0, at).count(i => {
    @together(items[i], last) == here and other.together(items[i], last) == there
  })
}
