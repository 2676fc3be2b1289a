// Why a product's list of pairs has each pair once, so that building a set from it keeps its order.

part of groupings

proof fn each_pair_is_listed_once<T: Exact, U: Exact>(firsts: [T], seconds: [U]) {
  require firsts.all_distinct(item => item), seconds.all_distinct(item => item)

  spec pairs = firsts.flat_map(first => seconds.map(second => (first, second)))
  claim every pair in pairs { firsts.has(pair.0) and seconds.has(pair.1) }
  claim pairs.all_distinct(pair => pair)

  if firsts.last() is some(last) {
    earlier = firsts[..firsts.size - 1]
    each_pair_is_listed_once(earlier, seconds)
    prove pairs
      == earlier.flat_map(first => seconds.map(second => (first, second)))
        + seconds.map(second => (last, second))
  }
}
