// A slow, plain model of groupings, written from the spec. It calls nothing of the package's,
// except to build the real grouping that a model stands for.
import groupings { Grouping }
import random

// The items are 0, 1, 2 and so on, and this is the name of each one's group.
pub type Model = List<Int>

// One item's group in each of three groupings. There are few names, so that groups overlap.
pub type Row { first: Name, second: Name, third: Name }
type Name = Int where 0 <= it < 6
pub type Rows = List<Row> where it.size <= 24

// The three groupings that these rows give.
pub fn models_of(rows: [Row]) -> (Model, Model, Model) {
  (
    rows.map(row => Int(row.first)),
    rows.map(row => Int(row.second)),
    rows.map(row => Int(row.third)),
  )
}

// Builds the real grouping, with its items in an order that the seed chooses.
pub fn real(model: Model, seed: Int) -> Grouping<Int> {
  rows = shuffled_items(model, seed).map(item => (item, model[item]))
  Grouping.of_labels(rows) catch _ { panic("a model has one name for each item") }
}

// The order in which `real` gives the items.
pub fn shuffled_items(model: Model, seed: Int) -> List<Int> {
  var items = List.filled_by(model.size, item => Int(item))
  var rng = random.new(u64.wrap(seed))
  rng.shuffle(edit items)
  items
}

// Every way to group this many items, once each.
pub fn all_models(size: Size) -> List<Model> {
  var models: List<Model> = [[]]
  for _ in 0..size {
    models = models.flat_map(model => {
      unused = (model.max() else -1) + 1
      List.filled_by(unused + 1, name => model + [Int(name)])
    })
  }

  models
}

expect [0, 1, 2, 3, 4, 5].map(size => all_models(size).size) == [1, 1, 2, 5, 15, 52]

// The items of each group, in rising order.
pub fn groups_of(model: Model) -> List<List<Int>> {
  items = List.filled_by(model.size, item => Int(item))
  Set.of(model).map(name => items.filter(item => model[item] == name))
}

// The number of pairs that are together in the first and apart in the second.
pub fn split_pairs(first: Model, second: Model) -> Int { count_pairs(first, second, (true, false)) }

// `together` says whether the pairs to count are together in the first, and in the second.
pub fn count_pairs(first: Model, second: Model, together: (Bool, Bool)) -> Int {
  var count = 0
  for b in 0..first.size {
    for a in 0..b {
      if (first[a] == first[b], second[a] == second[b]) == together { count += 1 }
    }
  }

  count
}

// Names each item after the first one that's with it in both.
pub fn refined(first: Model, second: Model) -> Model {
  List.filled_by(first.size, item => {
    var earliest = 0
    while first[earliest] != first[item] or second[earliest] != second[item] { earliest += 1 }
    earliest
  })
}

// Starts from the first, and merges two groups whenever the second has a pair that spans them.
pub fn coarsened(first: Model, second: Model) -> Model {
  var merged = copy first
  for b in 0..first.size {
    for a in 0..b {
      if second[a] == second[b] {
        (kept, dropped) = (merged[a], merged[b])
        merged = merged.map(name => if name == dropped { kept } else { name })
      }
    }
  }

  merged
}

// The mean number of bits that it takes to name an item's group.
pub fn entropy(model: Model) -> F64 {
  var bits = 0.0
  for name in model {
    share = F64(model.count(other => other == name)) / F64(model.size)
    bits -= share.log2() / F64(model.size)
  }

  bits
}

// Tries every way to rename the first's groups after the second's, and counts the items that are
// left with the wrong name.
pub fn fewest_moves(first: Model, second: Model) -> Int {
  fewest_moves_keeping(first, second, []) else panic("there's a way if every item may move")
}

// The same, for just the ways that leave these items with the right name. There may be none.
pub fn fewest_moves_keeping(first: Model, second: Model, must_stay: [Int]) -> Int? {
  first.size - try most_staying(groups_of(first), second, must_stay, [])
}

// Each group can take any name that one of its items needs and that isn't taken, or none.
fn most_staying(groups: [List<Int>], second: Model, must_stay: [Int], taken: [Int]) -> Int? {
  group = groups.first() else return 0
  names = Set.of(group.map(item => second[item])).keys().filter(name => not taken.has(name))
  choices: List<List<Int>> = [[]] + names.map(name => List.filled(1, name))
  totals = choices.filter_map(chosen => {
    if group.any(item => must_stay.has(item) and not chosen.has(second[item])) { return none }
    rest = try most_staying(groups[1..], second, must_stay, taken + chosen)
    group.count(item => chosen.has(second[item])) + rest
  })

  totals.max()
}
