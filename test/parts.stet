// Checks that two parts that share no group take about as long together as apart.
import groupings { Grouping }
import random
import ./harness { Limit, TooSlow, Trial, check, timed }

const limit = Limit { most_times_slower: 2, tries: 5 }

// Each item's group in the first grouping and in the second.
type Labels = List<(Int, Int)>

// The search is soon done with each of these, and most leave many groups unpaired.
type Shape = scattered | small_tangles | merged | grid

// Where the slow part's items are listed among the other's.
type Order = before | after | mixed

// The groups overlap as the cells of a triangular grid do. In this order, the search takes many
// passes to pair them. Its labels are negative, so that they're no other shape's.
fn hexagon(side: Int) -> Labels {
  var labels = Labels()
  for x in 0..2 * side {
    for y in 0..2 * side {
      if not (side <= x + y < 3 * side) { continue }

      group = -1 - (x * 2 * side + y)
      if x + y < 3 * side - 1 { labels.push((group, group)) }
      if x > 0 { labels.push((group, group + 2 * side)) }
      if y > 0 { labels.push((group, group + 1)) }
    }
  }

  labels.reversed()
}

// The first grouping has the items in threes, and the second spreads them by their squares.
fn spread_triples(size: Size, second_groups: Int) -> Labels {
  List.filled_by(size, n => (Int(n) / 3, n * n % 999_983 % second_groups))
}

fn labels_of(shape: Shape, size: Size, edit rng: random.Rng) -> Labels {
  side = size.isqrt()
  List.filled_by(size, n => {
    (x, y) = (n / side, n % side)
    match shape {
      :scattered => (rng.below(size / 3), rng.below(size / 5))
      :small_tangles => (n / 12 * 6 + rng.below(6), n / 12 * 3 + rng.below(3))
      :merged => (Int(n), n / 100)
      :grid => ((x + 1) / 2 * side + (y + 1) / 2, x / 2 * side + y / 2)
    }
  })
}

// Two groupings of the items 0, 1, 2 and so on.
data Sides { first: Grouping<Int>, second: Grouping<Int> }

fn sides_of(labels: Labels) -> Sides {
  items = List.filled_by(labels.size, n => Int(n))
  Sides {
    first: Grouping.by_key(items, n => labels[n].0),
    second: Grouping.by_key(items, n => labels[n].1),
  }
}

fn Sides.restricted_to(self, items: [Int]) -> Sides {
  Sides { first: @first.restricted_to(items), second: @second.restricted_to(items) }
}

// Returns the answers for the two parts and for the whole, if the whole's came soon enough.
fn apart_and_together<R, E>(
  name: Str,
  inputs: [Sides; 3],
  call: fn(Sides) -> R fails E,
) -> (R, R, R) fails E | TooSlow {
  limit.enforce(name, () => {
    ((one, other), apart) = timed(() => (call(inputs[0]), call(inputs[1])))
    (whole, together) = timed(() => call(inputs[2]))
    Trial { answer: (one, other, whole), taken: together, usual: apart }
  })
}

fn check_a_million_items() {
  (slow, rest) = (hexagon(100), spread_triples(910_300, 200_000))
  check("the hexagon's size", slow.size == 89_700)
  inputs = [sides_of(slow), sides_of(rest), sides_of(slow + rest)]

  counts = apart_and_together("count", inputs, sides => sides.first.fewest_moves(sides.second))
  check("the counts", counts == (59_700, 716_991, 776_691))

  lengths =
    apart_and_together("plan", inputs, sides => sides.first.plan_to(sides.second).moves().size)
  check("the plans' lengths", lengths == counts)
}

// The whole's plan has to be the parts' plans, with one item of each that must stay.
fn check_shape(shape: Shape, order: Order, edit rng: random.Rng) {
  (slow, rest) = (hexagon(60 + rng.below(20)), labels_of(shape, 300_000, edit rng))
  var in_slow = List.filled(slow.size, true) + List.filled(rest.size, false)
  match order {
    :before => {}
    :after => in_slow.reverse()
    :mixed => rng.shuffle(edit in_slow)
  }

  var slow_left = slow.reversed(), rest_left = rest.reversed()
  labels = in_slow.filter_map(is_slow => if is_slow { slow_left.pop() } else { rest_left.pop() })
  whole = sides_of(labels)
  items = whole.first.items()
  (slow_items, rest_items) = (items.filter(n => in_slow[n]), items.filter(n => not in_slow[n]))
  kept = [slow_items[rng.below(slow.size)], rest_items[rng.below(rest.size)]]

  inputs = [whole.restricted_to(slow_items), whole.restricted_to(rest_items), whole]
  (one, other, both) = apart_and_together("{shape}, {order}", inputs, sides => {
    plan = sides.first.plan_to(sides.second, kept.filter(item => sides.first.has(item)))
    plan.moves().map(move => move.item)
  })

  check("who moves, {shape}, {order}", both == (one + other).sorted())
}

fn main() {
  var rng = random.new(1)
  for shape in Shape.all {
    for order in Order.all { check_shape(shape, order, edit rng) }
  }

  check_a_million_items()
}
