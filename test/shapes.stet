// Checks that working with two groupings takes time roughly in proportion to their items, however
// their groups overlap and whatever order the items were given in. Each time is judged against
// that of building the groupings, so that the machine's speed doesn't matter.
import groupings { Grouping }
import random
import ./harness { TooSlow, check, time_of, timed }

const size = 1_000_000

// This is wide enough that no call needs a second try. All that are over it are reported together.
const most_times_slower = 60

// `moves` is the answer of `fewest_moves`, where it can be worked out by hand.
table Shape              | moves: Int? {
  chain                  | size / 2
  ring                   | size / 2
  chains_of_every_length | none
  grid                   | size / 4 * 3
  groups_of_every_size   | none
  unrelated              | none
}

// Each item's group in the first grouping and in the second.
fn labels_of(shape: Shape, edit rng: random.Rng) -> List<(Int, Int)> {
  side = size.isqrt()
  List.filled_by(size, n => {
    match shape {
      :chain => (n / 2, (n + 1) / 2)
      :ring => (n / 2, (n + 1) % size / 2)

      // A new chain starts at each square number.
      :chains_of_every_length => ((n + 3 * n.isqrt()) / 2, (n + 3 * n.isqrt() + 1) / 2)

      // Two tilings by squares of four items, which are offset by one each way.
      :grid => {
        (x, y) = (n / side, n % side)
        (x / 2 * side + y / 2, (x + 1) / 2 * side + (y + 1) / 2)
      }

      // Half the items are alone, and the groupings differ on one item in twenty.
      :groups_of_every_size => {
        label = if n < size / 2 { (2 * n).isqrt() } else { n }
        (label, if rng.below(20) == 0 { rng.below(size) } else { label })
      }

      :unrelated => (rng.below(size / 3), rng.below(size / 3))
    }
  })
}

fn check_moves(shape: Shape, moves: Int) {
  if shape.moves is some(expected) { check("{moves} moves, {shape}", moves == expected) }
}

fn main() {
  var rng = random.new(1), slow_calls = List<Text>()
  for shape in Shape.all {
    labels = labels_of(shape, edit rng)
    var items = List.filled_by(size, n => Int(n))
    rng.shuffle(edit items)

    ((a, b), building) = timed(() => {
      (
        Grouping.by_key(items, n => labels[n].0),
        Grouping.by_key(items.reversed(), n => labels[n].1),
      )
    })

    for (name, taken) in [
      ("groups and of", time_of(() => Grouping.of(a.groups()))),
      ("restricted_to", time_of(() => a.restricted_to(items[1..]))),
      ("==", time_of(() => a == b)),
      ("subdivides", time_of(() => a.subdivides(b))),
      ("common_refinement", time_of(() => a.common_refinement(b))),
      ("common_coarsening", time_of(() => a.common_coarsening(b))),
      ("changes_to", time_of(() => a.changes_to(b))),
      ("pair_counts", time_of(() => a.pair_counts(b))),
      ("variation_of_information", time_of(() => a.variation_of_information(b))),
      ("fewest_moves", time_of(() => check_moves(shape, a.fewest_moves(b)))),
    ] {
      times_slower = taken.micros() / building.micros()
      report = "{name}, {shape}: {taken.ms()} ms, or {times_slower} times as long as building"
      Console.print(report)
      if times_slower > most_times_slower { slow_calls.push(report) }
    }
  }

  if not slow_calls.is_empty() { fail TooSlow { name: slow_calls.join("; ") } }
}
