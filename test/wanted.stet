// A wanted name for each of a million items. Its time is judged against that of `names`.
import groupings { Grouping, NamedMove, Names, Plan }
import random
import ./harness { Limit, Trial, check, time_of, timed }

const size = 1_000_000

// It should take about twice as long at most. The scripts run side by side, so this leaves room for
// a busy machine.
const limit = Limit { most_times_slower: 4, tries: 3 }

// Nearly all of the wanted rows are ignored, or nearly all name a group, or take a closing group's
// name.
type Shape = mostly_the_same | all_split | names_reused

// Returns the names, if they came soon enough.
fn wanted_names(
  name: Str,
  plan: Plan<Int>,
  rows: [(Int, Int)],
  wanted: [(Int, Int)],
) -> Names<Int, Int> {
  spare_names = List.filled_by(size, n => -1 - n)
  limit.enforce(name, () => {
    usual = time_of(() => plan.names(rows, spare_names))
    (answer, taken) = timed(() => plan.names_with_wanted(rows, wanted))
    Trial { answer, taken, usual }
  })
}

// Half of one group leaves it, each item for a new group of its own.
fn check_half_a_million_new_groups() {
  items = List.filled_by(size, n => Int(n))
  second = Grouping.by_key(items, n => if n < size / 2 { 0 } else { n })
  (rows, wanted) = (items.map(n => (n, 0)), items.map(n => (n, n + 1)))

  names = wanted_names("half split", Grouping.one_group(items).plan_to(second), rows, wanted)
  check("the rows", names.rows == rows[..500_000] + wanted[500_000..])
  check("the moves", names.moves.size == 500_000)
  check("the last move", names.moves.last() == NamedMove { item: 999_999, from: 0, to: 1_000_000 })
}

// The second grouping's own table is wanted.
fn check_shape(shape: Shape, edit rng: random.Rng) {
  var rows = List<(Int, Int)>(), wanted = List<(Int, Int)>()
  for n in 0..size {
    (before, after) = match shape {
      :mostly_the_same => (n % 1000, 1000 + if n % 97 == 0 { rng.below(1100) } else { n % 1000 })
      :all_split => (0, n + 1)
      // The lone items join one group, and items from another take over their names.
      :names_reused => match n % 4 {
        0 => (n + 2, 0)
        1 => (0, 0)
        2 => (1, n)
        else => (1, 1)
      }
    }

    rows.push((n, before))
    wanted.push((n, after))
  }

  rng.shuffle(edit rows)
  rng.shuffle(edit wanted)
  plan = Grouping.of_labels(rows).plan_to(Grouping.of_labels(wanted))
  rng.shuffle(edit rows)

  names = wanted_names("{shape}", plan, rows, wanted)
  check("the rows, {shape}", Grouping.of_labels(names.rows) == plan.second)

  (moves, new_groups, wanted_for) = (plan.moves(), Set.of(plan.new_groups()), Map.of_pairs(wanted))
  check("the moves, {shape}", names.moves.map(move => move.item) == moves.map(move => move.item))
  for i, move in moves {
    if new_groups.has(move.to) {
      check("a new name", names.moves[i].to == wanted_for[move.item])
    }
  }
}

fn main() {
  check_half_a_million_new_groups()

  var rng = random.new(1)
  for shape in Shape.all { check_shape(shape, edit rng) }
}
