// Plans, stages and names on many customers. A plan's time is judged against that of counting its
// moves, and the others' against that of building a grouping. slow/plans.stet runs a million.
import groupings { Grouping }
import random
import ./harness { Limit, TooSlow, Trial, WrongAnswer, check, timed }

// The scripts run side by side, so this leaves room for a busy machine.
const limit = Limit { most_times_slower: 8, tries: 3 }

// Counting is at its fastest when the groupings mostly agree, and at its slowest on a chain.
type Shape = mostly_the_same | chain | unrelated | all_split

// Several calls share each `usual` time, so it's only measured once.
fn about_as_fast<R, E>(name: Str, usual: Duration, call: fn() -> R fails E) -> R fails E | TooSlow {
  limit.enforce(name, () => {
    (answer, taken) = timed(call)
    Trial { answer, taken, usual }
  })
}

// Each multiple of 1,000 goes to the next of 12 groups.
fn check_a_thousand_moves() {
  items = List.filled_by(1_000_000, n => Int(n))
  first = Grouping.by_key(items, n => n % 12)
  second = Grouping.by_key(items, n => n % 12 + Int(n % 1000 == 0))
  plan = first.plan_to(second) catch e { fail WrongAnswer { name: "{e}" } }
  check("all groups carry on", plan.carried_on().size == 12)
  check("who moves", plan.moves().map(move => move.item) == items.filter(n => n % 1000 == 0))

  lines = "{plan}"
  check("short lines", lines.lines().size == 1000 and lines.lines().all(line => line.size < 50))
}

fn check_shape(shape: Shape, size: Size, edit rng: random.Rng) {
  var rows = List<(Text, Int)>(), later_rows = List<(Text, Int)>()
  var order = List.filled_by(size, n => Int(n))
  rng.shuffle(edit order)
  for n in order {
    (before, after) = match shape {
      :mostly_the_same => (n % 1000, if rng.below(100) == 0 { rng.below(1100) } else { n % 1000 })
      :chain => (n / 2, (n + 1) / 2)
      :unrelated => (rng.below(size / 3), rng.below(size / 3))
      :all_split => (0, n)
    }

    rows.push(("customer {n}", before))
    later_rows.push(("customer {n}", after))
  }

  rng.shuffle(edit later_rows)
  (first, building) = timed(() => Grouping<Text>.of_labels(rows))
  second = Grouping<Text>.of_labels(later_rows)
  (fewest, counting) = timed(() => first.fewest_moves(second))

  plan = about_as_fast("plan, {shape}", counting, () => first.plan_to(second))
  moving = about_as_fast("moves, {shape}", counting, () => plan.moves()).map(move => move.item)
  check("length, {shape}", moving.size == fewest)

  // All the items that stay are listed, and then just the last one that moves.
  moves = Set.of(moving)
  staying = second.items().filter(item => not moves.has(item))
  same = about_as_fast("many must stay, {shape}", counting, () => first.plan_to(second, staying))
  check("many must stay, {shape}", same == plan)

  kept = moving.last_items(1)
  other = about_as_fast("one must stay, {shape}", counting, () => first.plan_to(second, kept))
  check("one must stay, {shape}", other.moves().all(move => move.item != kept[0]))
  check("its last stage, {shape}", other.stage(second.items()) == second)

  half = moving[..fewest / 2]
  stage = about_as_fast("stage, {shape}", building, () => plan.stage(half + staying))
  check("stage, {shape}", stage.fewest_moves(second) == fewest - half.size)

  rng.shuffle(edit rows)
  spare_names = List.filled_by(size, n => Int(n))
  names = about_as_fast("names, {shape}", building, () => plan.names(rows, spare_names))
  check("names, {shape}", Grouping<Text>.of_labels(names.rows) == second)
  check("named moves, {shape}", names.moves.map(move => move.item) == moving)
  check("printing, {shape}", "{plan}".count("\n") == fewest - 1)
}

pub fn check_shapes(size: Size) {
  var rng = random.new(1)
  for shape in Shape.all { check_shape(shape, size, edit rng) }
}

fn main() {
  check_a_thousand_moves()
  check_shapes(400_000)
}
