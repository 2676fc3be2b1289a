// Checks that comparing two groupings takes time roughly in proportion to their items, whatever
// order those were given in. Each time is judged against that of building the groupings, so that
// the machine's speed doesn't matter.
import groupings { Grouping }
import random

const size = 1_000_000
const most_times_slower = 60

data WrongAnswer { name: Text }
data TooSlow { name: Text, times_slower: Int }

fn main() {
  // Two sets of pairs that are offset by one, so that they form a single chain.
  var items = List.filled_by(size, n => Int(n)), rng = random.new(1)
  rng.shuffle(edit items)

  start = Clock.monotonic()
  first = Grouping.by_key(items, n => n / 2)
  second = Grouping.by_key(items, n => (n + 1) / 2)
  built = Clock.monotonic()
  if first.fewest_moves(second) != size / 2 { fail WrongAnswer { name: "fewest_moves" } }

  times_slower = (Clock.monotonic() - built).micros() / (built - start).micros()
  if times_slower > most_times_slower { fail TooSlow { name: "fewest_moves", times_slower } }
}
