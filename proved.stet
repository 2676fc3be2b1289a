// Laws about several calls, or about a caller's closure. Each is a function that makes the calls.
// This file is only here for its proofs, and the package's users can't import it.
import ./groupings { CantName, Grouping, Plan }

// Generic code is proved for the types that it's given.
type Customers = Grouping<Text>

pub proof fn equality_only_sees_items_and_pairs(a: Customers, b: Customers) {
  spec same_pairs = every x: Text {
    every y: Text { a.together(x, y) == b.together(x, y) }
  }

  claim (a == b) == (a.has_same_items(b) and same_pairs)
}

pub fn refining_is_commutative(a: Customers, b: Customers) -> Bool {
  claim if a.has_same_items(b) { succeeds and result }

  a.common_refinement(b) == b.common_refinement(a)
}

pub fn refining_is_associative(a: Customers, b: Customers, c: Customers) -> Bool {
  claim if a.has_same_items(b) and a.has_same_items(c) { succeeds and result }

  a.common_refinement(b).common_refinement(c) == a.common_refinement(b.common_refinement(c))
}

pub fn coarsening_is_commutative(a: Customers, b: Customers) -> Bool {
  claim if a.has_same_items(b) { succeeds and result }

  a.common_coarsening(b) == b.common_coarsening(a)
}

pub fn coarsening_is_associative(a: Customers, b: Customers, c: Customers) -> Bool {
  claim if a.has_same_items(b) and a.has_same_items(c) { succeeds and result }

  a.common_coarsening(b).common_coarsening(c) == a.common_coarsening(b.common_coarsening(c))
}

// Reconciling two groupings that agree never invents a difference.
pub fn agreement_changes_nothing(a: Customers, b: Customers) -> Bool {
  claim if a == b { succeeds and result }

  a.common_refinement(b) == a and a.common_coarsening(b) == a and a.subdivides(b) is :yes
}

pub fn a_whole_plan_gives_the_second_grouping(
  a: Customers,
  b: Customers,
  must_stay: [Text],
) -> Bool {
  claim if a.has_same_items(b)
      and a.agrees_on(b, must_stay)
      and every item in must_stay { a.has(item) } {
    succeeds
  }

  claim if succeeds { result }

  plan = a.plan_to(b, must_stay)
  moving = plan.moves().map(move => move.item)
  prove every item: Text { moving.has(item) == (a.has(item) and not plan.stays(item)) }
  plan.stage([]) == a and plan.stage(moving) == b and not must_stay.any(item => moving.has(item))
}

pub fn a_free_plan_has_the_fewest_moves(a: Customers, b: Customers) -> Bool {
  claim if a.has_same_items(b) { succeeds and result }

  plan = a.plan_to(b)
  spec kept = a.items().filter(item => plan.stays(item))
  prove a.agrees_on(b, kept)
  prove a.count_outside(kept) == plan.move_count()
  plan.moves().size == a.fewest_moves(b)
}

// So one plan's names can be the rows for the next.
pub fn names_describe_the_second_grouping(
  plan: Plan<Text>,
  rows: [(Text, Text)],
  spare_names: [Text],
) -> List<(Text, Text)> {
  claim if succeeds { plan.second.is_described_by(result) }

  plan.names(rows, spare_names).rows
}

// So `names`, which is this call, never reaches its panic.
pub fn wanting_nothing_is_never_refused(
  plan: Plan<Text>,
  rows: [(Text, Text)],
  spare_names: [Text],
) {
  claim never fails CantName(_)

  _ = plan.names_with_wanted(rows, [], spare_names)
}

pub data NoKey {}

// A function that takes a closure is only proved for the closures that it's given. This key reads
// any table, so it stands for every key that gives each item one answer or fails.
pub fn grouping_by_any_key(items: [Text], keys: Map<Text, Int>) -> Customers fails NoKey {
  claim succeeds == every item in items { keys.has(item) }
  claim if succeeds {
    every item: Text { result.has(item) == items.has(item) }
  }

  claim if succeeds {
    every a in items {
      every b in items { result.together(a, b) == (keys.get(a) == keys.get(b)) }
    }
  }

  Grouping.by_key(items, item => keys.get(item) else fail NoKey {})
}

// Returns the items that the key was called with.
pub fn the_key_is_called_once_for_each_item(items: [Text], keys: Map<Text, Int>) -> List<Text> {
  claim every item: Text { result.has(item) == items.has(item) }
  claim result.all_distinct(item => item)

  var asked = List<Text>()
  _ = Grouping.by_key(items, item => {
    asked.push(item)
    keys.get(item)
  })

  asked
}
