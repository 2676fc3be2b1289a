// Plans, stages and names on a million customers, which takes too long to run on every change.
import ../test/plans

fn main() { plans.check_shapes(1_000_000) }
