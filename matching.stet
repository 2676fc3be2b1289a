// Pairs the groups of one numbering with those of another, so that they share as much as possible.
import graph { Network }
import ./numbering { Numbering }

// The most positions that paired groups can share, when no group is in more than one pair.
//
// This is a flow of one unit from each of the first's groups, either through one of the second's or
// straight to the sink. A unit costs less the more it shares, so the cheapest flow shares the most.
// Unlike a table of every group against every other, it takes memory only for those that overlap.
pub fn most_shared(first: Numbering, second: Numbering) -> Int {
  require first.size() == second.size()

  overlaps = first.overlaps(second)
  largest = overlaps.map(overlap => overlap.size).max() else return 0

  // The nodes are the first's groups, then the second's, and then the source and the sink.
  first_count = first.group_count()
  source = first_count + second.group_count()
  sink = source + 1

  // The overlaps' edges come first, so each has its overlap's index.
  var edges: List<(Int, Int)> =
    overlaps.map(overlap => (overlap.first, first_count + overlap.second))
  var costs = overlaps.map(overlap => u32(largest - overlap.size))
  for node in 0..first_count {
    edges.extend([(source, node), (node, sink)])
    costs.extend([0, u32(largest)])
  }

  for node in first_count..source {
    edges.push((node, sink))
    costs.push(0)
  }

  network = Network.from_edges(sink + 1, edges) else panic("too many groups to pair up")
  capacities = List.filled(edges.size, u32(1))
  flow = network.min_cost_flow(source, sink, capacities, costs, first_count)

  var shared = 0
  for edge, overlap in overlaps {
    if flow.edge_flows[edge] > 0 { shared += overlap.size }
  }

  shared
}
