import ./aircraft
import ./samples { plain_cost, random_bays }

// Coarsens as far as it can, checks each level against the one above, and returns the last one's
// size.
fn smallest_size(graph: Hypergraph, enough: Int) -> Int {
  level = coarsen(graph, enough, 1) else return graph.part_count()
  bay_of = random_bays(level.graph, 3, 1)
  expect plain_cost(graph, level.expand(bay_of)) == plain_cost(level.graph, bay_of)
  expect level.graph.total_weight() == graph.total_weight()
  smallest_size(level.graph, enough)
}

// Two clusters that each weigh over half the limit can't merge, so it may stop a third short.
test "an aircraft shrinks to about the size that was asked for" {
  expect 50 <= smallest_size(aircraft.generate(3000, 1), 50) <= 67
}
