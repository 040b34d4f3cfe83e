// Hypergraphs for the tests of other modules.
import ./hypergraph { Hypergraph, Nets, Part }

// Each net is given as its weight and its pins.
pub fn graph_of(part_weights: [Int], nets: [(Int, List<Part>)]) -> Hypergraph {
  var built = Nets()
  for (weight, pins) in nets { built.add(weight, Set.of(pins).keys().sorted()) }
  Hypergraph(part_weights, built)
}
