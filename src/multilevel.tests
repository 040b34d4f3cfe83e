import ./aircraft
import ./plain/graphs { Graph }
import ./plain/moves
import ./samples { Sketch, even_capacities }

fn expect_plain_answer(graph: Hypergraph, bay_count: Int, slack: u32, seed: u64) {
  capacities = even_capacities(graph, bay_count, slack)
  expect search(graph, capacities, seed).assignment()
    == moves.search(Graph.of(graph), capacities, seed)
}

test "the search gives the plain version's answer on a sketch" (sketch: Sketch, seed: u64) {
  expect_plain_answer(sketch.graph(), each(2, 5), 10, seed)
}

test "the search gives the plain version's answer on an aircraft" {
  set_time_limit(120s)
  expect_plain_answer(aircraft.generate(1500, 1), 3, each(u32(0), 3), 1)
}

test "the search gives the plain version's answer on a tangle" {
  set_time_limit(120s)
  seed = each(0..4)
  expect_plain_answer(samples.tangle(400, seed), 2 + seed, 3, u64(seed))
}
