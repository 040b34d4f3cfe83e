import ./aircraft
import ./plain/graphs { Graph }
import ./rewriting { left_out }
import ./samples { Sketch, graph_of, plain_cost, plain_loads, random_bays }

test "inner nets are dropped, equal ones are merged, and parts can be left out" {
  graph = graph_of([1, 2, 4, 8], [(1, [0, 1]), (2, [0, 2]), (4, [0, 1, 2, 3]), (8, [2, 3])])
  expect contract(graph, [1, 1, 0, left_out], [4, 3]) == graph_of([4, 3], [(6, [0, 1])])
}

fn expect_faithful(graph: Hypergraph, cluster_count: Size, seed: u8) {
  cluster_of = random_bays(graph, cluster_count, seed).map(cluster => Part(cluster))
  weights = plain_loads(graph, random_bays(graph, cluster_count, seed), cluster_count)
  coarse = contract(graph, cluster_of, weights)
  coarse_bays = random_bays(coarse, 3, seed)
  fine_bays = cluster_of.map(cluster => coarse_bays[cluster])
  expect plain_cost(coarse, coarse_bays) == plain_cost(graph, fine_bays)
  expect plain_loads(coarse, coarse_bays, 3) == plain_loads(graph, fine_bays, 3)

  pin_lists = samples.listed(coarse.nets).map(((_, pins)) => pins)
  expect Set.of(pin_lists).size == pin_lists.size
}

test "an assignment has the same cost and loads at both levels" (sketch: Sketch, seed: u8) {
  expect_faithful(sketch.graph(), each(1, 3, 6), seed)
}

test "that holds when the work is in several shares" {
  expect_faithful(aircraft.generate(pins_per_group, 1), 50, 1)
}

// The parts of cluster 0 are left out.
fn expect_plain_contraction(graph: Hypergraph, cluster_count: Size, seed: Int) {
  numbers = random_bays(graph, cluster_count, seed).map(cluster => Int(cluster) - 1)
  expected = graphs.contract(Graph.of(graph), numbers)
  cluster_of = numbers.map(number => Part.of(number) else left_out)
  expect Graph.of(contract(graph, cluster_of, expected.weights)) == expected
}

test "a tangle's nets come out as the plain version's do, in the same order" (seed: u16) {
  expect_plain_contraction(samples.tangle(400, seed), each(4, 30, 5000), seed)
}

test "they do in several groups, and when long nets are equal" {
  expect_plain_contraction(samples.tangle(9000, each(0..3)), 1000, 1)
  bus = List.filled_by(600, part => Part(part))
  expect_plain_contraction(graph_of(bus.map(_ => 1), [(1, bus), (2, bus[1..]), (4, bus)]), 200, 1)
}
