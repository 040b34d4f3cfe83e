import ./plain/graphs { Graph }
import ./plain/splits
import ./samples { Sketch, plain_cost, plain_loads }

test "every part gets one of the bays" (sketch: Sketch, first: u8, more: List<u8>, seed: u64) {
  capacities = ([first] + more).map(capacity => Int(capacity))
  bay_of = assign(sketch.graph(), capacities, seed)
  expect bay_of.size == sketch.graph().part_count() and bay_of.all(bay => bay < capacities.size)
}

test "a long grid is cut across, into bays of different sizes" {
  graph = samples.grid(4, 60)
  capacities = [40, 120, 80]
  bay_of = assign(graph, capacities, 1)
  expect plain_loads(graph, bay_of, 3) == capacities and plain_cost(graph, bay_of) == 8
}

test "a side that will be split again keeps some room for that" {
  expect goal_for(900, [400, 400, 400], 1) == Goal { targets: [300, 600], limits: [400, 700] }
  expect goal_for(900, [100, 200], 1) == Goal { targets: [300, 600], limits: [300, 600] }
  expect goal_for(5, [0, 0], 1) == Goal { targets: [0, 5], limits: [0, 5] }
}

test "the largest weights and capacities don't overflow" {
  total = hypergraph.max_count * hypergraph.max_weight
  goal = goal_for(total, List.filled(1024, Int.max_value()), 512)
  expect (goal.targets[0] - total / 2).abs() <= 1 and goal.limits == [total, total]
}

test "bays that aren't needed stay empty" {
  graph = samples.grid(4, 60)
  bay_of = assign(graph, [50, 150, 50, 50, 150, 50], 1)
  expect Set.of(bay_of) == Set.of([1, 4]) and plain_cost(graph, bay_of) == 4
}

test "a tangle is divided as the plain version does it" (seed: u16, slack: samples.Small) {
  graph = samples.tangle(20 + seed % 120, seed)
  capacities = [2, 3, 4].map(ninths => graph.total_weight() * ninths * (100 + slack) / 900)
  expect assign(graph, capacities, seed) == splits.assign(Graph.of(graph), capacities, seed)
}
