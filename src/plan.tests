import ./samples { Sketch }

fn example() -> Hypergraph {
  samples.graph_of([4, 1, 2, 3], [(10, [0, 1, 2, 3]), (1, [0, 1]), (100, [1, 3]), (1000, [2])])
}

test "a net costs its weight for each bay beyond its first" {
  expect audit(example(), [4, 4, 4], [0, 1, 2, 1]) is some(plan)
    and plan.cost == 21
    and plan.loads == [4, 4, 2]
}

test "an overfull bay, an unknown bay and a missing or extra part are refused" {
  expect audit(example(), [4, 3, 4], [0, 1, 2, 1]) is none
  expect audit(example(), [9, 9], [0, 1, 2, 1]) is none
  expect audit(example(), [9, 9], [0, 1, 1]) is none
  expect audit(example(), [9, 9], [0, 1, 1, 0, 0]) is none
}

test "the counts match the plain ones" (sketch: Sketch, seed: u8) {
  graph = sketch.graph()
  bay_of = samples.random_bays(graph, 4, seed)
  loads = samples.plain_loads(graph, bay_of, 4)
  expect audit(graph, loads, bay_of)
    == Plan { bay_of, loads, cost: samples.plain_cost(graph, bay_of) }
}

test "they do when the nets are counted in several shares, and one is longer than a share" {
  long = List.filled_by(2 * words_per_share, part => Part(part))
  graph = samples.graph_of(long.map(_ => 1), [(1, long[..9]), (1 << 40, long), (4, long[..2])])
  bay_of = long.map(part => Bay(part % 3))
  expect count_cost(graph.nets, bay_of, 3) == 2 + (2 << 40) + 4
}
