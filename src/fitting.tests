import ./aircraft
import ./partitioner { partition }
import ./samples { even_capacities, graph_of, plain_cost }
import ./terms { Terms }

test "no step of the search moves an anchor" (seed: u16, bays: samples.Small) {
  graph = samples.tangle(10 + seed % 500, seed)
  count = 2 + bays % 4
  capacities = even_capacities(graph, count, u32(bays / 4))
  rest = Anchored(graph, capacities, samples.some_bays(graph, count, 20, seed))
  searched = multilevel.search(rest.graph, rest.rooms, seed)
  expect searched.assignment()[..rest.graph.anchors.size] == rest.graph.anchors
  fitted = made_to_fit(rest.graph, rest.rooms, seed, searched) catch _ { return }
  expect fitted.assignment()[..rest.graph.anchors.size] == rest.graph.anchors
}

test "heavy parts fill their bays exactly, where plain packing fails" {
  weights = List.filled_by(400, part => 500 + part * part % 499)
  graph = Hypergraph(weights, samples.grid(20, 20).nets)
  capacities = even_capacities(graph, 4, 0)
  expect packing.pack(weights, capacities) is none
  expect partition(graph, capacities, 1).cost < 100
}

// Ignoring the wiring costs about five times as much as the planted plan.
test "whatever its heavy parts, a plan costs about as little as one that's known to fit" {
  set_time_limit(120s)
  seed = each(0..40)
  samples.Planted { graph, capacities, bay_of } = samples.with_heavy_parts(14, seed)
  var terms = Terms {}
  if seed % 4 == 0 {
    terms.fixed = List.filled_by<Bay?>(bay_of.size, part => {
      if part % 50 == 0 { bay_of[part] } else { none }
    })
  }

  expect partition(graph, capacities, u64(seed), terms).cost <= 2 * plain_cost(graph, bay_of)
}

test "wiring that no plan can avoid doesn't excuse ignoring the rest" {
  // No two of the first three parts fit in a bay, and a net of a billion joins them.
  plain = aircraft.generate(600, 1)
  var weights = plain.weights.list()
  weights[..3].fill(4000)
  graph = graph_of(weights, samples.listed(plain.nets) + [(hypergraph.max_weight, [0, 1, 2])])
  capacities = even_capacities(graph, 3, 3)
  usual = partition(plain, even_capacities(plain, 3, 3), 1).cost
  expect partition(graph, capacities, each(u64(1), 2, 3)).cost
    <= 2 * hypergraph.max_weight + 2 * usual
}

test "parts that are much alike keep the packed plan that earlier releases gave" {
  graph = graph_of(
    [1, 3, 2, 2, 0, 0, 2, 2, 2, 1, 1, 2],
    [
      (1, [3, 6]),
      (2, [1, 2, 4, 5, 6, 7, 8, 9]),
      (8, [2, 7]),
      (4, [4, 5]),
      (1, [7, 8, 9, 10, 11]),
      (1, [7, 8, 11]),
      (5, [0, 9, 10]),
      (2, [3, 9, 11]),
      (2, [3, 11]),
      (8, [1, 2]),
      (4, [0, 1, 2, 3, 4, 5, 6, 10, 11]),
      (5, [1, 3, 4, 7]),
    ],
  )
  expect partition(graph, List.filled(7, 3), 1545).bay_of == [1, 0, 1, 2, 0, 0, 3, 4, 5, 3, 2, 6]
}
