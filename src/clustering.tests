import ./aircraft
import ./plain/graphs { Graph }
import ./samples { Sketch, Small, graph_of }

test "parts join those that they're most tightly wired to" (seed: u64) {
  graph = graph_of([1, 1, 1, 1], [(9, [0, 2]), (9, [1, 3]), (1, [0, 1]), (3, [0, 1, 2, 3])])
  [a, b, c, d] = cluster(graph, 2, 1, seed).cluster_of else panic("there are four parts")
  expect a == c and b == d and a != b
}

test "every part has a cluster, and none is too heavy" (sketch: Sketch, limit: Small, seed: u64) {
  graph = sketch.graph()
  enough = each(1, 3)
  clustering = cluster(graph, 2 * limit, enough, seed)
  var members = List.filled(clustering.weights.size, List<Int>())
  for part, weight in graph.weights.list() { members[clustering.cluster_of[part]].push(weight) }

  expect clustering.weights.size >= min(enough, graph.part_count())
  expect clustering.weights == members.map(weights => weights.sum())
  expect members.all(
    weights => weights.size == 1 or (weights.size > 1 and weights.sum() <= 2 * limit)
  )
}

fn expect_plain_clusters(graph: Hypergraph, max_weight: Int, enough: Int, seed: u64) {
  expect cluster(graph, max_weight, enough, seed).cluster_of.map(cluster => Int(cluster))
    == graphs.cluster(Graph.of(graph), max_weight, enough, seed)
}

test "a tangle's clusters are the plain version's" (seed: u16, limit: u8) {
  graph = samples.tangle(150, seed)
  expect_plain_clusters(graph, graph.heaviest_weight() * limit / 32, 1 + seed % 100, seed)
}

test "so are those of a tangle whose parts have hundreds of neighbors" (seed: u16) {
  graph = samples.tangle(60, seed, density: 12)
  expect_plain_clusters(graph, graph.total_weight() / each(2, 20), 1, seed)
}

test "so are an aircraft's, when there are several proposers" {
  expect_plain_clusters(aircraft.generate(pins_per_proposer * 3 / 4, 1), each(30, 5000), 1, 1)
}
