import ./samples { Sketch, Small, graph_of }

test "parts join those that they're most tightly wired to" (seed: u64) {
  graph = graph_of([1, 1, 1, 1], [(9, [0, 2]), (9, [1, 3]), (1, [0, 1]), (3, [0, 1, 2, 3])])
  [a, b, c, d] = cluster(graph, 2, 1, seed).cluster_of else panic("there are four parts")
  expect a == c and b == d and a != b
}

test "every part has a cluster, and none is too heavy" (sketch: Sketch, limit: Small, seed: u64) {
  graph = sketch.graph()
  enough = each(1, 3)
  clustering = cluster(graph, 2 * limit, enough, seed)
  var members = List.filled(clustering.cluster_count, List<Int>())
  for part, weight in graph.part_weights { members[clustering.cluster_of[part]].push(weight) }

  expect clustering.cluster_count >= min(enough, graph.part_count())
  expect members.all(
    weights => weights.size == 1 or (weights.size > 1 and weights.sum() <= 2 * limit)
  )
}

test "conflicts are settled in order" {
  var clusters = Clusters([1, 1, 1, 1], 3)
  expect clusters.join(Proposal { part: 0, target: 1 })
  expect not clusters.join(Proposal { part: 1, target: 0 })  // They chose each other.
  expect not clusters.join(Proposal { part: 1, target: 3 })  // It has been joined.
  expect clusters.join(Proposal { part: 2, target: 0 })      // It follows 0 to 1.
  expect not clusters.join(Proposal { part: 3, target: 1 })  // The cluster is full.
  expect clusters.numbered() == Clustering { cluster_of: [0, 0, 0, 1], cluster_count: 2 }
}

test "scores add up as in a Map, while the table grows" (leaders: List<u8>) {
  var scores = Scores(2), expected = Map<Part, F32>(), drained = List<(Part, F32)>()
  for leader in leaders {
    scores.add(leader, 0.5)
    expected.get_or_insert(leader, 0.0) += 0.5
  }

  scores.drain((leader, total) => drained.push((leader, total)))
  expect drained == expected.map((leader, total) => (leader, total))
  expect scores.slots.all(slot => slot == vacant)
}
