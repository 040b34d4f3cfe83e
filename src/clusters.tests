import ./samples

test "conflicts are settled in order" {
  var clusters = Clusters(samples.graph_of([1, 1, 1, 1], []), 3)
  expect clusters.join(Proposal { part: 0, target: 1, weight: 1 })
  expect not clusters.join(Proposal { part: 1, target: 0, weight: 1 })  // They chose each other.
  expect not clusters.join(Proposal { part: 1, target: 3, weight: 1 })  // It has been joined.
  expect clusters.join(Proposal { part: 2, target: 0, weight: 1 })      // It follows 0 to 1.
  expect not clusters.join(Proposal { part: 3, target: 1, weight: 1 })  // The cluster is full.
  expect clusters.numbered() == Clustering { cluster_of: [0, 0, 0, 1], weights: [3, 1] }
}
