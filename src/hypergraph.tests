import ./samples

test "each part knows its nets" {
  graph = samples.graph_of([5, 0, 7, 1], [(1, [2, 0]), (3, [0, 1, 2])])
  expect graph.pins(0) == [0, 2] and graph.nets_of(2) == [0, 3] and graph.nets_of(1) == [3]
  expect graph.nets_of(3).is_empty()
  expect graph.total_weight() == 13 and graph.pin_count() == 5
}
