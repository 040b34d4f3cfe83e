import ./samples { Sketch, graph_of, plain_loads, random_bays }

test "the part that's least tied to an overfull bay leaves, for a bay that it's wired to" {
  graph = graph_of([1, 1, 1, 1], [(9, [0, 1]), (3, [1, 2]), (2, [2, 3])])
  var layout = Layout(graph, 3, [0, 0, 0, 2])
  rebalance(graph, [2, 9, 2], edit layout)
  expect layout.assignment() == [0, 0, 2, 2]
}

test "a bay stays overfull only if none of its parts fits elsewhere" (
  sketch: Sketch,
  small_capacities: [u8; 3],
  seed: u8,
) {
  graph = sketch.graph()
  capacities = small_capacities.map(capacity => Int(capacity))
  before = random_bays(graph, 3, seed)
  var layout = Layout(graph, 3, before)
  rebalance(graph, capacities, edit layout)

  loads = plain_loads(graph, layout.assignment(), 3)
  for bay, load in loads {
    expect load <= max(capacities[bay], plain_loads(graph, before, 3)[bay])
  }

  for part, weight in graph.weights.list() {
    home = layout.bay_of(part)
    if weight == 0 or loads[home] <= capacities[home] { continue }
    for bay, load in loads { expect load + weight > capacities[bay] }
  }
}
