import ./samples { Sketch, graph_of, plain_loads, random_bays }

test "a bay trades with the next partner when the roomiest can't help" {
  graph = graph_of([10, 10, 30, 9, 9], [])
  var layout = Layout(graph, 3, [0, 0, 1, 2, 2])
  trade(graph, [18, 35, 20], edit layout)
  expect layout.loads == [18, 30, 20]
}

test "trading never adds to a bay beyond its capacity" (sketch: Sketch, limits: [u8; 3], seed: u8) {
  graph = sketch.graph()
  before = random_bays(graph, 3, seed)
  var layout = Layout(graph, 3, before)
  trade(graph, limits.map(limit => Int(limit)), edit layout)
  for bay, load in plain_loads(graph, layout.assignment(), 3) {
    expect load <= max(Int(limits[bay]), plain_loads(graph, before, 3)[bay])
  }
}
