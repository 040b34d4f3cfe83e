import ./samples { Sketch, plain_cost, plain_loads, random_bays, some_bays }

test "a plan for the rest costs the same, and leaves the same room" (sketch: Sketch, seed: u8) {
  graph = sketch.graph()
  fixed = some_bays(graph, 3, each(1, 3), seed)
  rest = Anchored(graph, List.filled(3, graph.total_weight()), fixed)
  placed = rest.graph.anchors + random_bays(rest.graph, 3, seed)[rest.graph.anchors.size..]
  bay_of = rest.expand(placed)
  for part, bay in fixed { expect bay is none or bay == bay_of[part] }
  expect plain_cost(graph, bay_of) == plain_cost(rest.graph, placed)
  for bay, load in plain_loads(graph, bay_of, 3) {
    expect graph.total_weight() - load == rest.rooms[bay] - plain_loads(rest.graph, placed, 3)[bay]
  }
}
