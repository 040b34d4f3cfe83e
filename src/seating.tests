import ./samples { Sketch, graph_of, plain_loads, random_bays }

test "a part is heavy if it's over an even share of the spare room" {
  graph = graph_of([2, 5, 0, 3, 1], [])
  expect heavy_parts(graph, [8, 7]) == [1, 3]
  expect heavy_parts(graph, [6, 5]) == [1, 3, 0, 4]
  expect heavy_parts(graph, [Int.max_value(), Int.max_value()]).is_empty()
}

test "with no room to spare, it's just the parts that stand out, if any do" {
  expect heavy_parts(graph_of([40, 9000] + List.filled(960, 1), []), [5000, 5000]) == [1, 0]
  expect heavy_parts(graph_of(List.filled(960, 1), []), [480, 480]).size == 960
}

test "a revision seats the heaviest parts first, and then all the heavy ones" {
  expect groups_to_seat(graph_of([4, 8, 1, 5], []), [11, 11]) == [[1, 3], [1, 3, 0]]
  expect groups_to_seat(graph_of([8, 1, 5], []), [9, 9]) == [[0, 2]]
  expect groups_to_seat(graph_of([8, 1, 5], []), [99, 99]).is_empty()
}

fn seated(graph: Hypergraph, capacities: [Int], heavy: [Part], bay_of: [Bay]) -> List<Bay>? {
  var layout = Layout(graph, capacities.size, bay_of)
  if seat(graph, capacities, heavy, edit layout) { layout.assignment() } else { none }
}

test "the heavy part that's least tied to its bay leaves, for one that it's wired to" {
  graph = graph_of([5, 5, 1, 6, 6], [(9, [1, 2]), (1, [0, 4])])
  expect seated(graph, [8, 8, 8], [0, 1], [0, 0, 0, 1, 2]) == [2, 0, 0, 1, 2]
}

test "if moves have a price, it goes where the fewest parts have to make way" {
  graph = graph_of([9, 3, 3, 3] + List.filled(9, 1), [(2, [0, 4])])
  var layout = Layout(graph, 3, [Bay(0), 1, 1, 1] + List.filled(9, Bay(2)))
  (price, bay) = each((0.1, 2), (1.0, 1))
  toll = Toll { earlier: List.filled_by<Bay?>(13, part => layout.bay_of(part)), price }
  expect seat(graph, [8, 9, 9], [0], edit layout, toll) and layout.bay_of(0) == bay
}

test "a lighter heavy part is unseated only if it has to be" {
  graph = graph_of([9, 5], [(9, [0, 1])])
  expect seated(graph, [6, 9, 9], [0, 1], [0, 1]) == [2, 1]
  expect seated(graph, [6, 9, 4], [0, 1], [0, 1]) == [1, 0]
}

test "heavy parts are seated whenever packing could, and no other part moves" (
  sketch: Sketch,
  small_capacities: [samples.Small; 3],
  seed: u8,
) {
  graph = sketch.graph()
  capacities = small_capacities.map(capacity => graph.total_weight() / 4 + capacity)
  (before, heavy) = (random_bays(graph, 3, seed), heavy_parts(graph, capacities))
  weights = heavy.map(part => graph.weights.of(part))
  after = seated(graph, capacities, heavy, before) else {
    expect packing.pack(weights, capacities) is none
    return
  }

  for part, bay in after { expect bay == before[part] or heavy.has(Part(part)) }
  for bay, load in plain_loads(graph_of(weights, []), heavy.map(part => after[part]), 3) {
    expect load <= capacities[bay]
  }
}
