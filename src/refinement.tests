import ./samples { Sketch, graph_of, plain_cost, plain_loads, random_bays }

test "a batch whose moves interfere is undone" {
  // Parts 0 and 1 would each gain 4 by joining the other. Together they trade places, and lose 2.
  graph = graph_of([1, 1, 1, 1], [(5, [0, 1]), (1, [0, 2]), (1, [1, 3])])
  var layout = Layout(graph, 2, [0, 1, 0, 1]), awake = List.filled(4, true)
  batch = propose(graph, layout, 1, 1, edit awake)
  expect batch.map(move => (move.part, move.gain)) == [(0, 4), (1, 4)]
  expect awake == [true, true, false, false]

  expect not apply_unless_harmful(graph, batch, edit layout)
  expect layout.bay_of == [0, 1, 0, 1] and layout.cost == 5
  expect apply_unless_harmful(graph, batch[..1], edit layout)
  expect layout.bay_of == [1, 1, 0, 1] and layout.cost == 1
}

test "proposals are sorted by gain, and then by part" {
  graph = graph_of([1, 1, 1, 1], [(2, [0, 1]), (7, [2, 3])])
  var awake = List.filled(4, true)
  moves = propose(graph, Layout(graph, 2, [0, 1, 0, 1]), 1, 1, edit awake)
  expect moves.map(move => move.part) == [2, 3, 0, 1]
}

test "full bays can trade, and the best moves get the room" {
  moves = [
    Move { part: 0, from: 0, to: 1, gain: 9 },
    Move { part: 1, from: 1, to: 0, gain: 5 },
    Move { part: 2, from: 0, to: 1, gain: 1 },
  ]

  expect admit(moves, [1, 1, 1], [2, 1], [2, 1]) == moves[..2]
  expect admit(moves, [1, 1, 1], [2, 1], [2, 2]) == moves
  expect admit(moves, [9, 1, 1], [10, 1], [11, 1]) == moves[1..]
}

test "refining never raises the cost, or adds to a bay beyond its capacity" (
  sketch: Sketch,
  capacities: [u8; 3],
  seed: u8,
) {
  graph = sketch.graph()
  before = random_bays(graph, 3, seed)
  var layout = Layout(graph, 3, before)
  refine(graph, capacities.map(capacity => Int(capacity)), seed, edit layout)
  expect plain_cost(graph, layout.bay_of) <= plain_cost(graph, before)
  for bay, load in plain_loads(graph, layout.bay_of, 3) {
    expect load <= max(Int(capacities[bay]), plain_loads(graph, before, 3)[bay])
  }
}

test "strays are brought home" {
  graph = samples.grid(10, 10)
  halves = List.filled_by(100, part => u16(part / 50))
  var scattered = copy halves
  scattered.swap(11, 77)
  var layout = Layout(graph, 2, scattered)
  refine(graph, [51, 51], 1, edit layout)
  expect layout.bay_of == halves
}
