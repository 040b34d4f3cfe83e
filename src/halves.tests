import ./samples { Sketch, graph_of, plain_cost, random_bays }

fn random_halves(graph: Hypergraph, seed: Int) -> Halves {
  Halves(graph, random_bays(graph, 2, seed).map(bay => Side(bay)))
}

fn Halves.plain_cut(self, graph: Hypergraph) -> Int {
  plain_cost(graph, @side_of.map(side => u16(side)))
}

test "a flip leaves the same cut and gains as a fresh start" (sketch: Sketch, flips: List<u8>) {
  graph = sketch.graph()
  var halves = random_halves(graph, flips.size), pass = Pass()
  for choice in flips {
    part = Part(choice % graph.part_count())
    pass.start(halves)
    count = pass.move(graph, part, true)
    pass.moved.push(part)
    for other, gain in pass.gains {
      expect gain <= halves.gains[other] or pass.pins[..count].has(Part(other))
    }

    pass.replay(graph, 1, edit halves)
    expect halves == Halves(graph, halves.side_of) and halves.cut == halves.plain_cut(graph)
  }
}

test "improving never makes a split worse" (sketch: Sketch, seed: u8) {
  graph = sketch.graph()
  third = graph.total_weight() / 3
  rest = graph.total_weight() - third
  goal = Goal { targets: [third, rest], limits: [third + 1, rest] }
  var halves = random_halves(graph, seed)
  before = halves.rank(goal)
  halves.improve(graph, goal)
  expect halves.rank(goal) <= before and halves.cut == halves.plain_cut(graph)
}

test "a long grid is cut across, even with no room to spare" {
  graph = samples.grid(4, 20)
  goal = Goal { targets: [40, 40], limits: [40, 40] }
  var pass = Pass()
  var halves = pass.grow(graph, goal, 0, Halves(graph, List.filled(80, 0)))
  expect halves.loads == [40, 40]
  halves.improve(graph, goal)
  expect halves.rank(goal) == (0, 4)
}

test "full sides trade parts" {
  graph = graph_of([1, 1, 1, 1], [(5, [0, 1]), (5, [2, 3]), (1, [1, 2])])
  goal = Goal { targets: [2, 2], limits: [2, 2] }
  var halves = Halves(graph, [0, 1, 0, 1])
  halves.improve(graph, goal)
  expect halves.rank(goal) == (0, 1)
}
