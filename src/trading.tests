import random
import ./plain/trades as plain
import ./samples { Sketch, graph_of, plain_loads, random_bays }

test "a bay trades with the next partner when the roomiest can't help" {
  graph = graph_of([10, 10, 30, 9, 9], [])
  var layout = Layout(graph, 3, [0, 0, 1, 2, 2])
  trade(graph, [18, 35, 20], edit layout)
  expect layout.loads == [18, 30, 20]
}

test "trading never adds to a bay beyond its capacity" (sketch: Sketch, limits: [u8; 3], seed: u8) {
  graph = sketch.graph()
  before = random_bays(graph, 3, seed)
  var layout = Layout(graph, 3, before)
  trade(graph, limits.map(limit => Int(limit)), edit layout)
  for bay, load in plain_loads(graph, layout.assignment(), 3) {
    expect load <= max(Int(limits[bay]), plain_loads(graph, before, 3)[bay])
  }
}

test "parts that come in a few sizes are traded as the plain version does it" (seed: u64) {
  var rng = random.new(seed)
  (count, sizes) = (rng.between(2, 6), rng.between(1, 12))
  (step, spread) = ([7, 40, 1000][rng.below(3)], [1, 2, 5, 30][rng.below(4)])
  var bay_of = List.filled_by(rng.between(1, 200), _ => Bay(rng.below(count)))
  weights = bay_of.map(bay => step * rng.below(sizes) + rng.below(spread) + count - bay)
  graph = graph_of(weights, [])
  capacities = plain_loads(graph, bay_of, count).map(load => max(load + rng.between(-90, 60), 0))

  var layout = Layout(graph, count, bay_of)
  trade(graph, capacities, edit layout)
  plain.trade(weights, capacities, edit bay_of)
  expect layout.assignment() == bay_of
}

test "a weight that came from another partner isn't skipped when the search resumes" {
  recent = [Trade { given: 21, taken: 20 }, Trade { given: 13, taken: 12 }]
  graph = graph_of([12, 21, 10, 20, 21], [])
  (givers, takers) = (Stock(graph, [0, 1]), Stock(graph, [2, 3, 4]))
  expect next_trade(givers.weights, takers.weights, 9, 5, recent) == Trade { given: 12, taken: 10 }
}
