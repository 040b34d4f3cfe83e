import random
import ./aircraft
import ./plain/graphs { Graph }
import ./plain/moves as plain
import ./samples { Sketch, Small, graph_of, plain_cost, plain_loads, random_bays }

test "a batch whose moves interfere is undone" {
  // Parts 0 and 1 would each gain 4 by joining the other. Together they trade places, and lose 2.
  graph = graph_of([1, 1, 1, 1], [(5, [0, 1]), (1, [0, 2]), (1, [1, 3])])
  var layout = Layout(graph, 2, [0, 1, 0, 1])
  var crew = Crew(graph, edit layout)
  batch = crew.propose(graph, layout, 1, 1)
  expect batch.map(move => (move.part, move.gain)) == [(0, 4), (1, 4)]
  crew.workers[0].region.draw(1, 1, edit crew.workers[0].parts)
  expect crew.workers[0].parts == [0, 1]

  expect not crew.apply_unless_harmful(graph, batch, edit layout)
  expect layout.assignment() == [0, 1, 0, 1] and layout.cost == 5
  expect crew.apply_unless_harmful(graph, batch[..1], edit layout)
  expect layout.assignment() == [1, 1, 0, 1] and layout.cost == 1
}

test "proposals are sorted by gain, and then by part" {
  graph = graph_of([1, 1, 1, 1], [(2, [0, 1]), (7, [2, 3])])
  var layout = Layout(graph, 2, [0, 1, 0, 1])
  var crew = Crew(graph, edit layout)
  moves = crew.propose(graph, layout, 1, 1)
  expect moves.map(move => move.part) == [2, 3, 0, 1]
}

test "full bays can trade, and the best moves get the room" {
  moves = [
    Move { part: 0, from: 0, to: 1, gain: 9, weight: 1 },
    Move { part: 1, from: 1, to: 0, gain: 5, weight: 1 },
    Move { part: 2, from: 0, to: 1, gain: 1, weight: 1 },
  ]

  expect admit(moves, [2, 1], [2, 1]) == moves[..2]
  expect admit(moves, [2, 1], [2, 2]) == moves
  expect admit([Move { ..moves[0], weight: 9 }, moves[1], moves[2]], [10, 1], [11, 1]) == moves[1..]
}

test "refining never raises the cost, or adds to a bay beyond its capacity" (
  sketch: Sketch,
  capacities: [u8; 3],
  seed: u8,
) {
  graph = sketch.graph()
  before = random_bays(graph, 3, seed)
  var layout = Layout(graph, 3, before)
  refine(graph, capacities.map(capacity => Int(capacity)), seed, edit layout)
  expect plain_cost(graph, layout.assignment()) <= plain_cost(graph, before)
  for bay, load in plain_loads(graph, layout.assignment(), 3) {
    expect load <= max(Int(capacities[bay]), plain_loads(graph, before, 3)[bay])
  }
}

test "strays are brought home" {
  graph = samples.grid(10, 10)
  halves = List.filled_by(100, part => u16(part / 50))
  var scattered = copy halves
  scattered.swap(11, 77)
  var layout = Layout(graph, 2, scattered)
  refine(graph, [51, 51], 1, edit layout)
  expect layout.assignment() == halves
}

fn expect_plain_refinement(graph: Hypergraph, take bay_of: List<u16>, bay_count: Size, seed: u64) {
  capacities = List.filled(bay_count, graph.total_weight() * 11 / 10 / bay_count)
  var layout = Layout(graph, bay_count, bay_of)
  refine(graph, capacities, seed, edit layout)
  plain.refine(Graph.of(graph), capacities, seed, edit bay_of)
  expect layout.assignment() == bay_of and layout.cost == plain_cost(graph, bay_of)
  expect layout.loads == plain_loads(graph, bay_of, bay_count)
}

test "a tangle is refined as the plain version does it" (seed: u16, bays: Small) {
  graph = samples.tangle(100, seed)
  count = bays + 2
  in_blocks = List.filled_by(100, part => u16(part * count / 100))
  expect_plain_refinement(graph, each(in_blocks, random_bays(graph, count, seed)), count, seed)
}

test "so is an aircraft of several regions, and a tangle whose nets reach very many bays" {
  set_time_limit(120s)
  graph = aircraft.generate(2500, 3)
  expect_plain_refinement(graph, random_bays(graph, 5, 1), 5, 1)
  tangle = samples.tangle(600, 2)
  expect_plain_refinement(tangle, random_bays(tangle, 250, 1), 250, 1)
}

test "so is a hub whose wires reach more bays than its buses do" (seed: u16) {
  var rng = random.new(seed)
  nets = List.filled_by(70, net => {
    others = List.filled_by(if net < 60 { 1 } else { 25 }, _ => Part(rng.below(100)))
    (rng.below(9), others + [Part(0)])
  })

  graph = graph_of(List.filled_by(100, part => Int(part > 0)), nets)
  expect_plain_refinement(graph, random_bays(graph, 36, seed), 36, seed)
}

test "any batch is kept just if a fresh count says that it does no harm" (seed: u16, bays: Small) {
  graph = samples.tangle(100, seed)
  count = bays + 2
  var rng = random.new(seed), bay_of = random_bays(graph, count, seed)
  var layout = Layout(graph, count, bay_of)
  var crew = Crew(graph, edit layout)
  for _ in 0..12 {
    one_in = [1, 3, 30][rng.below(3)]
    var after = copy bay_of, batch = List<Move>()
    for part, from in bay_of {
      if rng.below(one_in) > 0 { continue }
      after[part] = Bay((from + 1 + rng.below(count - 1)) % count)
      batch.push(Move {
        part: Part(part),
        from,
        to: after[part],
        gain: 0,
        weight: graph.weights.of(part),
      })
    }

    rng.shuffle(edit batch)
    is_harmless = plain_cost(graph, after) <= plain_cost(graph, bay_of)
    expect crew.apply_unless_harmful(graph, batch, edit layout) == is_harmless
    if is_harmless { bay_of = after }
    expect layout.assignment() == bay_of and layout.cost == plain_cost(graph, bay_of)
  }
}
