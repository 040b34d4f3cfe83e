import ./layout { Layout }
import ./samples { Sketch, graph_of, plain_cost, plain_loads, random_bays, some_bays }
import ./terms { count_moves }

fn saved(
  graph: Hypergraph,
  capacities: [Int],
  earlier: [Bay],
  now: [Bay],
  limit: Int,
) -> List<Bay> {
  places = List.filled_by<Bay?>(earlier.size, part => earlier[part])
  var draft = Draft(Layout(graph, capacities.size, now), capacities, places)
  save(graph, places, limit, edit draft)
  draft.layout.assignment()
}

test "each further move goes to the next largest saving" {
  // Part 0 is too heavy to move, and draws each of the others by its own number.
  graph = graph_of([50] + List.filled(20, 1), List.filled_by(20, at => (at + 1, [0, Part(at + 1)])))
  earlier = [Bay(0)] + List.filled(20, Bay(1))
  limit = each(0, 1, 7, 20)
  expect saved(graph, [70, 20], earlier, earlier, limit)
    == List.filled_by(21, part => Bay(Int(0 < part <= 20 - limit)))
}

test "parts that are wired tightly move together, if that beats moving one alone" {
  graph = graph_of([9, 1, 1, 1], [(99, [1, 2]), (9, [0, 1]), (9, [0, 2]), (10, [0, 3])])
  earlier: List<Bay> = [0, 1, 1, 1]
  expect saved(graph, [12, 3], earlier, earlier, 1) == [0, 1, 1, 0]
  expect saved(graph, [12, 3], earlier, earlier, 2) == [0, 0, 0, 1]
}

test "full bays trade many pairs of parts" {
  // Parts 0 and 1 are too heavy to trade. Each draws the 50 light parts that aren't with it.
  nets = List.filled_by(100, at => (1 + at, [Part(at % 2), Part(at + 2)].list()))
  graph = graph_of([500, 900] + List.filled(100, 1), nets)
  earlier = List.filled_by(102, part => Bay((part + Int(part >= 2)) % 2))
  expect saved(graph, [550, 950], earlier, earlier, 40)
    == List.filled_by(102, part => if part >= 62 { Bay(part % 2) } else { earlier[part] })
}

test "a move that saves nothing is taken back" {
  graph = graph_of([1, 1, 1, 1], [(5, [0, 1])])
  expect saved(graph, [2, 2, 2], [0, 0, 1, 2], [1, 1, 2, 0], 9) == [0, 0, 1, 2]
}

test "saving does no harm, and keeps a true count of its moves" (sketch: Sketch, seed: u16) {
  graph = sketch.graph()
  (before, earlier) = (random_bays(graph, 3, seed), some_bays(graph, 3, 2, seed + 1))
  capacities = plain_loads(graph, before, 3).map(load => load + seed % 5)
  var draft = Draft(Layout(graph, 3, before), capacities, earlier)
  save(graph, earlier, seed % 7, edit draft)

  after = draft.layout.assignment()
  expect draft.rank() == (plain_cost(graph, after), count_moves(earlier, after))
  expect after == before or draft.rank() < (plain_cost(graph, before), count_moves(earlier, before))
  expect draft.moved <= max(seed % 7, count_moves(earlier, before))
  for bay, load in plain_loads(graph, after, 3) { expect load <= capacities[bay] }
}

test "nets of any size are left out of chains, and don't hide a saving" {
  size = each(largest_small_net + 1, 126, 127, 400)
  bus = (1, List.filled_by(size, part => Part(part)))
  graph = graph_of(List.filled(size, 1), [bus, (9, [1, 2]), (3, [0, 1]), (3, [0, 2])])
  earlier = List.filled_by(size, part => Bay(Int(part == 1 or part == 2 or part == size - 1)))
  after = saved(graph, [size - 1, 3], earlier, earlier, 2)
  expect plain_cost(graph, after) == 1
}
