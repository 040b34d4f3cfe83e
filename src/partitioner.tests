import ./aircraft
import ./samples { Sketch, best_cost, even_capacities, graph_of, plain_cost, plain_loads }

test "any plan is within its capacities, and has the cost that it states" (
  sketch: Sketch,
  first_capacity: u8,
  more_capacities: List<u8>,
  seed: u64,
) {
  graph = sketch.graph()
  capacities = ([first_capacity] + more_capacities).map(capacity => Int(capacity))
  found = partition(graph, capacities, seed) catch _ {
    // If the bays could each waste the heaviest part's weight, a plan is easy to find.
    expect capacities.sum(capacity => max(capacity - 9, 0)) <= graph.total_weight()
    return
  }

  expect found.bay_of.size == graph.part_count() and found.bay_of.all(bay => bay < capacities.size)
  expect found.loads == plain_loads(graph, found.bay_of, capacities.size)
  for bay, load in found.loads { expect load <= capacities[bay] }
  expect found.cost == plain_cost(graph, found.bay_of)
}

test "it says why there's no plan" {
  graph = graph_of([3, 3, 3], [])
  expect partition(graph, [2, 2, 2, 2, 2], 1) fails :part_too_heavy
  expect partition(graph, [4, 4], 1) fails :total_too_heavy
  expect partition(graph, [5, 4], 1) fails :not_found
  expect partition(graph, [6, 3], 1).loads == [6, 3]
}

test "no parts, weightless parts and huge numbers all get a plan" {
  expect partition(graph_of([], []), [0, 0], 1).loads == [0, 0]
  expect partition(graph_of([0, 0, 0], [(1, [0, 1, 2])]), [0, 0], 1).cost == 0

  heaviest = hypergraph.max_weight
  graph = graph_of(List.filled(3, heaviest), List.filled(5, (heaviest, [0, 1, 2])))
  expect partition(graph, List.filled(3, heaviest), 1).cost == 10 * heaviest
  expect partition(graph, List.filled(3, Int.max_value()), 1).cost == 0
}

test "groups that are wired loosely to each other get a bay each" {
  // Part p is in group p % 4. Each group is a ring with chords, and a light net joins it to the
  // next.
  var nets = List<(Int, List<u32>)>()
  for part in 0..2000 {
    nets.push((5, [part, part + 4, part + 124].map(pin => u32(pin % 2000))))
  }

  for group in 0..3 { nets.push((1, [u32(group), u32(group + 1)])) }
  expect partition(graph_of(List.filled(2000, 1), nets), List.filled(4, 515), 1).cost == 3
}

test "a grid's plan is close to the four squares that cost 80" {
  expect partition(samples.grid(40, 40), List.filled(4, 412), each(u64(1), 2)).cost <= 92
}

test "bays with no room to spare cost little more wiring than roomy ones" {
  graph = aircraft.generate(3000, 1)
  cost_at = [u32(0), 3].map(slack => partition(graph, even_capacities(graph, 4, slack), 1).cost)
  expect cost_at[0] <= cost_at[1] * 120 / 100
}

test "on tiny, tight inputs, it's close to trying every assignment" {
  var possible = 0, found = 0, best_total = 0, found_total = 0
  for seed in 0..100 {
    graph = aircraft.generate(7, u64(seed))
    capacities = even_capacities(graph, 3, 10)
    best = best_cost(graph, capacities, _ => true)
    possible += Int(best is not none)
    cost = partition(graph, capacities, 1).cost catch reason {
      expect reason == :not_found or best is none
      continue
    }

    found += 1
    found_total += cost
    best_total += best else panic("there's a plan that trying everything missed")
  }

  expect possible >= 50 and found >= possible * 95 / 100
  expect best_total <= found_total <= best_total * 110 / 100
}

test "fixing no part changes nothing, and fixing some as a good plan has them costs little" {
  graph = aircraft.generate(3000, 1)
  capacities = even_capacities(graph, 4, 3)
  good = partition(graph, capacities, 2)
  var fixed = List.filled_by<Bay?>(3000, _ => none)
  expect partition(graph, capacities, 2, Terms { fixed }) == good
  for part in 0..3000 by each(1, 2, 100, 3000) { fixed[part] = good.bay_of[part] }
  expect partition(graph, capacities, 1, Terms { fixed }).cost <= good.cost * 125 / 100
}

test "that holds however the fixed parts' bays are numbered" {
  stripes = List.filled_by(640, part => Bay(part / 80 * 3 % 8))
  fixed = List.filled_by<Bay?>(640, part => if part % 7 == 0 { stripes[part] } else { none })
  expect partition(samples.grid(8, 80), List.filled(8, 84), 1, Terms { fixed }).cost <= 60
}
