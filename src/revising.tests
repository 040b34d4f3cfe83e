import random
import ./aircraft
import ./partitioner
import ./samples {
  Sketch, best_cost, even_capacities, graph_of, plain_cost, plain_loads, plain_moves, random_bays,
  some_bays,
}
import ./terms { Terms }

test "a revision keeps to its terms, and with no limit succeeds if a fresh plan does" (
  sketch: Sketch,
  seed: u16,
) {
  graph = sketch.graph()
  var rng = random.new(seed), earlier = some_bays(graph, 3, 1, seed + 1)
  for edit bay in earlier {
    if rng.below(5) == 0 { bay = none }
  }

  capacities = List.filled_by(3, _ => graph.total_weight() / 3 + rng.below(9))
  fixed = some_bays(graph, 3, 8, seed + 2)
  max_moves: Int? = if rng.below(3) == 0 { none } else { rng.below(8) }
  found = partitioner.partition(graph, capacities, seed, Terms {
    fixed,
    earlier,
    max_moves,
  }) catch _ {
    _ = partitioner.partition(graph, capacities, seed, Terms { fixed }) catch _ { return }
    expect max_moves is not none
    return
  }

  for part, bay in fixed { expect bay is none or bay == found.bay_of[part] }
  for bay, load in plain_loads(graph, found.bay_of, 3) { expect load <= capacities[bay] }
  expect max_moves is not some(limit) or plain_moves(earlier, found.bay_of) <= limit
}

test "large nets and huge weights are revised within their terms too" {
  set_time_limit(120s)
  seed = each(0..4)
  graph = samples.tangle(80, seed)
  capacities = even_capacities(graph, 3, 10)
  var earlier = some_bays(graph, 3, 1, seed)
  earlier[..8].fill(none)
  fixed = some_bays(graph, 3, 10, seed + 1)
  found = partitioner.partition(graph, capacities, 1, Terms { fixed, earlier, max_moves: 20 })
  for part, bay in fixed { expect bay is none or bay == found.bay_of[part] }
  for bay, load in plain_loads(graph, found.bay_of, 3) { expect load <= capacities[bay] }
  expect found.cost == plain_cost(graph, found.bay_of) and plain_moves(earlier, found.bay_of) <= 20
}

test "a sound plan gets cheaper, or stays as it is" (sketch: Sketch, seed: u16) {
  graph = sketch.graph()
  before = random_bays(graph, 3, seed)
  capacities = plain_loads(graph, before, 3).map(load => load + seed % 7)
  earlier = List.filled_by<Bay?>(before.size, part => before[part])
  fixed = List.filled_by<Bay?>(before.size, part => if part % 5 == 4 { before[part] } else { none })
  terms = Terms { fixed, earlier, max_moves: each(0, 2, 1000) }
  after = partitioner.partition(graph, capacities, seed, terms).bay_of
  expect after == before or plain_cost(graph, after) < plain_cost(graph, before)
}

test "scarce moves go to a trade, or make way for a bulky new part" {
  graph = graph_of([9, 1, 1, 1, 1, 5], [])
  expect revise(graph, [9, 9], 1, [0, 0, 0, 0, 0, 1], 2)?.assignment() == [1, 0, 0, 0, 0, 0]
  bulky = graph_of([2, 2, 2, 2, 2, 6], [(9, [0, 5])])
  expect revise(bulky, [8, 8], 1, [0, 0, 0, 1, 1, none], 1)?.bay_of(5) == 1
}

test "with no limit, a good plan changes little, and a poor one is replaced" {
  set_time_limit(120s)
  graph = aircraft.generate(1000, 1)
  capacities = even_capacities(graph, 4, 3)
  good = partitioner.partition(graph, capacities, 2)
  earlier = List.filled_by<Bay?>(1000, part => good.bay_of[part])
  revised = partitioner.partition(graph, capacities, 1, Terms { earlier })
  expect revised.cost <= good.cost and plain_moves(earlier, revised.bay_of) <= 100

  poor = Terms { earlier: some_bays(graph, each(1, 4), 1, 1) }
  expect partitioner.partition(graph, capacities, 2, poor).cost <= good.cost * 125 / 100
}

test "on tiny, tight inputs, it's close to trying every assignment" {
  limit = each(0, 1, 2, 4)
  var possible = 0, found = 0, best_total = 0, found_total = 0
  for seed in 0..100 {
    (graph, count) = (aircraft.generate(7, u64(seed)), 2 + seed % 2)
    capacities = even_capacities(graph, count, 15)
    var earlier = some_bays(graph, count, 1, seed)
    if seed % 3 == 0 { earlier[0] = none }
    best =
      best_cost(graph, capacities, bay_of => plain_moves(earlier, bay_of) <= limit) else continue
    possible += 1
    terms = Terms { earlier, max_moves: limit }
    found_total += partitioner.partition(graph, capacities, 1, terms).cost catch _ { continue }
    found += 1
    best_total += best
  }

  expect possible >= 10 and found >= possible * 95 / 100
  expect best_total <= found_total <= best_total * 105 / 100
}

// It starts from a plan that fits, with heavy parts in some bays. For the earlier plan, some of
// them are crowded into other bays, and light parts take the room that they leave.
test "a revision whose heavy parts have to move is found, given twice the moves that it needs" (
  seed: u64,
) {
  var rng = random.new(seed)
  (count, size) = (rng.between(2, 6), [8, 20, 60][rng.below(3)])
  (heavy_count, heaviest_light) = (rng.between(2, count), rng.between(1, 1 + size / 20))
  var weights = List.filled_by(heavy_count, _ => rng.between(size / 2 + 1, size - 1))
  var known = List.filled_by(heavy_count, part => Bay(part)), capacities = List<Int>()
  for bay in 0..count {
    capacities.push(if bay < heavy_count { size } else { size - rng.below(size / 2) })
    var room = capacities[bay] - (weights[..heavy_count].get(bay) else 0) - rng.below(2)
    while room >= heaviest_light {
      weights.push(rng.between(1, heaviest_light))
      known.push(Bay(bay))
      room -= weights[weights.size - 1]
    }
  }

  var earlier = List.filled_by<Bay?>(known.size, part => known[part])
  for heavy in 1..heavy_count {
    if heavy > 1 and rng.below(2) == 0 { continue }
    earlier[heavy] = Bay((heavy + rng.between(1, count - 1)) % count)
    var room = weights[heavy]
    for part in heavy_count..known.size {
      if earlier[part] == earlier[heavy] and weights[part] <= room {
        earlier[part] = Bay(heavy)
        room -= weights[part]
      }
    }
  }

  wires = List.filled_by(weights.size, _ => {
    (rng.between(1, 9), List.filled_by(2, _ => hypergraph.Part(rng.below(weights.size))))
  })

  limit = 2 * plain_moves(earlier, known)
  terms = Terms { earlier, max_moves: limit }
  found = partitioner.partition(graph_of(weights, wires), capacities, 1, terms)
  expect plain_moves(earlier, found.bay_of) <= limit
}
