// The plain version of rebalancing and refinement, and of the search that's made of all the steps.
import /src/hypergraph { Bay }
import /src/mixing { mix }
import ./graphs { Graph, Net }
import ./splits

type Move { part: Int, from: Bay, to: Bay, gain: Int }

fn bays_of(net: Net, bay_of: [Bay]) -> List<Bay> {
  var bays = net.pins.map(part => bay_of[part]).sorted()
  bays.dedup()
  bays
}

fn cost_of(graph: Graph, bay_of: [Bay]) -> Int {
  graph.nets.sum(net => net.weight * (bays_of(net, bay_of).size - 1))
}

fn rooms_of(graph: Graph, capacities: [Int], bay_of: [Bay]) -> List<Int> {
  var rooms = capacities.list()
  for part, bay in bay_of { rooms[bay] -= graph.weights[part] }
  rooms
}

// Returns the best move to an allowed bay that the part's nets reach, or else to the fallback.
fn best_move(
  graph: Graph,
  bay_of: [Bay],
  part: Int,
  fallback: Bay?,
  is_allowed: fn(Bay) -> Bool,
) -> Move? {
  from = bay_of[part]
  var pulls = Map<Bay, Int>(), loss = 0
  for index in graph.nets_of[part] {
    net = graph.nets[index]
    bays = bays_of(net, bay_of)
    if bays.size > 128 or net.weight == 0 { continue }
    if net.pins.count(pin => bay_of[pin] == from) > 1 { loss += net.weight }
    for bay in bays {
      if bay != from { pulls.get_or_insert(bay, 0) += net.weight }
    }
  }

  var best = fallback, best_pull = 0
  for bay, pull in pulls {
    if pull > best_pull and is_allowed(bay) { (best, best_pull) = (bay, pull) }
  }

  Move { part, from, to: try best, gain: best_pull - loss }
}

fn way_out(graph: Graph, bay_of: [Bay], rooms: [Int], part: Int) -> Move? {
  weight = graph.weights[part]
  if weight == 0 or rooms[bay_of[part]] >= 0 { return none }
  most = try rooms.max()
  roomiest = rooms.find_where(room => room == most and room >= weight).map(bay => Bay(bay))
  best_move(graph, bay_of, part, roomiest, bay => rooms[bay] >= weight)
}

pub fn rebalance(graph: Graph, capacities: [Int], edit bay_of: List<Bay>) {
  var rooms = rooms_of(graph, capacities, bay_of)
  loop {
    var ranked = List
      .filled_by(bay_of.size, part => way_out(graph, bay_of, rooms, part))
      .filter_map(move => move)
    if ranked.is_empty() { return }
    ranked.sort_by(move => F64(-move.gain) / F64(graph.weights[move.part]))
    for Move { part, .. } in ranked {
      move = way_out(graph, bay_of, rooms, part) else continue
      bay_of[part] = move.to
      rooms[move.from] += graph.weights[part]
      rooms[move.to] -= graph.weights[part]
    }
  }
}

fn admit(graph: Graph, moves: [Move], rooms_before: [Int]) -> List<Move> {
  var rooms = rooms_before.map(room => max(room, 0)), arrivals = rooms.map(_ => List<Int>())
  for index, move in moves {
    rooms[move.from] += graph.weights[move.part]
    rooms[move.to] -= graph.weights[move.part]
    arrivals[move.to].push(index)
  }

  var refused = Set<Int>(), to_check = List.filled_by(rooms.size, bay => bay)
  while to_check.pop() is some(bay) {
    while rooms[bay] < 0 and arrivals[bay].pop() is some(index) {
      move = moves[index]
      refused.add(index)
      rooms[bay] += graph.weights[move.part]
      rooms[move.from] -= graph.weights[move.part]
      to_check.push(move.from)
    }
  }

  var batch = List<Move>()
  for index, move in moves {
    if refused.has(index) {
      if rooms[move.to] < graph.weights[move.part] { continue }
      rooms[move.from] += graph.weights[move.part]
      rooms[move.to] -= graph.weights[move.part]
    }

    batch.push(move)
  }

  batch
}

pub fn refine(graph: Graph, capacities: [Int], seed: u64, edit bay_of: List<Bay>) {
  var awake = Set<u32>(), cost = cost_of(graph, bay_of), sparseness: u64 = 2, idle_batches = 0
  for net in graph.nets {
    if bays_of(net, bay_of).size > 1 { awake.extend(net.pins) }
  }

  for number in 0..96 {
    var moves = List<Move>()
    for part in awake.keys().sorted() {
      if mix(mix(seed, number), part) % sparseness != 0 { continue }
      if best_move(graph, bay_of, part, none, _ => true) is some(move) and move.gain >= 0 {
        moves.push(move)
      } else {
        awake.swap_remove(part)
      }
    }

    moves.sort_by_int(move => -move.gain)
    batch = admit(graph, moves, rooms_of(graph, capacities, bay_of))
    var after = copy bay_of
    for move in batch { after[move.part] = move.to }
    saved = cost - cost_of(graph, after)
    idle_batches = if saved <= cost / 1500 { idle_batches + 1 } else { 0 }
    if saved < 0 {
      sparseness = min(2 * sparseness, 16)
    } else {
      (bay_of, cost) = (after, cost - saved)
      for net in batch.flat_map(move => graph.nets_of[move.part]) {
        if graph.nets[net].pins.size <= 64 { awake.extend(graph.nets[net].pins) }
      }
    }

    if idle_batches == 8 { break }
  }
}

fn loosened(graph: Graph, capacities: [Int]) -> List<Int> {
  spare = (capacities.sum(capacity => i128(capacity)) - graph.weights.sum()) / capacities.size
  capacities.map(capacity => capacity + Int(max(min(graph.heaviest(), capacity / 100) - spare, 0)))
}

fn improved(graph: Graph, capacities: [Int], seed: u64, take bay_of: List<Bay>) -> List<Bay> {
  rebalance(graph, loosened(graph, capacities), edit bay_of)
  refine(graph, loosened(graph, capacities), seed, edit bay_of)
  bay_of
}

pub fn search(graph: Graph, capacities: [Int], seed: u64) -> List<Bay> {
  if graphs.coarsen(graph, 160 * capacities.size, mix(seed, 0)) is some((coarse, cluster_of)) {
    coarse_bays = search(coarse, capacities, mix(seed, 1))
    return improved(graph, capacities, mix(seed, 2), cluster_of.map(at => coarse_bays[at]))
  }

  count = (400_000 / (graph.weights.size + graph.pin_count() + 1)).clamp(1, 4)
  starts = List.filled_by(count, number => {
    start_seed = mix(seed, 4 + number)
    improved(graph, capacities, start_seed, splits.assign(graph, capacities, start_seed))
  })

  starts.min_by(bay_of => {
    rooms = rooms_of(graph, loosened(graph, capacities), bay_of)
    (rooms.any(room => room < 0), cost_of(graph, bay_of))
  }) else panic("there's at least one start")
}
