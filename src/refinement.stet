// Lowers a layout's cost by batches of moves. Threads propose the moves from a layout that none of
// them can change. Each gain supposes that no other part moves, so a batch can do harm, as when two
// wired parts trade places. Its real effect is measured, and a harmful one is undone.
import parallel
import ./hypergraph { Hypergraph, Part }
import ./layout { Gains, Layout, Move }
import ./mixing { mix }

const parts_per_piece = 1024
const max_batches = 96

// Refinement ends after this many batches in a row that each save under a share of the cost.
const patience = 8
const negligible_share = 1500

// A move wakes the other pins of its nets, unless a net has more than this.
const largest_waking_net = 64

// Returns with a cost that's no higher, and with no bay newly or further over its capacity.
pub fn refine(graph: Hypergraph, capacities: [Int], seed: u64, edit layout: Layout) {
  // Only a part on a cut net can gain. One that has no move sleeps until a neighbor moves.
  var awake = List.filled(graph.part_count(), false)
  graph.nets.each((net, pins) => if layout.is_cut(net) { wake(pins, edit awake) })

  // One part in `sparseness` may propose. The fewer that do, the less their moves interfere.
  var sparseness: u64 = 2, idle_batches = 0
  for number in 0..max_batches {
    cost_before = layout.cost
    proposals = propose(graph, layout, mix(seed, number), sparseness, edit awake)
    batch = admit(proposals, graph.part_weights, layout.loads, capacities)
    if apply_unless_harmful(graph, batch, edit layout) {
      wake_neighbors(graph, batch, edit awake)
    } else {
      sparseness = min(2 * sparseness, 16)
    }

    is_idle = cost_before - layout.cost <= cost_before / negligible_share
    idle_batches = if is_idle { idle_batches + 1 } else { 0 }
    if idle_batches == patience { break }
  }
}

// Returns moves in falling order of gain, and then in the order of their parts. Moves that gain
// nothing are included, since they let a boundary drift until it finds a better place.
fn propose(
  graph: Hypergraph,
  layout: Layout,
  seed: u64,
  sparseness: u64,
  edit awake: [Bool],
) -> List<Move> {
  var buffers = List.filled(awake.size.ceil_div(parts_per_piece), List<Move>())
  parallel.each_index(buffers.size, piece => {
    edit is_awake = awake.chunk_up_to(piece, parts_per_piece)
    first = piece * parts_per_piece
    var parts = List<Part>(), gains = Gains(layout.loads.size)
    for part in first..first + is_awake.size {
      if is_awake[part - first] and mix(seed, part) % sparseness == 0 { parts.push(Part(part)) }
    }

    for index, part in parts {
      layout.prefetch(graph, parts[index..])
      gains.estimate(graph, layout, part)
      if gains.best_neighbor(bay => gains.of_moving_to(bay) >= 0) is some(to) {
        from = layout.bay_of[part]
        buffers[piece].push(Move { part, from, to, gain: gains.of_moving_to(to) })
      } else {
        is_awake[part - first] = false
      }
    }
  })

  var moves = buffers.flatten()
  moves.sort_by_int(move => -move.gain)
  moves
}

// Returns the moves that the bays have room for, in the same order. It starts from all of them, so
// that full bays can still trade parts, and turns the last arrivals away from each overfull bay.
fn admit(moves: [Move], weights: [Int], loads_before: [Int], capacities: [Int]) -> List<Move> {
  limits = List.filled_by(capacities.size, bay => max(capacities[bay], loads_before[bay]))
  var loads = loads_before.list(), arrivals = List.filled(limits.size, List<Int>())
  for index, move in moves {
    loads[move.from] -= weights[move.part]
    loads[move.to] += weights[move.part]
    arrivals[move.to].push(index)
  }

  // A part that's turned away goes home, which may overfill that bay in turn.
  var is_admitted = List.filled(moves.size, true)
  var to_check = List.filled_by(limits.size, bay => bay)
  while to_check.pop() is some(bay) {
    while loads[bay] > limits[bay] {
      index = arrivals[bay].pop() else panic("a bay with no arrivals is within its limit")
      move = moves[index]
      is_admitted[index] = false
      loads[bay] -= weights[move.part]
      loads[move.from] += weights[move.part]
      to_check.push(move.from)
    }
  }

  // One heavy part can push out lighter ones before it's turned away too, so they get another try.
  var batch = List<Move>()
  for index, move in moves {
    if not is_admitted[index] {
      if loads[move.to] + weights[move.part] > limits[move.to] { continue }
      loads[move.from] -= weights[move.part]
      loads[move.to] += weights[move.part]
    }

    batch.push(move)
  }

  batch
}

// Returns whether the batch was kept.
fn apply_unless_harmful(graph: Hypergraph, batch: [Move], edit layout: Layout) -> Bool {
  cost_before = layout.cost
  parts = batch.map(move => move.part)
  for index, move in batch {
    layout.prefetch(graph, parts[index..])
    layout.move(graph, move.part, move.to)
  }

  if layout.cost <= cost_before { return true }

  for move in reverse batch { layout.move(graph, move.part, move.from) }
  false
}

fn wake_neighbors(graph: Hypergraph, batch: [Move], edit awake: [Bool]) {
  for move in batch {
    for net in graph.nets_of(move.part) {
      pins = graph.pins(net)
      if pins.size <= largest_waking_net { wake(pins, edit awake) }
    }
  }
}

fn wake(parts: [Part], edit awake: [Bool]) {
  for part in parts { awake[part] = true }
}
