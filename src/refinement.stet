// Lowers a layout's cost by batches of moves. Threads propose the moves from a layout that none of
// them can change. Each gain supposes that no other part moves, so a batch can do harm, as when two
// wired parts trade places. Its real effect is measured, and a harmful one is undone.
import parallel
import ./hypergraph { Bay, Hypergraph, Part }
import ./layout { Layout, Move, have_true_weights, inflow, moved }
import ./mixing { mix }
import ./probing { MovedPin, Prober }
import ./waking { Outbox, Region }
import ./wiring { load_of }

const max_batches = 96

// Refinement ends after this many batches in a row that each save under a share of the cost.
const patience = 8
const negligible_share = 1500

// A smaller piece of a batch isn't worth a thread.
const least_moves_per_worker = 32

// Each worker proposes for one region of the parts, and measures one piece of each batch.
type Crew { workers: List<Worker>, outboxes: List<Outbox> }

type Worker {
  region: Region,
  prober: Prober,
  parts: List<Part> = [],
  moves: List<Move> = [],
  moved_pins: List<MovedPin> = [],
  rise: Int = 0,
}

pub fn refine(graph: Hypergraph, capacities: [Int], seed: u64, edit layout: Layout) {
  require capacities.size == layout.loads.size
  proved require layout.has_true_loads(graph)
  claim layout.has_true_loads(graph) and does_no_harm(graph, capacities, old layout, layout)

  var crew = Crew(graph, edit layout)

  // One part in `sparseness` may propose. The fewer that do, the less their moves interfere.
  var sparseness: u64 = 2, idle_batches = 0
  for number in 0..max_batches {
    cost_before = layout.cost
    if not crew.try_batch(graph, capacities, mix(seed, number), sparseness, edit layout) {
      sparseness = min(2 * sparseness, 16)
    }

    is_idle = cost_before - layout.cost <= cost_before / negligible_share
    idle_batches = if is_idle { idle_batches + 1 } else { 0 }
    if idle_batches == patience { break }
  }
}

// The running cost is no higher, and no bay's parts put it newly or further over its capacity.
spec fn does_no_harm(graph: Hypergraph, capacities: [Int], before: Layout, after: Layout) -> Bool {
  weights = graph.wiring().weights
  after.cost <= before.cost
    and after.loads.size == before.loads.size
    and every bay, capacity in capacities {
      load_of(bay, weights, after.bays()) <= max(capacity, load_of(bay, weights, before.bays()))
    }
}

// Returns whether the batch was kept.
fn Crew.try_batch(
  edit self,
  graph: Hypergraph,
  capacities: [Int],
  seed: u64,
  sparseness: u64,
  edit layout: Layout,
) -> Bool {
  proved require layout.has_true_loads(graph), capacities.size == layout.loads.size
  claim layout.has_true_loads(graph) and does_no_harm(graph, capacities, old layout, layout)

  batch = admit(@propose(graph, layout, seed, sparseness), layout.loads, capacities)
  @apply_unless_harmful(graph, batch, edit layout)
}

fn Crew.new(graph: Hypergraph, edit layout: Layout) -> Crew {
  claim layout.places == old layout.places
    and layout.loads == old layout.loads
    and layout.cost == old layout.cost

  notable = layout.notable_nets(graph)
  count = waking.region_count(graph)
  var outboxes = List.filled(count, Outbox(graph))
  outboxes.parallel_each((index, edit outbox) => {
    for at in index..notable.size by count {
      probing.nudge_notable(graph, layout, notable[at], edit outbox)
    }
  })

  workers = parallel.filled_by(count, index => {
    Worker { region: Region(graph, index), prober: Prober(layout.loads.size) }
  })

  Crew { workers, outboxes }
}

// Returns moves in falling order of gain, and then in the order of their parts. Moves that gain
// nothing are included, since they let a boundary drift until it finds a better place.
fn Crew.propose(
  edit self,
  graph: Hypergraph,
  layout: Layout,
  seed: u64,
  sparseness: u64,
) -> List<Move> {
  claim have_true_weights(result, graph)

  outboxes = @outboxes[..]
  @workers.parallel_each((index, edit worker) => {
    invariant every done in 0..index { have_true_weights(@workers[done].moves, graph) }

    worker.region.receive(outboxes)
    worker.region.draw(seed, sparseness, edit worker.parts)
    worker.parts.remove_range(0, worker.parts.partition_point(part => part < graph.anchors.size))
    worker.moves.clear()
    worker.prober.propose(graph, layout, worker.parts, edit worker.region, edit worker.moves)
  })

  for edit outbox in @outboxes { outbox.clear() }

  // Few moves gain anything, so only those are sorted.
  var moves = List<Move>()
  moves.reserve(@workers.sum(worker => worker.moves.size))
  for worker in @workers {
    for move in worker.moves {
      if move.gain > 0 { moves.push(move) }
    }
  }

  moves.sort_by_int(move => -move.gain)
  for worker in @workers {
    for move in worker.moves {
      if move.gain == 0 { moves.push(move) }
    }
  }

  moves
}

// Returns the moves that the bays have room for, in the same order. It starts from all of them, so
// that full bays can still trade parts, and turns the last arrivals away from each overfull bay.
fn admit(take moves: List<Move>, loads: [Int], capacities: [Int]) -> List<Move> {
  require loads.size == capacities.size
  proved require every move in moves { move.weight >= 0 }
  claim every bay in 0..loads.size {
    loads[bay] + inflow(result, bay) <= max(capacities[bay], loads[bay])
  }

  claim every move in result { (old moves).has(move) }

  var rooms = List.filled_by(capacities.size, bay => i128(max(capacities[bay] - loads[bay], 0)))
  var last_arrival = List.filled(rooms.size, -1), arrival_before = List.filled(moves.size, -1)
  spec spare = rooms
  for index, move in moves {
    invariant are_rooms_after(rooms, spare, moves[..index])

    rooms[move.from] += move.weight
    rooms[move.to] -= move.weight
    arrival_before[index] = replace(edit last_arrival[move.to], index)
  }

  // A part that's turned away goes home, which may overfill that bay in turn.
  var refused = List<(Int, Bay)>(), to_check = List.filled_by(rooms.size, bay => bay)
  while to_check.pop() is some(bay) {
    invariant are_rooms_after(rooms, spare, moves)
      and are_kept_or_refused(moves, refused, old moves)

    // Every overfull bay is waiting to be checked, so none is left when the loop ends.
    invariant every other in 0..rooms.size { rooms[other] >= 0 or to_check.has(other) }

    while rooms[bay] < 0 {
      invariant are_rooms_after(rooms, spare, moves)
        and are_kept_or_refused(moves, refused, old moves)
      invariant every other in 0..rooms.size {
        rooms[other] >= 0 or other == bay or to_check.has(other)
      }

      index = last_arrival[bay]
      last_arrival[bay] = arrival_before[index]
      Move { from, to, .. } = moves[index]
      refused.push((index, to))
      redirect(edit moves, index, from, edit rooms)
      to_check.push(from)
    }
  }

  // One heavy part can push out lighter ones before it's turned away too, so they get another try.
  refused.sort_by_int(((index, _)) => index)
  for (index, to) in refused {
    invariant are_rooms_after(rooms, spare, moves)
      and are_kept_or_refused(moves, refused, old moves)
    invariant every room in rooms { room >= 0 }

    if moves[index].weight <= rooms[to] { redirect(edit moves, index, to, edit rooms) }
  }

  moves.retain(move => move.to != move.from)
  moves
}

// Sends a part to another bay than the one that its move had.
inline fn redirect(edit moves: [Move], index: Int, to: Bay, edit rooms: [i128]) {
  claim every bay in 0..rooms.size {
    rooms[bay] + inflow(moves, bay) == (old rooms)[bay] + inflow(old moves, bay)
  }

  claim moves == (old moves).with_item_at(index, Move { ..(old moves)[index], to })
  spec move_was = (old moves)[index]
  claim every bay in 0..rooms.size {
    rooms[bay]
      == (old rooms)[bay]
        + (if bay == move_was.to { move_was.weight } else { 0 })
        - (if bay == to { move_was.weight } else { 0 })
  }

  edit move = moves[index]
  rooms[move.to] += move.weight
  rooms[to] -= move.weight
  move.to = to
}

spec fn are_rooms_after(rooms: [i128], spare: [i128], moves: [Move]) -> Bool {
  rooms.size == spare.size
    and every bay in 0..rooms.size { rooms[bay] == spare[bay] - inflow(moves, bay) }
}

// Each move is as it was proposed, or else stays at home. So would each refused one be.
spec fn are_kept_or_refused(moves: [Move], refused: [(Int, Bay)], proposed: [Move]) -> Bool {
  moves.size == proposed.size
    and (every index, move in moves {
      Move { ..move, to: proposed[index].to } == proposed[index]
        and (move.to == proposed[index].to or move.to == move.from)
    })
    and every pair in refused {
      proposed.get(pair.0) is some(move) and (pair.1 == move.to or pair.1 == move.from)
    }
}

// Returns whether the batch was kept.
fn Crew.apply_unless_harmful(
  edit self,
  graph: Hypergraph,
  batch: [Move],
  edit layout: Layout,
) -> Bool {
  proved require layout.has_true_loads(graph), have_true_weights(batch, graph)
  claim layout.has_true_loads(graph) and layout.cost <= old layout.cost
  claim layout.loads.size == old layout.loads.size

  // The batch is made whole or not at all.
  claim layout.bays() == if result { moved(old layout.bays(), batch) } else { old layout.bays() }
  claim every bay in 0..layout.loads.size {
    layout.loads[bay] == (old layout.loads)[bay] + if result { inflow(batch, bay) } else { 0 }
  }

  if batch.is_empty() { return true }

  layout.begin(batch)
  count = (batch.size / least_moves_per_worker).clamp(1, @workers.size)
  edit workers = @workers[..count]
  edit outboxes = @outboxes[..]
  parallel.each_index(count, index => {
    edit worker = workers[index]
    moves = batch[batch.size * index / count..batch.size * (index + 1) / count]
    worker.moved_pins.clear()
    worker.rise =
      worker.prober.measure(graph, layout, moves, edit outboxes[index], edit worker.moved_pins)
  })

  var rise = 0
  for worker in workers {
    rise += worker.rise
    for pin in worker.moved_pins {
      rise += graph.nets.weight(pin.net) * layout.move_pin(pin.net, pin.from, pin.to)
    }
  }

  if rise <= 0 {
    layout.finish(batch, rise)
    return true
  }

  layout.abandon(batch)
  for worker in workers {
    for pin in worker.moved_pins { _ = layout.move_pin(pin.net, pin.to, pin.from) }
  }

  for edit outbox in outboxes { outbox.clear() }
  false
}
