// Partitions the smallest hypergraph, by splitting its parts and its bays in two again and again.
import parallel
import ./coarsening
import ./contraction { Clustering }
import ./halves { Goal, Halves, Side }
import ./hypergraph { Bay, Hypergraph, Part }
import ./mixing { mix }
import ./rewriting { left_out }

// Each split coarsens its own hypergraph to this size, and grows a side from several parts there.
const smallest_size = 100
const max_tries = 8
const pins_for_all_tries = 100_000

// A bay is left empty only if the others have this much room to spare.
const spare_percent = 5

// The result may overfill some bays.
pub fn assign(graph: Hypergraph, capacities: [Int], seed: u64) -> List<Bay> {
  require capacities.size >= 1

  bays = bays_to_use(graph, capacities)
  divide(graph, bays, bays.map(bay => capacities[bay]), seed)
}

// Fewer bays need less wiring, so it takes only as many of the largest as hold the parts with ease.
// Those with anchors are in use already.
fn bays_to_use(graph: Hypergraph, capacities: [Int]) -> List<Bay> {
  heaviest = graph.heaviest_weight()
  var bays = Set.of(graph.anchors)
  var needed = i128(graph.total_weight()) * (100 + spare_percent) / 100
  for bay in graph.anchors { needed -= max(capacities[bay] - heaviest, 0) }
  for bay in capacities.sorted_indexes((a, b) => a > b) {
    if needed <= 0 and not bays.is_empty() { break }
    if bays.add(Bay(bay)) { needed -= max(capacities[bay] - heaviest, 0) }
  }

  bays.keys().sorted()
}

// The bays are in rising order, and the capacities are theirs.
fn divide(graph: Hypergraph, bays: [Bay], capacities: [Int], seed: u64) -> List<Bay> {
  if graph.part_count() == graph.anchors.size { return graph.anchors }
  if bays.size == 1 { return List.filled(graph.part_count(), bays[0]) }

  first_bays = [0, capacities.size / 2, capacities.size]
  var goal = goal_for(graph.total_weight(), capacities, first_bays[1])
  goal.first_anchors = graph.anchors.partition_point(bay => bay < bays[first_bays[1]])
  anchors = [graph.anchors[..goal.first_anchors], graph.anchors[goal.first_anchors..]]
  side_of = bisect(graph, goal, seed).side_of
  bays_by_side = parallel.filled_by(2, side => {
    Clustering { cluster_of, weights } = parts_on(graph, Side(side), side_of)
    var half = contraction.contract(graph, cluster_of, weights)
    half.anchors = anchors[side]
    (first, end) = (first_bays[side], first_bays[side + 1])
    divide(half, bays[first..end], capacities[first..end], mix(seed, side))
  })

  var next = [0, 0], bay_of = List<Bay>()
  for side in side_of {
    bay_of.push(bays_by_side[side][next[side]])
    next[side] += 1
  }

  bay_of
}

// Side 0 gets the bays below `middle`. The targets are in proportion to the sides' capacities. Each
// side may use only a share of its spare room, to leave the rest for the splits that follow.
fn goal_for(total_weight: Int, capacities: [Int], middle: Int) -> Goal {
  groups = [capacities[..middle], capacities[middle..]]
  rooms = groups.map(group => group.sum(capacity => i128(min(capacity, total_weight))))
  first_target = Int(mul_fraction(total_weight, rooms[0], rooms[0] + rooms[1]))
  targets = [first_target, total_weight - first_target]
  limits = List.filled_by(2, side => {
    splits_left = 1 + (groups[side].size - 1).bit_width()
    spare = max(rooms[side] - targets[side], 0) / splits_left
    Int(min(targets[side] + spare, i128(total_weight)))
  })

  Goal { targets, limits: [limits[0], limits[1]] }
}

// Returns about amount * part / whole. That product might not fit even in an i128.
fn mul_fraction(amount: Int, part: i128, whole: i128) -> i128 {
  scale = whole / Int.max_value() + 1
  if whole == 0 { 0 } else { amount * (part / scale) / (whole / scale) }
}

fn bisect(graph: Hypergraph, goal: Goal, seed: u64) -> Halves {
  loose = goal.loosened(graph)
  level = coarsening.coarsen(graph, smallest_size, seed) else return best_try(graph, loose, seed)
  var halves = Halves(graph, level.expand(bisect(level.graph, goal, mix(seed, 2)).side_of))
  halves.improve(graph, loose)
  halves
}

fn best_try(graph: Hypergraph, goal: Goal, seed: u64) -> Halves {
  count = (pins_for_all_tries / (graph.pin_count() + 1)).clamp(1, max_tries)
  firsts = List.filled_by(min(count, graph.part_count()), number => {
    Part(mix(seed, number) % u64(graph.part_count()))
  })

  Halves.best_grown_from(graph, goal, firsts)
}

// Keeps one side's parts, in order. A net that was cut keeps its pins on that side, since cutting
// it there again costs one more bay.
fn parts_on(graph: Hypergraph, side: Side, side_of: [Side]) -> Clustering {
  var cluster_of = List.filled(side_of.size, left_out), weights = List<Int>()
  for part, its_side in side_of {
    if its_side != side { continue }
    cluster_of[part] = Part(weights.size)
    weights.push(graph.weights.of(part))
  }

  Clustering { cluster_of, weights }
}
