// Gets every bay within its capacity once the search is over, in ever blunter ways.
import ./anchoring { Anchored }
import ./choosing
import ./hypergraph { Bay, Hypergraph }
import ./layout { Layout }
import ./multilevel
import ./packing
import ./rebalancing
import ./refusals { NoPlan }
import ./seating
import ./trading

// First it moves or trades single parts. If that isn't enough, it makes two new plans, one around
// the heavy parts and one by weight alone, and chooses between those that fit.
pub fn made_to_fit(graph: Hypergraph, capacities: [Int], seed: u64, take layout: Layout) -> Layout {
  proved require layout.has_true_loads(graph)
  claim if fails { fails :not_found and packing.pack returned none }

  if move_or_trade(graph, capacities, seed, edit layout) { return layout }

  seated = around_heavy_parts(graph, capacities, seed, layout)
  packed = by_weight_alone(graph, capacities, seed) else {
    return seated else fail NoPlan.not_found
  }

  if seated is some(other) and choosing.prefers_seated(graph, packed.cost, other.cost) {
    other
  } else {
    packed
  }
}

// Moves parts out of overfull bays, or else trades them. Returns whether the layout then fits.
fn move_or_trade(graph: Hypergraph, capacities: [Int], seed: u64, edit layout: Layout) -> Bool {
  proved require layout.has_true_loads(graph)
  claim layout.has_true_loads(graph)

  if layout.fits(capacities) { return true }

  rebalancing.rebalance(graph, capacities, edit layout)
  if not layout.fits(capacities) { trading.trade(graph, capacities, edit layout) }
  if not layout.fits(capacities) { return false }
  multilevel.polish(graph, capacities, seed, edit layout)
  true
}

// Seats the heavy parts, and searches again as if they were fixed there. The result fits.
fn around_heavy_parts(
  graph: Hypergraph,
  capacities: [Int],
  seed: u64,
  take layout: Layout,
) -> Layout? {
  proved require layout.has_true_loads(graph)

  heavy = seating.heavy_parts(graph, capacities)
  if heavy.is_empty() or not seating.seat(graph, capacities, heavy, edit layout) { return none }
  var fixed = List.filled_by<Bay?>(graph.part_count(), part => graph.anchors.get(part))
  for part in heavy { fixed[part] = layout.bay_of(part) }

  rest = Anchored(graph, capacities, fixed)
  var light = multilevel.search(rest.graph, rest.rooms, seed)
  if not move_or_trade(rest.graph, rest.rooms, seed, edit light) {
    light = try around_heavy_parts(rest.graph, rest.rooms, seed, light)
  }

  var whole = Layout(graph, capacities.size, rest.expand(light.assignment()))
  multilevel.polish(graph, capacities, seed, edit whole)
  whole
}

// Packing ignores the wiring, but may fit where nothing else does, or be lucky on a small input.
fn by_weight_alone(graph: Hypergraph, capacities: [Int], seed: u64) -> Layout? {
  claim if result is none { packing.pack returned none }

  var bay_of = try packing.pack(graph.weights.list(), capacities)
  bay_of[..graph.anchors.size].copy_from(graph.anchors)
  var packed = Layout(graph, capacities.size, bay_of)
  multilevel.polish(graph, capacities, seed, edit packed)
  packed
}
