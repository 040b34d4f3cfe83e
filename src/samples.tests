// Hypergraphs and slow counts for the tests of other modules.
import random
import ./capacity
import ./hypergraph { Bay, Hypergraph, Part }
import ./nets { Nets }

// Each net is given as its weight and its pins.
pub fn graph_of(part_weights: [Int], nets: [(Int, List<Part>)]) -> Hypergraph {
  var built = Nets()
  for (weight, pins) in nets { built.add(weight, Set.of(pins).keys().sorted()) }
  Hypergraph(part_weights, built)
}

pub fn listed(nets: Nets) -> List<(Int, List<Part>)> {
  var list = List<(Int, List<Part>)>()
  nets.each((net, pins) => list.push((nets.weight(net), pins.list())))
  list
}

// The numbers from which a test's generated hypergraph is made. They're small, so that nets
// overlap.
pub data Sketch { first_weight: Small, more_weights: List<Small>, nets: List<SketchedNet> }
pub data SketchedNet { weight: Small, first_pin: u8, more_pins: List<u8> }
pub type Small = Int where 0 <= it <= 9

pub fn Sketch.graph(self) -> Hypergraph {
  weights = ([@first_weight] + @more_weights).map(weight => Int(weight))
  graph_of(weights, @nets.map(net => {
    (Int(net.weight), ([net.first_pin] + net.more_pins).map(pin => Part(pin % weights.size)))
  }))
}

pub fn random_bays(graph: Hypergraph, bay_count: Int, seed: Int) -> List<Bay> {
  var rng = random.new(seed)
  List.filled_by(graph.part_count(), _ => Bay(rng.below(bay_count)))
}

// The capacities that `--slack` gives.
pub fn even_capacities(graph: Hypergraph, bay_count: Int, slack_percent: u32) -> List<Int> {
  List.filled(bay_count, capacity.even_capacity(graph.total_weight(), bay_count, slack_percent))
}

// These three are the slow and obvious counts, which share nothing with the program's.
pub fn plain_cost(graph: Hypergraph, bay_of: [Bay]) -> Int {
  var cost = 0
  for (weight, pins) in listed(graph.nets) {
    cost += weight * (Set.of(pins.map(part => bay_of[part])).size - 1)
  }

  cost
}

pub fn plain_loads(graph: Hypergraph, bay_of: [Bay], bay_count: Int) -> List<Int> {
  List.filled_by(bay_count, bay => {
    var load = 0
    for part, home in bay_of {
      if home == bay { load += graph.weights.of(part) }
    }

    load
  })
}

pub fn plain_moves(earlier: [Bay?], bay_of: [Bay]) -> Int {
  var count = 0
  for part, bay in bay_of { count += Int(earlier[part] is some(was) and was != bay) }
  count
}

// Tries every assignment, and returns the lowest cost of those that are allowed and fit.
pub fn best_cost(graph: Hypergraph, capacities: [Int], is_allowed: fn([Bay]) -> Bool) -> Int? {
  count = capacities.size
  var costs = List<Int>()
  for code in 0..count.pow(graph.part_count()) {
    bay_of = List.filled_by(graph.part_count(), part => Bay(code / count.pow(part) % count))
    if not is_allowed(bay_of) { continue }
    loads = plain_loads(graph, bay_of, count)
    if every bay in 0..count { loads[bay] <= capacities[bay] } {
      costs.push(plain_cost(graph, bay_of))
    }
  }

  costs.min()
}

// Each part weighs 1, and is wired to those beside, above and below it.
pub fn grid(width: Int, height: Int) -> Hypergraph {
  var nets = Nets()
  for part in 0..width * height {
    if part % width < width - 1 { nets.add(1, [Part(part), Part(part + 1)]) }
    if part / width < height - 1 { nets.add(1, [Part(part), Part(part + width)]) }
  }

  Hypergraph(List.filled(width * height, 1), nets)
}

// Has what an aircraft lacks: nets of every size, equal nets, weights of 0 and perhaps huge ones.
pub fn tangle(part_count: Int, seed: Int, density: Int = 1) -> Hypergraph {
  var rng = random.new(seed)
  scale = if rng.below(3) == 0 { hypergraph.max_weight / 4 } else { 1 }
  least = rng.below(2)
  part_weights = List.filled_by(part_count, _ => scale * rng.between(least, 4))
  nets = List.filled_by(part_count * density * rng.between(1, 3), _ => {
    size = match rng.below(60) {
      0 => rng.between(60, 200)
      1..=3 => rng.between(7, 20)
      else => rng.between(1, 5)
    }

    first = rng.below(part_count)
    pins = List.filled_by(size, _ => Part((first + rng.below(2 * size)) % part_count))
    (rng.between(least, 4) * if rng.below(2) == 0 { scale } else { 1 }, pins)
  })

  graph_of(part_weights, nets)
}

// Gives about one part in `one_in` a bay.
pub fn some_bays(graph: Hypergraph, bay_count: Int, one_in: Int, seed: Int) -> List<Bay?> {
  var rng = random.new(seed)
  List.filled_by(graph.part_count(), _ => {
    if rng.below(one_in) == 0 { Bay(rng.below(bay_count)) } else { none }
  })
}

// A plan that fits, and has little wiring.
pub data Planted { graph: Hypergraph, capacities: List<Int>, bay_of: List<Bay> }

// Each bay has a square of a grid, whose parts are shuffled. Up to three of a square's parts are
// heavy, and may weigh far more than the rest. The bays may be unequal, and have little to spare.
pub fn with_heavy_parts(side: Int, seed: Int) -> Planted {
  var rng = random.new(seed)
  (count, area) = (rng.between(3, 8), side * side)
  var part_at = List.filled_by(count * area, part => Part(part))
  rng.shuffle(edit part_at)

  var bay_of = part_at.map(_ => Bay(0)), weights = part_at.map(_ => rng.between(1, 3))
  for place, part in part_at { bay_of[part] = Bay(place / area) }
  (heavy, spread) = (area * [1, 4, 1000][rng.below(3)], rng.below(2))
  is_even = rng.below(2) == 0
  heavy_count = rng.between(1, 3)
  for bay in 0..count {
    for _ in 0..if is_even { heavy_count } else { rng.below(4) } {
      weights[part_at[bay * area + rng.below(area)]] = heavy + spread * rng.below(heavy)
    }
  }

  // Some are wired so tightly that the search would rather have them in one bay.
  var nets = listed(grid(side, count * side).nets)
    .map(((weight, places)) => { (weight, places.map(place => part_at[place])) })

  if rng.below(2) == 0 {
    nets.push((side, part_at.filter(part => weights[part] >= heavy)))
  }

  nets.retain(((_, pins)) => not pins.is_empty())

  graph = graph_of(weights, nets)
  spare_percent = [1, 3, 10][rng.below(3)]
  loads = plain_loads(graph, bay_of, count)
  capacities = loads.map(load => load + 3 + load * spare_percent / 100)
  Planted { graph, capacities, bay_of }
}
