// The last word on an assignment. The search is fast and intricate, and isn't trusted: a Plan can
// only come from `audit`, which counts everything again from the original parts and nets.
import parallel
import ./hypergraph { Bay, Hypergraph, Part }
import ./nets { Nets, is_head }
import ./weights { Weights }

const words_per_share = 262_144

pub type Plan {
  pub readonly bay_of: List<Bay>,
  pub readonly loads: List<Int>,
  pub readonly cost: Int,
}

// Returns none unless every part has a bay and every bay is within its capacity.
pub fn audit(graph: Hypergraph, capacities: [Int], take bay_of: List<Bay>) -> Plan? {
  claim (result is not none) == is_valid(graph, capacities, old bay_of)
  claim if result is some(plan) {
    plan.bay_of == old bay_of and is_true_account(plan, graph, capacities)
  }

  if bay_of.size != graph.part_count() or bay_of.any(bay => bay >= capacities.size) { return none }

  loads = count_loads(graph.weights, bay_of, capacities.size)
  for bay, load in loads {
    if load > capacities[bay] { return none }
  }

  cost = count_cost(graph.nets, bay_of, capacities.size)
  Plan { bay_of, loads, cost }
}

fn count_loads(weights: Weights, bay_of: [Bay], bay_count: Size) -> List<Int> {
  require bay_of.size == weights.lows.size
  claim result.size == bay_count
  claim every bay in 0..bay_count {
    result[bay] == load_of(bay, weights, bay_of, weights.lows.size)
  }

  var loads = List.filled(bay_count, 0)
  for part in 0..weights.lows.size {
    invariant every bay in 0..bay_count { loads[bay] == load_of(bay, weights, bay_of, part) }

    loads[bay_of[part]] += weights.of(part)
  }

  loads
}

// Each thread counts the nets that begin in a share of the words.
fn count_cost(nets: Nets, bay_of: [Bay], bay_count: Size) -> Int {
  tested claim result == cost_of(nets, bay_of, nets.words.size)

  size = nets.words.size
  costs = parallel.filled_by(size.ceil_div(words_per_share), share => {
    first = nets.next_head(share * words_per_share)
    end = nets.next_head(min((share + 1) * words_per_share, size))
    count_share(nets, first, end, bay_of, bay_count)
  })

  costs.sum()
}

// A net's head takes off its weight, and its first pin in each bay adds it. Each bay is marked with
// the last net that reached it, so that the marks never have to be cleared. Nets are too short for
// a loop over each one's pins to be predicted, so there's one loop for them all.
fn count_share(nets: Nets, first: Int, end: Int, bay_of: [Bay], bay_count: Size) -> Int {
  var last_net_in = List.filled(bay_count, -1), net = first, cost = 0
  for at in first..end {
    if nets.words.get(at + 32) is some(later) { bay_of.prefetch(later * Int(not is_head(later))) }
    word = nets.words[at]
    is_pin = Int(not is_head(word))
    net = max(net, at * (1 - is_pin))
    bay = bay_of[word * is_pin]
    cost += nets.weight(net) * (Int(last_net_in[bay] != net) + is_pin * 2 - 2)
    last_net_in[bay] = net * is_pin + is_pin - 1
  }

  cost
}

// Every part is in exactly one of the bays, and no bay holds more than its capacity.
pub spec fn is_valid(graph: Hypergraph, capacities: [Int], bay_of: [Bay]) -> Bool {
  bay_of.size == graph.weights.lows.size
    and (every bay in bay_of { bay < capacities.size })
    and every bay in 0..capacities.size {
      load_of(bay, graph.weights, bay_of, bay_of.size) <= capacities[bay]
    }
}

// The plan is valid, and the loads and the cost that it states are the real ones.
pub spec fn is_true_account(plan: Plan, graph: Hypergraph, capacities: [Int]) -> Bool {
  is_valid(graph, capacities, plan.bay_of)
    and plan.cost == cost_of(graph.nets, plan.bay_of, graph.nets.words.size)
    and plan.loads.size == capacities.size
    and every bay in 0..capacities.size {
      plan.loads[bay] == load_of(bay, graph.weights, plan.bay_of, plan.bay_of.size)
    }
}

// What the first part_count parts add to a bay.
spec fn load_of(bay: Int, weights: Weights, bay_of: [Bay], part_count: Int) -> Int {
  range_list(0, part_count).sum(part => {
    if bay_of.get(part) is some(home) and home == bay { weight_of(weights, part) } else { 0 }
  })
}

spec fn weight_of(weights: Weights, part: Int) -> Int {
  Int(weights.highs.get(part) else 0) * 0x1_0000_0000 + Int(weights.lows.get(part) else 0)
}

// What the nets that begin before this word cost. Each pays its weight for every bay beyond its
// first.
spec fn cost_of(nets: Nets, bay_of: [Bay], end: Int) -> Int {
  range_list(0, end).sum(net => {
    weight_at(nets, net) * (bays_reached(pins_from(nets.words, net + 1), bay_of).size - 1)
  })
}

// It's 0 if no net begins at this word.
spec fn weight_at(nets: Nets, net: Int) -> Int {
  head = nets.words.get(net) else return 0
  if head < 0x8000_0000 { return 0 }
  weight = Int(head) / 128 % 0x100_0000
  if weight < 0xff_ffff { weight } else { nets.heavy_weights.get(net / 2) else 0 }
}

// The words from this one up to the next head.
spec fn pins_from(words: [u32], first: Int) -> [Part] {
  rest = words.slice(first, words.size) else return []
  rest.first_items(rest.find_where(word => word >= 0x8000_0000) else rest.size)
}

// The bays that hold these parts, each listed once.
spec fn bays_reached(parts: [Part], bay_of: [Bay]) -> [Int] {
  last = parts.last() else return []
  earlier = bays_reached(parts[..parts.size - 1], bay_of)
  bay = bay_of.get(last) else return earlier
  if earlier.has(Int(bay)) { earlier } else { earlier + [Int(bay)] }
}
