// The last word on an assignment. The search is fast and intricate, and isn't trusted: a Plan can
// only come from `audit`, which counts everything again from the original parts and nets.
import ./hypergraph { Bay, Hypergraph, Part }
import ./nets { Nets, is_head }

pub type Plan {
  pub readonly bay_of: List<Bay>,
  pub readonly loads: List<Int>,
  pub readonly cost: Int,
}

// Returns none unless every part has a bay and every bay is within its capacity.
pub fn audit(graph: Hypergraph, capacities: [Int], take bay_of: List<Bay>) -> Plan? {
  claim (result is not none) == is_valid(graph, capacities, old bay_of)
  claim if result is some(plan) {
    plan.bay_of == old bay_of and is_true_account(plan, graph, capacities)
  }

  if bay_of.size != graph.part_count() or bay_of.any(bay => bay >= capacities.size) { return none }

  loads = count_loads(graph.part_weights, bay_of, capacities.size)
  for bay, load in loads {
    if load > capacities[bay] { return none }
  }

  cost = count_cost(graph, bay_of, capacities.size)
  Plan { bay_of, loads, cost }
}

fn count_loads(weights: [Int], bay_of: [Bay], bay_count: Size) -> List<Int> {
  require bay_of.size == weights.size
  claim result.size == bay_count
  claim every bay in 0..bay_count { result[bay] == load_of(bay, weights, bay_of, weights.size) }

  var loads = List.filled(bay_count, 0)
  for part, weight in weights {
    invariant every bay in 0..bay_count { loads[bay] == load_of(bay, weights, bay_of, part) }

    loads[bay_of[part]] += weight
  }

  loads
}

fn count_cost(graph: Hypergraph, bay_of: [Bay], bay_count: Size) -> Int {
  tested claim result == cost_of(graph.nets, bay_of, graph.nets.words.size)

  var last_net_in = List.filled(bay_count, -1), cost = 0
  for net, word in graph.nets.words {
    invariant cost == cost_of(graph.nets, bay_of, net)
    invariant every last in last_net_in { last < net }

    if not is_head(word) { continue }
    pins = graph.nets.words[net + 1..graph.nets.next_head(net + 1)]
    cost += graph.nets.weight(net) * (count_bays(pins, bay_of, net, edit last_net_in) - 1)
  }

  cost
}

// Counts the bays that a net reaches. It marks each with the net's number, so that the marks never
// have to be cleared.
fn count_bays(pins: [Part], bay_of: [Bay], net: Int, edit last_net_in: [Int]) -> Int {
  proved require every last in last_net_in { last < net }
  claim every last in last_net_in { last <= net }
  claim result == bays_reached(pins, bay_of).size

  var count = 0
  for at, part in pins {
    invariant every bay in 0..last_net_in.size {
      (last_net_in[bay] == net) == bays_reached(pins[..at], bay_of).has(bay)
    }

    bay = bay_of[part]
    if last_net_in[bay] != net { count += 1 }
    last_net_in[bay] = net
  }

  count
}

// Every part is in exactly one of the bays, and no bay holds more than its capacity.
pub spec fn is_valid(graph: Hypergraph, capacities: [Int], bay_of: [Bay]) -> Bool {
  bay_of.size == graph.part_weights.size
    and (every bay in bay_of { bay < capacities.size })
    and every bay in 0..capacities.size {
      load_of(bay, graph.part_weights, bay_of, bay_of.size) <= capacities[bay]
    }
}

// The plan is valid, and the loads and the cost that it states are the real ones.
pub spec fn is_true_account(plan: Plan, graph: Hypergraph, capacities: [Int]) -> Bool {
  is_valid(graph, capacities, plan.bay_of)
    and plan.cost == cost_of(graph.nets, plan.bay_of, graph.nets.words.size)
    and plan.loads.size == capacities.size
    and every bay in 0..capacities.size {
      plan.loads[bay] == load_of(bay, graph.part_weights, plan.bay_of, plan.bay_of.size)
    }
}

// What the first part_count parts add to a bay.
spec fn load_of(bay: Int, weights: [Int], bay_of: [Bay], part_count: Int) -> Int {
  range_list(0, part_count).sum(part => {
    if bay_of.get(part) is some(home) and home == bay { weights.get(part) else 0 } else { 0 }
  })
}

// What the nets that begin before this word cost. Each pays its weight for every bay beyond its
// first.
spec fn cost_of(nets: Nets, bay_of: [Bay], end: Int) -> Int {
  range_list(0, end).sum(net => {
    weight_at(nets, net) * (bays_reached(pins_from(nets.words, net + 1), bay_of).size - 1)
  })
}

// It's 0 if no net begins at this word.
spec fn weight_at(nets: Nets, net: Int) -> Int {
  head = nets.words.get(net) else return 0
  if head < 0x8000_0000 { return 0 }
  weight = Int(head) / 128 % 0x100_0000
  if weight < 0xff_ffff { weight } else { nets.heavy_weights.get(net / 2) else 0 }
}

// The words from this one up to the next head.
spec fn pins_from(words: [u32], first: Int) -> [Part] {
  rest = words.slice(first, words.size) else return []
  rest.first_items(rest.find_where(word => word >= 0x8000_0000) else rest.size)
}

// The bays that hold these parts, each listed once.
spec fn bays_reached(parts: [Part], bay_of: [Bay]) -> [Int] {
  last = parts.last() else return []
  earlier = bays_reached(parts[..parts.size - 1], bay_of)
  bay = bay_of.get(last) else return earlier
  if earlier.has(Int(bay)) { earlier } else { earlier + [Int(bay)] }
}
