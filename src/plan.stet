// The last word on an assignment. The search is fast and intricate, and isn't trusted: a Plan can
// only come from `audit`, which counts everything again from the original parts and nets.
import parallel
import ./hypergraph { Bay, Hypergraph, Part }
import ./nets { Nets, is_head, nets_before, weight_at }
import ./weights { Weights }
import ./wiring { Wiring, bays_reached, cost_of, cost_of_net, is_valid, load_of }

const words_per_share = 262_144

pub type Plan {
  pub readonly bay_of: List<Bay>,
  pub readonly loads: List<Int>,
  pub readonly cost: Int,
}

// Returns none unless every part has a bay and every bay is within its capacity.
pub fn audit(graph: Hypergraph, capacities: [Int], take bay_of: List<Bay>) -> Plan? {
  claim (result is not none) == is_valid(graph.wiring().weights, capacities, old bay_of)
  claim if result is some(plan) {
    plan.bay_of == old bay_of and is_true_account(plan, graph.wiring(), capacities)
  }

  if bay_of.size != graph.part_count() or bay_of.any(bay => bay >= capacities.size) { return none }

  loads = count_loads(graph.weights, bay_of, capacities.size)
  for bay, load in loads {
    if load > capacities[bay] { return none }
  }

  cost = count_cost(graph.nets, bay_of, capacities.size)
  Plan { bay_of, loads, cost }
}

fn count_loads(weights: Weights, bay_of: [Bay], bay_count: Size) -> List<Int> {
  require bay_of.size == weights.lows.size
  claim result.size == bay_count
  claim every bay in 0..bay_count { result[bay] == load_of(bay, weights.listed(), bay_of) }

  var loads = List.filled(bay_count, 0)
  for part in 0..weights.lows.size {
    invariant every bay in 0..bay_count {
      loads[bay] == load_of(bay, weights.listed()[..part], bay_of)
    }

    loads[bay_of[part]] += weights.of(part)
  }

  loads
}

// Each thread counts the nets that begin in a share of the words.
fn count_cost(nets: Nets, bay_of: [Bay], bay_count: Size) -> Int {
  claim result == cost_of(nets.listed(), bay_of)

  size = nets.words.size
  costs = parallel.filled_by(size.ceil_div(words_per_share), share => {
    (first, end) = (share * words_per_share, min((share + 1) * words_per_share, size))
    count_share(nets, first, end, bay_of, bay_count)
  })

  var total = 0
  for share, cost in costs {
    invariant total == cost_before(nets, bay_of, min(share * words_per_share, size))

    total += cost
  }

  total
}

fn count_share(nets: Nets, first: Int, end: Int, bay_of: [Bay], bay_count: Size) -> Int {
  require 0 <= first <= end <= nets.words.size
  claim result == cost_before(nets, bay_of, end) - cost_before(nets, bay_of, first)

  first_head = first + (nets.words[first..end].find_where(word => is_head(word)) else end - first)
  proof pins_cost_nothing(nets, bay_of, first, first_head)
  if first_head == end { return 0 }

  next_head = nets.next_head(end)
  proof pins_cost_nothing(nets, bay_of, end, next_head)
  count_nets(nets, first_head, next_head, bay_of, bay_count)
}

// A net's head takes off its weight, and its first pin in each bay adds it. Each bay is marked with
// the last net that reached it, so that the marks never have to be cleared. Nets are too short for
// a loop over each one's pins to be predicted, so there's one loop for them all.
fn count_nets(nets: Nets, first: Int, end: Int, bay_of: [Bay], bay_count: Size) -> Int {
  require 0 <= first < end <= nets.words.size, is_head(nets.words[first])
  require end == nets.words.size or is_head(nets.words[end])
  claim result == cost_before(nets, bay_of, end) - cost_before(nets, bay_of, first)

  words = nets.words[..]
  var last_net_in = List.filled(bay_count, -1), net = first, cost = -nets.weight(first)
  for at in first + 1..end {
    invariant first <= net < at and is_head(words[net]) and are_pins(words, net + 1, at)
    invariant every last in last_net_in { last <= net }
    invariant every bay in 0..last_net_in.size {
      (last_net_in[bay] == net) == bays_reached(words[net + 1..at], bay_of).has(bay)
    }

    invariant cost
      == cost_before(nets, bay_of, net)
        - cost_before(nets, bay_of, first)
        + cost_at(nets, net, words[net + 1..at], bay_of)

    if words.get(at + 32) is some(later) {
      bay_of.prefetch(if is_head(later) { 0 } else { later })
    }

    word = words[at]
    proof net_is_whole(nets, bay_of, net, at)
    net = if is_head(word) { at } else { net }
    bay = bay_of[if is_head(word) { 0 } else { word }]
    is_new = Int(last_net_in[bay] != net)
    cost += nets.weight(net) * if is_head(word) { -1 } else { is_new }
    last_net_in[bay] = if is_head(word) { -1 } else { net }
  }

  proof net_is_whole(nets, bay_of, net, end)
  cost
}

proof fn pins_cost_nothing(nets: Nets, bay_of: [Bay], first: Int, end: Int) {
  require 0 <= first <= end <= nets.words.size, are_pins(nets.words, first, end)
  claim cost_before(nets, bay_of, end) == cost_before(nets, bay_of, first)

  if first < end { pins_cost_nothing(nets, bay_of, first, end - 1) }
}

// If a net's pins stop at `end`, it's all that the words up to there add.
proof fn net_is_whole(nets: Nets, bay_of: [Bay], net: Int, end: Int) {
  require 0 <= net < end <= nets.words.size, are_pins(nets.words, net + 1, end)
  claim if end == nets.words.size or nets.words[end] >= 0x8000_0000 {
    cost_before(nets, bay_of, end)
      == cost_before(nets, bay_of, net) + cost_at(nets, net, nets.words[net + 1..end], bay_of)
  }

  pins_cost_nothing(nets, bay_of, net + 1, end)
}

spec fn are_pins(words: [u32], first: Int, end: Int) -> Bool {
  every at in first..end { words.get(at) is some(word) and word < 0x8000_0000 }
}

// The plan is valid, and the loads and the cost that it states are the real ones.
pub spec fn is_true_account(plan: Plan, wiring: Wiring, capacities: [Int]) -> Bool {
  is_valid(wiring.weights, capacities, plan.bay_of)
    and plan.cost == cost_of(wiring.nets, plan.bay_of)
    and plan.loads.size == capacities.size
    and every bay in 0..capacities.size {
      plan.loads[bay] == load_of(bay, wiring.weights, plan.bay_of)
    }
}

// What the nets that begin before this word cost.
spec fn cost_before(nets: Nets, bay_of: [Bay], end: Int) -> Int {
  cost_of(nets_before(nets.words, nets.heavy_weights, end), bay_of)
}

spec fn cost_at(nets: Nets, net: Int, pins: [Part], bay_of: [Bay]) -> Int {
  cost_of_net(weight_at(nets.words, nets.heavy_weights, net), pins, bay_of)
}
